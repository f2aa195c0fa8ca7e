.overview { display: grid; grid-template-columns: fit-content(7rem) minmax(0, 1fr) 9.5rem; gap: 0 1rem; margin: 0; padding: .7rem 1.1rem; border: 1px solid var(--border); border-radius: var(--radius); background: var(--card) }
.overview .hour-marks { grid-column: 2 }
.overview .legend { grid-column: 1 / -1; margin-top: .6rem }
.lane { display: grid; grid-column: 1 / -1; grid-template-columns: subgrid; align-items: center }
.lane button { display: block; min-height: 0; overflow: hidden; color: var(--foreground); font: 600 .8rem var(--font-code); text-align: start; text-decoration: none; text-overflow: ellipsis; white-space: nowrap }
.headline { padding-block: .2rem; color: var(--tone); font-size: .8rem; font-weight: 600; line-height: 1.15 }

.hour-marks { container-type: inline-size; position: relative; height: 1.3rem; color: var(--muted-foreground); font: .7rem var(--font-code) }
.hour-marks span { position: absolute; bottom: 0; padding: 0 0 .25rem .2rem; border-left: 1px solid var(--border) }

.track { position: relative; height: 28px; background: linear-gradient(var(--border), var(--border)) 0 16px / 100% 1px no-repeat }
.track > * { position: absolute }
.bar { top: 11px; height: 11px }
.present { inset-block: 0; border-left: 1.5px solid var(--foreground); opacity: .55; pointer-events: none }
.deadline { top: 12px; width: 9px; height: 9px; background: var(--mark, var(--foreground)); outline: 1.5px solid var(--card); rotate: 45deg }
.dot { top: 4px; width: 7px; height: 7px; border: 1.5px solid var(--foreground); border-radius: 50%; background: var(--card) }
.track .deadline, .track .dot { translate: -50% }
.track .dot::after { content: ""; position: absolute; inset: -5px -4px -2px }
.track .dot:hover { scale: 1.4 }

[data-paint=counted] { background: light-dark(#6468d8, #8589f0) }
[data-paint=overrun] { background: var(--destructive) }
[data-paint=ahead] { background: light-dark(#cfd1f7, #3d4080) }
[data-paint=paused] { background: repeating-linear-gradient(-45deg, #e9ae3e 0 2px, light-dark(#fdf0d2, #40351c) 2px 5px) }
[data-paint=out_of_hours] { background: light-dark(#e3e2e6, #35353e) }

.legend { display: flex; flex-wrap: wrap; gap: .1rem 1rem; margin: 0; padding: 0; color: var(--muted-foreground); font-size: .75rem; list-style: none }
.legend li { display: flex; gap: .35rem; align-items: center; margin: 0 }
.legend [data-paint] { width: 1rem; height: .6rem }
.legend .deadline { width: 7px; height: 7px }

@container (width < 24rem) { .hour-marks span:nth-child(even) { display: none } }

@container reader (width < 36rem) {
  .overview { grid-template-columns: fit-content(5rem) minmax(0, 1fr); gap: 0 .6rem; padding-inline: .75rem }
  .headline { display: none }
}
