.incident {
  container-type: inline-size;
  display: grid;
  gap: .75rem;
  padding: .9rem 1.1rem 1rem;
  border: 1px solid var(--border);
  border-inline-start: 4px solid var(--mark);
  border-radius: var(--radius);
  background: var(--card);
  overflow-wrap: anywhere;
  break-inside: avoid;
}

header { display: flex; flex-wrap: wrap; gap: .5rem 1rem; align-items: start }
header > div { flex: 1 1 14rem }
h3 { font-size: 1.3rem; line-height: 1.25 }

.facts { display: flex; flex-wrap: wrap; gap: 0 .75rem; align-items: baseline; margin-top: .15rem; color: var(--muted-foreground); font-size: .87rem }
.tag { padding: 0; background: none; color: var(--foreground); font: 600 .82rem var(--font-code) }

.verdict { display: grid; padding: .3rem .7rem; border-radius: var(--radius); background: var(--tone-soft); color: var(--tone); line-height: 1.3; text-align: end }
.verdict span { font-size: .82rem }

.body { display: flex; flex-wrap: wrap; gap: .9rem 1.75rem; align-items: start }
.story { flex: 3 1 19rem; display: grid; grid-template-columns: auto 1fr; gap: .2rem .7rem; margin: 0; padding: 0; list-style: none; font-size: .93rem }
.story li { display: grid; grid-column: span 2; grid-template-columns: subgrid; align-items: baseline; margin: 0 }
.story time { color: var(--muted-foreground); font: .8rem var(--font-code); white-space: nowrap }
.next-step { font-weight: 600 }
.next-step b { color: var(--tone); font-size: .75rem; letter-spacing: .06em; text-transform: uppercase }

.clocks { flex: 1 1 17rem; display: grid; gap: .55rem; font-size: .82rem }
.hours { color: var(--muted-foreground); font-size: .78rem }
.gauge { --fill: var(--mark); display: flex; flex-wrap: wrap; gap: .2rem .4rem; font-variant-numeric: tabular-nums }
.gauge[data-state=stopped] { --fill: var(--success-mark) }
.gauge.over { --fill: var(--destructive) }
.remainder { margin-inline-start: auto; color: var(--muted-foreground) }
.over .remainder { color: var(--destructive) }
.meter { flex-basis: 100%; height: 5px; border-radius: 3px; background: var(--secondary); overflow: hidden }
.meter div { height: 100%; border-radius: inherit; background: var(--fill) }

@container (width < 26rem) {
  .verdict { display: flex; flex-wrap: wrap; gap: 0 .6rem; align-items: baseline; text-align: start }
}
