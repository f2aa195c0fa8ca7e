.timelines { display: grid; grid-template-columns: minmax(0, 1fr); gap: .75rem }
.timeline { display: grid; grid-template-columns: auto 1fr; gap: 0 1rem; margin: 0; padding: 0; list-style: none; font-size: .93rem }
li { display: grid; grid-column: span 2; grid-template-columns: subgrid; margin: 0 }
time { color: var(--muted-foreground); font: .8rem/1.45rem var(--font-code); text-align: end; white-space: nowrap }

li > div { position: relative; padding: 0 0 .45rem 1.1rem }
li > div::before { content: ""; position: absolute; inset: .7rem auto -.7rem 0; border-left: 2px solid var(--border) }
li:last-child > div::before { bottom: .5rem }
li > div::after { content: ""; position: absolute; top: .4rem; left: -4px; box-sizing: border-box; width: 10px; height: 10px; border: 2px solid var(--input); border-radius: 50%; background: var(--card) }
.turning > div::after { border-color: var(--primary-text); background: var(--primary-text) }

.badge { margin-inline-start: .5rem; font-size: .72rem }
.then { display: block; color: var(--muted-foreground); font-size: .78rem }
.then:empty { display: none }
