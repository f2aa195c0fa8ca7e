.app { display: grid; grid-template: auto minmax(0, 1fr) / minmax(0, 1fr); height: 100dvh }
main { min-height: 0 }

.night, .morning { display: flex; flex-direction: column; height: 100%; min-height: 0; color: var(--foreground) }
.night { --background: #14172e; --card: #1c2040; --popover: #23284d; --border: #2d3258; --accent: #3d4380; --secondary: #343a6e; background: var(--background) }
.morning { --margin: max(1.5rem, (100% - 60rem) / 2); background: var(--paper) }

.reader { flex: 1; min-height: 0; margin: 0; padding: 1.25rem var(--margin) 3rem; overflow-y: auto }

.tab-bar { display: flex; gap: .25rem; align-items: center; padding: 0 1rem; border-bottom: 1px solid var(--border) }
.tab-bar :global([role=tablist]) { margin: 0 auto 0 0; border: 0; box-shadow: none }
.morning .tab-bar { padding-inline: var(--margin); background: var(--card) }
.night-panel { display: flex; flex: 1; flex-direction: column; min-height: 0; margin: 0; padding: 0 }

.sides { display: flex; background: #0e1024 }
.sides button { flex: 1; justify-content: center; padding: .8rem 0; border-radius: 0; color: var(--muted-foreground); text-align: center }
.sides [aria-pressed=true] { background: none; box-shadow: inset 0 2px #f7c66b; color: #f7c66b }

@media screen {
  [data-front] .morning { --margin: .75rem }
  [data-front=night] .morning, [data-front=morning] .night { display: none }
}

/* On paper there's only the morning's side, which runs on over as many sheets as it needs. */
@media print {
  .night, .sides, .tab-bar, main :global([role=separator]) { display: none }
  .app, main, main :global(:has(.morning)), .morning, .reader { display: block !important; height: auto !important; overflow: visible !important }
  .morning { --margin: 0; background: none; print-color-adjust: exact }
}
