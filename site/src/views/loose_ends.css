ul { margin: .3rem 0 0; padding: 0; list-style: none; overflow-wrap: anywhere }
li { margin: .15rem 0 }
h2 { font-size: 1.25rem }
time { margin-inline-end: .4rem; color: var(--muted-foreground); font: .8rem var(--font-code) }

.uncounted { padding: .7rem 1.1rem; border: 1px dashed var(--warning-mark); border-radius: var(--radius); background: var(--warning-soft) }
.uncounted b { color: var(--warning) }
.uncounted li { font: .84rem/1.4rem var(--font-code) }
