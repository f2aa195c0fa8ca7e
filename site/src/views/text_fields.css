.text-page { --code-min-height: 14rem; display: grid; grid-template-columns: minmax(0, 1fr); gap: .75rem; align-content: start; padding: 1rem; overflow-y: auto }
p { color: var(--muted-foreground); font-size: .87rem }
code { padding: 0; background: none; color: #dcaaff }
[role=status]:empty { display: none }
