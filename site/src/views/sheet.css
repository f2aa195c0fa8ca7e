.sheet { container: reader / inline-size; display: grid; grid-template-columns: minmax(0, 1fr); gap: 1.25rem }
section { display: grid; grid-template-columns: minmax(0, 1fr); gap: .75rem }
section:empty { display: none }
hgroup p { color: var(--muted-foreground); font-size: .9rem }
h2 { font-size: 1.25rem }
.summary { font-size: clamp(1.4rem, 4cqi, 1.9rem); line-height: 1.2; text-wrap: balance }
