.guide { padding: 1rem; overflow-y: auto }
h2 { margin-bottom: .6rem; font-size: 1.2rem }
dl { display: block; margin: 0 0 1.5rem }
dt { color: #d5d8ee; font: .84rem/1.4rem var(--font-code) }
dd { margin: 0 0 .6rem; color: var(--muted-foreground); font-size: .85rem }
.guide > p { margin: 0 0 .6rem; color: var(--muted-foreground); font-size: .85rem }
.guide > p b { color: #d5d8ee }
p + h2 { margin-top: 1.5rem }
