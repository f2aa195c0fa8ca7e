.composer { display: grid; grid-template-columns: minmax(0, 1fr); gap: .45rem; width: 100%; max-width: none; margin: 0; padding: .75rem 1rem .6rem; border-top: 1px solid var(--border); background: var(--card) }
.new-note { display: flex; gap: .5rem; align-items: end }
textarea { flex: 1; min-width: 0; min-height: 2.4rem; max-height: 9rem; padding: .5rem .65rem; background: var(--background); font: .9rem/1.3rem var(--font-code); resize: none }
button { flex: none; height: 2.4rem; border-color: transparent; background: #f7c66b; color: #14172e }
button:hover { background: #ffd98f }

.preview { min-height: 2.7rem; color: var(--muted-foreground); font-size: .82rem }
.effect { color: var(--foreground) }

/* A phone zooms in on any field whose text is smaller than this. */
@media (pointer: coarse) { textarea { font-size: 16px } }
