.log { flex: 1; min-height: 0; margin: 0; padding: .5rem 0; overflow-y: auto; list-style: none; outline: none }
li { position: relative; display: grid; grid-template-columns: 1.6rem minmax(0, 1fr); gap: .6rem; align-items: start; margin: 0; padding: .2rem .5rem; outline: none }
li:hover { background: var(--card) }
li.cited { background: #f7c66b26; box-shadow: inset 3px 0 #f7c66b }
li.later :global(.shorthand) { opacity: .55 }

.line-number { color: var(--muted-foreground); font: .72rem/1.4rem var(--font-code); text-align: end }
.cited .line-number { color: #f7c66b }

/* The editor lies over its row, so that no other row moves from under a click when it closes. */
textarea { position: absolute; z-index: 1; top: 0; left: 2.35rem; width: calc(100% - 2.7rem); min-height: 100%; padding: .15rem .3rem; background: var(--popover); font: .84rem/1.4rem var(--font-code); resize: none }

.row-tools { position: absolute; inset: 0 .4rem auto auto; display: flex; border-radius: var(--radius); background: var(--card); opacity: 0 }
li:hover .row-tools, .row-tools:focus-within { opacity: 1 }

@media (hover: none) {
  li { grid-template-columns: 1.6rem minmax(0, 1fr) auto }
  .row-tools { position: static; background: none; color: var(--muted-foreground); opacity: 1 }
  textarea { font-size: 16px }
}

.notice { display: flex; gap: .75rem; align-items: center; justify-content: space-between; padding: .45rem 1rem; background: #f7c66b1c; color: #f7dca8; font-size: .85rem }
.notice button { flex: none }

.first-steps { display: grid; gap: .5rem; justify-items: center; padding: 22vh 1.5rem 0; color: var(--muted-foreground); text-align: center }
.first-steps > :global(svg) { width: 2.2rem; height: 2.2rem; color: #f7c66b }
.first-steps h2 { color: var(--foreground); font: 1.3rem var(--font-heading) }
