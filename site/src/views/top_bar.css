.top { display: flex; gap: .25rem; align-items: center; padding: .5rem 1rem; background: linear-gradient(100deg, #0e1024 35%, #2c2555 70%, #6b3f5e); color: var(--foreground) }
h1 { display: flex; gap: .55rem; align-items: center; margin-inline-end: auto; font-size: 1.2rem; white-space: nowrap }
h1 :global(svg) { color: #f7c66b }

@media (width < 30rem) {
  .top { gap: 0; padding-inline: .75rem .25rem }
  h1 { min-width: 0; overflow: hidden; font-size: 1rem }
}

@media print { .top { display: none } }
