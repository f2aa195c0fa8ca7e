.caution { display: flex; gap: .4rem; margin: .1rem 0 .2rem; color: #f7c66b; font-size: .8rem; line-height: 1.35 }
.caution :global(svg) { flex: none; margin-top: .1em }
