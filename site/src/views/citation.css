.citation {
  display: inline-block;
  min-width: 1.35rem;
  margin-inline-start: .4rem;
  padding: 0 .3rem;
  border-radius: .6rem;
  background: var(--selected);
  color: var(--primary-text);
  font: 600 .7rem/1.15rem var(--font-sans);
  text-align: center;
  text-decoration: none;
  vertical-align: .1em;
}

.citation:hover { background: var(--primary); color: var(--primary-foreground) }
