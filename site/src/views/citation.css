/* It's inline so that it wraps along with the last word of its statement. */
.citation {
  margin-inline-start: .4rem;
  padding: .15rem .45rem;
  border-radius: .6rem;
  background: var(--selected);
  color: var(--primary-text);
  font: 600 .7rem/1.15rem var(--font-sans);
  text-decoration: none;
  vertical-align: .1em;
}

.citation:hover { background: var(--primary); color: var(--primary-foreground) }
