@import "stet/look";

@palette { color: #4f52c9 }

:root {
  --font-size: 15px;
  --font-heading: "Iowan Old Style", Charter, Georgia, "Liberation Serif", serif;
  --font-code: ui-monospace, "SF Mono", Menlo, Consolas, "Liberation Mono", monospace;
  --paper: light-dark(#faf7f1, #17171d);
}

h1, h2, h3, p { margin: 0 }
h2, h3 { font-family: var(--font-heading); letter-spacing: -.01em }
dialog h2 { margin-bottom: 1rem; font-size: 1.4rem }

/* An incident's standing colors all that's drawn for it. */
[data-standing] { --tone: var(--muted-foreground); --mark: var(--tone); --tone-soft: var(--secondary) }
[data-standing=overdue] { --tone: var(--destructive); --tone-soft: var(--destructive-soft) }
[data-standing=due_soon] { --tone: var(--warning); --mark: var(--warning-mark); --tone-soft: var(--warning-soft) }
[data-standing=on_track] { --tone: var(--primary-text); --tone-soft: var(--selected) }
[data-standing=untimed] { --tone: var(--foreground) }
[data-standing=to_check] { --tone: var(--warning); --mark: var(--warning-mark) }
[data-standing=fixed] { --tone: var(--success); --tone-soft: var(--success-soft) }
