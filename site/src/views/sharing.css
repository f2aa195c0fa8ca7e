.printed-notes { display: none; margin-top: 1.25rem }
h2 { font-size: 1.25rem }
li { margin: 0; font: .8rem/1.3rem var(--font-code) }

@media print { .printed-notes { display: block } }
