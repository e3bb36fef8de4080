.statement { border-block-start: 4px solid var(--primary) }
p, h2 { margin: 0 }
.identity h2 { font-size: 1.5rem }
.identity p { color: var(--muted-foreground) }
.large { font-size: 3rem; line-height: 1.15 }
.verdict { display: flex; align-items: center; gap: .5rem; font-size: 1.75rem; font-weight: 650 }
.verdict :global(svg) { width: 1em; height: 1em; flex: none }
.provenance { padding-block-start: .75rem; border-block-start: 1px solid var(--border) }
.recipient { padding: .5rem .75rem; border: 1px dashed var(--border); border-radius: var(--radius); overflow: hidden }

/* In a list's row */
.compact { --gap: .25rem; border: 0 }
.compact .eyebrow { display: none }
.compact :is(.identity h2, .verdict, .figure) { font: 600 1rem var(--font-sans) }
.compact :is(.identity, .answer > div, .answer, .list, .recipient) { display: flex; flex-wrap: wrap; align-items: baseline; gap: 0 .75rem }
.compact .list > li { padding: 0; border: 0; min-height: 0; gap: .375rem }
.compact .list :global(.second-line) { display: none }
.compact .alert { padding: .25rem .5rem }
.compact .provenance { padding: 0; border: 0 }
.compact .recipient { padding: .125rem .5rem }
