.statement { border-block-start: 4px solid var(--primary) }
p, h2 { margin: 0 }
.identity h2 { font-size: 1.5rem }
.identity p { color: var(--muted-foreground) }
.large { font-size: 3rem; line-height: 1.15 }
.verdict { display: flex; align-items: center; gap: .5rem; font-size: 1.75rem; font-weight: 650 }
.verdict :global(svg) { width: 1em; height: 1em; flex: none }
.provenance { padding-block-start: .75rem; border-block-start: 1px solid var(--border) }
.recipient { padding: .5rem .75rem; border: 1px dashed var(--border); border-radius: var(--radius); overflow: hidden }
