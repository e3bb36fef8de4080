p { margin: 0 }
.filters label { width: auto }
.own { overflow-wrap: anywhere }
.judgment { display: grid; gap: .25rem }

/* On a phone a row is a card, and each cell gets all of its width. */
.results :global(td) { flex-basis: 100%; vertical-align: top; padding-block: .375rem }
