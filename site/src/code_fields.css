.tight { --gap: .375rem }
.tiles { display: grid; gap: .5rem; width: 100%; grid-template-columns: repeat(auto-fit, minmax(9rem, 1fr)) }
.tiles.roomy { grid-template-columns: repeat(auto-fit, minmax(13rem, 1fr)) }

.tile {
  display: flex; align-items: center; gap: .625rem; width: auto; padding: .5rem .75rem;
  border: 1px solid var(--border); border-radius: var(--radius); background: var(--card);
  cursor: pointer;
}

.tile:has(:checked) {
  border-color: var(--primary);
  background: color-mix(in srgb, var(--primary) 8%, var(--card));
}

button[aria-pressed=true] { background: var(--primary); color: var(--primary-foreground) }

@media (max-width: 32rem) {
  .tiles { grid-template-columns: 1fr }
}
