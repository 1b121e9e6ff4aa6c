.round-progress { min-width: 14rem }
.tiles { display: grid; grid-template-columns: repeat(auto-fill, minmax(9rem, 1fr)); gap: .75rem }

.tile {
  position: relative;
  display: grid;
  justify-content: start;
  gap: .25rem;
  padding: .85rem;
  border: 1px solid var(--border);
  border-bottom: 4px solid var(--scrub);
  border-radius: var(--radius);
  background: var(--card);
  text-align: start;
}

.tile:hover:enabled { border-color: var(--primary) }
.tile b { font: 700 1.7rem/1.1 var(--font-heading) }
.tile small { color: var(--muted-foreground) }
.tile.done { border-bottom-color: var(--success-mark); background: var(--success-soft); opacity: 1 }
.tick { position: absolute; inset: 1rem .85rem auto auto; color: var(--success) }
