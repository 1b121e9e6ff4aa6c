.timeline { padding: .5rem 0 0; list-style: none }
.timeline > li { position: relative; display: flex; gap: 1rem; margin: 0; padding-bottom: 1.5rem }
.timeline > li > div { flex: 1; min-width: 0; display: grid; gap: .5rem; justify-items: start }
.timeline p { margin: 0 }

/* This is the line that joins one marker to the next. */
.timeline > li:not(:last-child)::before {
  content: "";
  position: absolute;
  inset: 2rem auto 0 1rem;
  border-left: 1px solid var(--border);
}

.marker {
  flex: none;
  display: grid;
  place-items: center;
  width: 2rem;
  height: 2rem;
  border-radius: 50%;
  background: var(--secondary);
  color: var(--muted-foreground);
}

.clears .marker { background: var(--success-soft); color: var(--success) }
.warns .marker { background: var(--step); color: var(--background) }
:is(.withdrawn, .set_aside) h3 { color: var(--muted-foreground); text-decoration: line-through }
.withdrawn .gauge { opacity: .35 }

.gauge { position: relative; width: min(100%, 20rem); height: .6rem; border-radius: 3px; background: var(--scrub) }
.grown { display: block; height: 100%; border-radius: 3px; background: var(--primary) }
.mark { position: absolute; inset-block: -3px; border-left: 2px solid var(--foreground) }
