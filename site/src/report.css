.standing {
  display: flex;
  flex-wrap: wrap;
  align-items: center;
  gap: 1.25rem 3rem;
  padding: 1.5rem;
  border-color: color-mix(in srgb, var(--step, var(--input)) 40%, var(--card));
  background: color-mix(in srgb, var(--step, var(--input)) 9%, var(--card));
}

.standing.in_good_order { --step: var(--success-mark) }
.standing.on_a_plan { --step: var(--primary) }
.days-left { display: flex; flex-wrap: wrap; align-items: center; gap: .25rem 1rem }
.standing > div { flex: 3 1 22rem }
.standing > figure { flex: 1 1 18rem; display: grid; gap: .5rem; margin: 0 }
.standing h2 { margin-bottom: .5rem; font: 700 1.9rem/1.15 var(--font-heading) }

.ladder { flex: 2 1 18rem; display: flex; gap: .35rem; margin: 0; padding: 0; list-style: none }

.ladder li {
  flex: 1;
  margin: 0;
  padding-top: .5rem;
  border-top: 8px solid color-mix(in srgb, var(--input) 35%, transparent);
  color: var(--muted-foreground);
  font-size: .85rem;
}

.ladder .reached { border-color: var(--step) }
.ladder [aria-current] { color: var(--foreground); font-weight: 700 }

.details { --column-width: 22rem; --gap: 3rem }
