.beds {
  display: grid;
  grid: repeat(2, 2.25rem) / auto-flow minmax(0, 1fr);
  gap: 3px;
}

.beds > span {
  display: grid;
  place-items: center;
  border-radius: 4px;
  background: repeating-linear-gradient(135deg, var(--scrub) 0 4px, var(--muted) 4px 7px);
}

.beds > .planted { background: #54402b; color: #a6dd7e; font-size: 1.15rem }
