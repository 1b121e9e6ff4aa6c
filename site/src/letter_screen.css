.tools, .letter { width: 100%; max-width: 44rem; margin-inline: auto }
.letter { display: grid; gap: 1.1rem; padding: clamp(1.25rem, 6vw, 3.5rem); font: 1.1rem/1.55 var(--font-heading) }
.letter > * { margin: 0 }

@media print {
  .tools { display: none }
  .letter { border: 0 }
}
