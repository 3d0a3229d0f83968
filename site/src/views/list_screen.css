.screen { max-width: 62rem; }
.sections { gap: 1rem; }
.letter { padding: clamp(1rem, 4vw, 3rem); }
article { margin-top: 1.75rem; padding-top: 1.5rem; border-top: 1px solid var(--border); break-inside: avoid; }
header { display: flex; justify-content: space-between; align-items: baseline; gap: 1rem; }
header button { flex: none; }
.dues { display: grid; gap: 0.3rem; margin: 0; padding: 0; list-style: none; }

@media print {
  .letter { padding: 0; border: none; }
}
