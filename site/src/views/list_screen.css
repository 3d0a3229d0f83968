.screen { max-width: 62rem; }
.sections { gap: 1rem; }
.letter { padding: clamp(1rem, 4vw, 3rem); }
.summary { margin-top: 1.5rem; }
article { margin-top: 1.75rem; padding-top: 1.5rem; border-top: 1px solid var(--border); break-inside: avoid; }
header { display: flex; justify-content: space-between; align-items: baseline; gap: 1rem; }
header button { flex: none; }
.dues { display: grid; gap: 0.3rem; margin: 0; padding: 0; list-style: none; }

aside { display: grid; gap: 0.75rem; padding: 1rem 1.25rem; border: 1px solid var(--gap-ink); border-radius: 10px; }
aside h2 { color: var(--gap-ink); }
aside .row { align-items: start; padding-top: 0.75rem; border-top: 1px solid var(--border); }
aside .row > div { flex: 1 1 8rem; overflow-wrap: anywhere; }
.held ul { margin: 0.2rem 0 0; padding: 0; list-style: none; }

/* Another docket can lose hundreds of families, which mustn't push the sheets out of sight. */
.lost { max-height: 22rem; overflow-y: auto; }
.lost .row p { margin: 0; }

@media print {
  .letter { padding: 0; border: none; }
}
