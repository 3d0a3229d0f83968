.screen { max-width: 76rem; }
.sections { gap: 1.25rem; }
section { min-width: 0; }
.back { display: inline-flex; align-items: center; gap: 0.3rem; margin-bottom: 0.5rem; }

@media print {
  .back, :global(.printed) ~ p .lines { display: none; }
}
