.filings { --row-background: var(--card); }
mark { padding: 0.15rem 0.3rem; border-radius: 4px; background: var(--highlighter); color: inherit; font-weight: 600; }

/* Paper can't be scrolled, so the cells shrink and wrap sooner than lose the deadlines. */
@media print {
  .filings { border: none; }
  .filings :global(:is(td, .due)) { font-size: 12px; white-space: normal; }
}
