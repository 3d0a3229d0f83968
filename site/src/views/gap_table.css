.gap-table { --row-background: var(--card); }
small { display: block; color: var(--muted-foreground); white-space: normal; }

/* Paper can't be scrolled, so the cells wrap sooner than lose the date. */
@media print {
  .gap-table :global(:is(td, .due, .labeled)) { white-space: normal; }
}
