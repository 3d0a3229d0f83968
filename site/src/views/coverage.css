.coverage { --row-background: var(--card); }
.coverage :global(:is(th, td):not(:first-child, :last-child)) {
  width: 3.1rem;
  min-width: 2rem;
  padding-inline: 0.1rem;
  border-inline-end: 1px solid color-mix(in srgb, var(--border) 55%, transparent);
  text-align: center;
}
.coverage :global(:is(th, td):first-child) { min-width: min(14.5rem, 42vw); }
.coverage :global(th:last-child) { width: 13rem; }

.name, .next { display: grid; gap: 0.1rem; justify-items: start; padding-block: 0.2rem; }
.name { position: relative; padding-inline-start: 1.75rem; }
.name input { position: absolute; inset: 0.3rem auto auto 0.2rem; margin: 0; }
.title { color: var(--primary-text); font-weight: 600; text-decoration: none; }
.title:hover { text-decoration: underline; }
small { color: var(--muted-foreground); }
.place { display: flex; flex-wrap: wrap; justify-content: center; gap: 1px; }
.place:has(> :nth-child(2)) { min-width: 2.9rem; }
.unmet { color: var(--destructive); }
