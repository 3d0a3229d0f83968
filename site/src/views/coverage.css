.coverage { --row-background: var(--card); }
.coverage :global(:is(th, td):not(:first-child, :last-child)) {
  width: 3.1rem;
  min-width: 2.6rem;
  padding-inline: 0.1rem;
  border-inline: 1px solid color-mix(in srgb, var(--border) 55%, transparent);
  text-align: center;
}
.coverage :global(:is(th, td):first-child) { min-width: 10rem; }
.coverage :global(th:last-child) { width: 13rem; }

.name, .next { display: grid; gap: 0.1rem; justify-items: start; padding-block: 0.2rem; }
.title { color: var(--primary-text); font-weight: 600; text-decoration: none; }
.title:hover { text-decoration: underline; }
small { color: var(--muted-foreground); }
.place { display: flex; flex-wrap: wrap; justify-content: center; gap: 1px; }
.unmet { color: var(--destructive); }
