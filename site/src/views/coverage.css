.coverage { --row-background: var(--card); }
.coverage :global(:is(th, td):not(:first-child, :last-child)) {
  width: 3.1rem;
  min-width: 2rem;
  padding-inline: 0.1rem;
  border-inline-end: 1px solid color-mix(in srgb, var(--border) 55%, transparent);
  text-align: center;
}
.coverage :global(:is(th, td):first-child) { min-width: min(14.5rem, 42vw); }
.coverage :global(th:last-child) { width: 13rem; }

/* The countries scroll between the invention and its deadline, however many there are. */
@media screen and (width > 50rem) {
  .coverage { padding-inline: 0; container-type: scroll-state; }
  .coverage :global(tr > :is(th, td):first-child) { inset-inline-start: 0; padding-inline-start: 0.6rem; }
  .coverage :global(tr > :is(th, td):last-child) {
    position: sticky;
    inset-inline-end: 0;
    padding-inline-end: 0.6rem;
    background-color: var(--row-background);
    white-space: normal;
  }

  /* A shadow says that more countries lie under the deadlines. */
  @container scroll-state(scrollable: inline-end) {
    .coverage :global(tr > :is(th, td):last-child) { box-shadow: -0.6rem 0 0.5rem -0.4rem color-mix(in srgb, var(--input) 45%, transparent); }
  }
}

.name, .next { display: grid; gap: 0.1rem; justify-items: start; padding-block: 0.2rem; }
.name { position: relative; padding-inline-start: 1.75rem; }
.name input { position: absolute; inset: 0.3rem auto auto 0.2rem; margin: 0; }
.title { color: var(--primary-text); font-weight: 600; text-decoration: none; }
.title:hover { text-decoration: underline; }
small { color: var(--muted-foreground); }
.place { display: flex; flex-wrap: wrap; justify-content: center; gap: 1px; }
.until { flex-basis: 100%; min-width: 3rem; color: var(--success); font-size: 0.75rem; font-weight: 600; line-height: 1.15; white-space: normal; }
.doubt { color: var(--warning); }
.unmet { color: var(--destructive); }

/* On a phone each row folds into three lines, so that its gaps and its deadline stay in view. */
@media screen and (max-width: 50rem) {
  .coverage :global(:is(table, thead, tbody)) { display: block; min-width: 0 !important; }
  .coverage :global(tr) { display: flex; flex-wrap: wrap; border-bottom: 1px solid var(--border); }
  .coverage :global(tr > :is(th, td):nth-child(n)) { position: static; flex: 1; width: auto; min-width: 1.6rem; height: auto; border: none; box-shadow: none; }
  .coverage :global(tr > td:is(:first-child, :last-child)) { flex-basis: 100%; max-width: none; }
  .coverage :global(tr > td:nth-child(n)):has(.place) { padding-block: 0.35rem; }
  .coverage :global(tr > td:nth-child(n)):has(.until) { min-width: 3.2rem; }
  .coverage :global(th:not(:first-child, :last-child)) { display: none; }
  .place::before { content: attr(data-country); flex-basis: 100%; color: var(--muted-foreground); font-size: 0.7rem; }
}
