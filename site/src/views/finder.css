section { min-width: 0; }
header { display: flex; flex-wrap: wrap; justify-content: space-between; align-items: center; gap: 0.35rem 1rem; }
h1 { flex-basis: 100%; margin: 0; }
h1 span:not(:last-of-type)::after { content: "\a0·"; margin-inline: 0.15em; color: var(--highlighter-edge); }
#count { margin: 0; color: var(--muted-foreground); font-size: 1rem; }
#count strong { color: var(--foreground); }
#outlooks { display: flex; flex-wrap: wrap; gap: 0.3rem 1.5rem; margin: 0; padding: 0; list-style: none; }
#outlooks li { display: flex; align-items: center; gap: 0.4rem; margin: 0; }
#unsure h2 { color: var(--warning); }

.finder { display: grid; grid-template: "form examples" auto "form results" 1fr / 20.5rem minmax(0, 1fr); gap: 1rem 2rem; align-items: start; }
.finder > :global(aside) { grid-area: form; }
.finder > .sections { grid-area: results; }
.toggle { grid-area: toggle; display: none; }

@media (max-width: 62rem), print {
  .finder { display: flex; flex-direction: column; align-items: stretch; }
}

@media screen and (max-width: 62rem) {
  .toggle { display: inline-flex; }
  .finder:not(.is-editing) > :global(aside) { display: none; }
}
