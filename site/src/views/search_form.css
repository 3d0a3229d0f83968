aside { --gap: 0.7rem; }
.pair { display: grid; grid-template-columns: repeat(2, minmax(0, 1fr)); gap: 0.5rem; }
select { width: 100%; min-width: 0; background-color: var(--card); text-overflow: ellipsis; }
.gaps-field { display: grid; grid-column: 1 / -1; gap: 0.2rem; }
.is-ignored select { border-style: dashed; background-color: transparent; color: var(--muted-foreground); }

.condition { --tone: light-dark(#1f4e79, #9cc4f0); display: grid; gap: 0.45rem; padding: 0.6rem 0.7rem; }
.condition.all_of { --tone: light-dark(#5d3f96, #c3abf2); }
.condition.none_of { --tone: var(--gap-ink); }
.segmented [aria-pressed="true"] { background: var(--tone); color: var(--card); }

.ticks { display: grid; grid-template-columns: 1.7rem 1fr; align-items: baseline; }
.ticks > div { display: flex; flex-wrap: wrap; gap: 0.2rem; }
.tick {
  position: relative;
  display: inline-flex;
  justify-content: center;
  min-height: 0;
  padding: 0.15rem 0.45rem;
  border: 1px solid var(--border);
  border-radius: 6px;
  font-size: 0.8rem;
}
.tick.code { width: 2.55rem; padding-inline: 0; }
.tick:hover { border-color: var(--tone); }
.tick:has(:checked) { border-color: var(--tone); background: var(--tone); color: var(--card); forced-color-adjust: none; }
.tick:has(:focus-visible) { outline: 2px solid var(--ring); outline-offset: 1px; }

/* The real checkbox lies unseen over its label, and takes the clicks and the keys. */
.tick input { position: absolute; inset: 0; width: 100%; height: 100%; margin: 0; opacity: 0; cursor: pointer; }

form { display: flex; flex-flow: row wrap; flex-basis: 100%; gap: 0.2rem; }
form input { width: 7.5rem; }
form :is(input, button) { height: auto; min-height: 0; padding: 0.15rem 0.45rem; border-radius: 6px; font-size: 0.8rem; }
form small { flex-basis: 100%; }

.reading { display: flex; justify-content: space-between; align-items: baseline; gap: 0.5rem; padding-top: 0.4rem; border-top: 1px solid var(--border); }
.reading span { color: var(--tone); font: italic 1rem var(--font-heading); }
.reading small { color: var(--muted-foreground); white-space: nowrap; }

@media (pointer: coarse) {
  .tick, form :is(input, button) { padding-block: 0.45rem; }
}

@media print {
  aside { display: none; }
}
