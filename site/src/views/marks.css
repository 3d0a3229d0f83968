.mark { display: inline-grid; place-items: center; flex: none; width: 1rem; height: 1.4rem; border-radius: 5px; }
.mark::before { content: ""; box-sizing: border-box; width: 0.78rem; height: 0.78rem; border: 2px solid var(--status); border-radius: 50%; }
.mark.is-granted::before { background: var(--status); }
.mark.is-pending::before { background: linear-gradient(90deg, var(--status) 50%, transparent 50%); }
.mark.is-expired::before { border-width: 1px; }
.mark.is-abandoned::before { height: 0; border-width: 1px; border-radius: 1px; }
.mark.is-refused::before {
  background: var(--status);
  border-radius: 0;
  clip-path: polygon(15% 0, 50% 35%, 85% 0, 100% 15%, 65% 50%, 100% 85%, 85% 100%, 50% 65%, 15% 100%, 0 85%, 35% 50%, 0 15%);
}
.mark.faded::before { border-style: dashed; opacity: 0.45; }
.mark.lit { width: 1.4rem; background: var(--highlighter); }

.gap, .swatch { display: inline-block; flex: none; width: 1.4rem; height: 1.4rem; border-radius: 5px; }
.gap {
  --ink: var(--gap-ink);
  display: inline-grid;
  place-content: center;
  border: 1.5px dashed var(--ink);
  background: color-mix(in srgb, var(--ink) 8%, transparent);
  color: var(--ink);
  font: 700 1em / 1 var(--font-sans);
}
.gap::before { content: "\a0"; }
.gap.is-open { --ink: var(--success); }
.gap.is-open::before { content: "→"; }
.gap.is-check { --ink: var(--warning); }
.gap.is-check::before { content: "?"; }
.gap.is-covered { --ink: var(--muted-foreground); }
.gap.is-covered::before { content: "≈"; }
.swatch { background: var(--highlighter); }

.labeled { display: inline-flex; align-items: center; gap: 0.35rem; white-space: nowrap; }
.legend { display: flex; flex-wrap: wrap; gap: 0.1rem 1rem; color: var(--muted-foreground); font-size: 0.8rem; }
.spent { flex-basis: 100%; white-space: normal; }
.outlooks { display: flex; flex-basis: 100%; flex-wrap: wrap; gap: inherit; }
.legend .gap, .legend .swatch { width: 1rem; height: 1rem; border-radius: 4px; }

.due { white-space: nowrap; }
.due small { display: inline; color: var(--muted-foreground); }
.due.late, .due.late small { color: var(--destructive); font-weight: 600; }
