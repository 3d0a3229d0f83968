.examples { grid-area: examples; display: flex; align-items: center; gap: 0.4rem; overflow-x: auto; padding: 3px 0; }
button { flex: none; border-radius: 1rem; font-weight: 400; }
button[aria-pressed="true"] { background: var(--foreground); color: var(--card); }

@media print {
  .examples { display: none; }
}
