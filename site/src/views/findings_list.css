.findings, .gaps { display: flex; flex-wrap: wrap; gap: 0.75rem 2.5rem; margin: 0; padding: 0; list-style: none; }
li { display: flex; gap: 0.5rem; margin: 0; color: var(--success); }
li.unmet { color: var(--destructive); }
li :global(svg) { flex: none; width: 1.15rem; height: 1.15rem; }
strong { color: var(--foreground); font: 600 1.05rem var(--font-heading); }
p { margin: 0; color: var(--muted-foreground); }
.caution { color: var(--warning); }
