section { min-width: 0; }
h1 span:not(:last-of-type)::after { content: "\a0·"; margin-inline: 0.15em; color: var(--highlighter-edge); }
#count { margin-top: 0.25rem; color: var(--muted-foreground); font-size: 1rem; }
#count strong { color: var(--foreground); }
#unsure h2 { color: var(--warning); }
