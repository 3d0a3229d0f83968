.filings { --row-background: var(--card); }
mark { padding: 0.15rem 0.3rem; border-radius: 4px; background: var(--highlighter); color: inherit; font-weight: 600; }
