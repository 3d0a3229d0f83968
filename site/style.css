@import "stet/look";

@palette { color: #1f4e79; gray: warm }

:root {
  --font-heading: "Iowan Old Style", "Palatino Linotype", Charter, Georgia, "Liberation Serif", serif;
  --radius: 8px;
  --paper: light-dark(#f8f6f0, #171614);
  --highlighter: light-dark(#ffe680, #5f4f10);
  --highlighter-soft: light-dark(#fff5c4, #39310f);
  --highlighter-edge: light-dark(#b98d00, #dcb93c);
  --gap-ink: light-dark(#b4481c, #f39a70);
}

body { background: var(--paper); print-color-adjust: exact; }
h1 { font-size: clamp(1.5rem, 2.3vw, 2rem); font-weight: 600; letter-spacing: -0.01em; line-height: 1.25; }
h2 { font: 600 1.3rem var(--font-heading); }
.shell > header { padding-inline: max(clamp(1rem, 2.2vw, 2rem), 50% - 44rem); }
.brand { font-family: var(--font-heading); font-size: 1.15rem; }

.screen { width: 100%; max-width: 92rem; margin-inline: auto; padding: clamp(1rem, 2.2vw, 2rem); }
.sections { display: grid; grid-template-columns: minmax(0, 1fr); gap: 1.75rem; align-content: start; }
.eyebrow { color: var(--muted-foreground); font: 600 0.72rem var(--font-sans); letter-spacing: 0.08em; text-transform: uppercase; }
.sheet { margin-inline: 0; background: var(--card); border: 1px solid var(--border); border-radius: 10px; }

.is-granted { --status: light-dark(#17754a, #5fd39a); }
.is-pending { --status: light-dark(#2160c4, #86b4ff); }
.is-expired, .is-abandoned { --status: light-dark(#6f6a62, #a8a39a); }
.is-refused { --status: light-dark(#b3261e, #ff8f85); }

@media print {
  body { background: white; }
  .screen-only, .board button { display: none !important; }
}
