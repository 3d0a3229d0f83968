.board { overflow: hidden; background: radial-gradient(var(--border) 1px, transparent 1px) 0 0 / 18px 18px, var(--card); }
.board :global(.zoomable-frame) { background: none; }

/* The padding keeps the zoom buttons off the last card. */
svg { display: block; box-sizing: content-box; width: 100%; max-height: var(--tallest); padding-block: 0.5rem 2.5rem; }

@media screen {
  /* An enlarged tree needs a taller frame. */
  .is-enlarged :global(.zoomable-frame) { height: var(--frame-height); }
  .is-enlarged svg { padding-block: 0; }
  .printed { display: none; }
}

@media print {
  .board { break-inside: avoid; }
  .board :global(.zoomable-picture) { scale: none !important; translate: none !important; transition: none !important; }
  svg { max-height: min(var(--tallest), var(--paper-height)); padding-block: 0.5rem; }
}

.printed { margin: 0; padding: 0; list-style: none; font-size: 12px; }
.printed li { display: flex; flex-wrap: wrap; align-items: baseline; gap: 0 1rem; margin: 0; padding: 0.25rem 0.5rem; border-bottom: 1px solid var(--border); overflow-wrap: anywhere; break-inside: avoid; }
.printed .serial { min-width: 10rem; }
.printed .lit { background: var(--highlighter-soft); box-shadow: inset 4px 0 var(--highlighter-edge); }

.tie { fill: none; stroke: var(--input); stroke-width: 1.5; }
.node > rect { fill: var(--card); stroke: var(--input); }
.node.closed > rect { fill: var(--muted); stroke: var(--border); }
.node.lit > rect { fill: var(--highlighter-soft); stroke: var(--highlighter-edge); stroke-width: 2; }
.node.unrecorded > rect { stroke-dasharray: 4 4; }
.stripe { stroke: var(--status); stroke-width: 4; stroke-linecap: round; }

text { fill: var(--muted-foreground); font-size: 12px; }
.serial { fill: var(--foreground); font-size: 14px; font-weight: 600; }
.standing { color: var(--status); fill: currentColor; font-weight: 600; }
.late { color: var(--destructive); fill: currentColor; font-weight: 600; }
.flag rect { fill: var(--warning); }
.flag text { fill: var(--card); font-size: 11px; font-weight: 600; text-anchor: middle; }
