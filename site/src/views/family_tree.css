.board { overflow: hidden; background: radial-gradient(var(--border) 1px, transparent 1px) 0 0 / 18px 18px, var(--card); }
.board :global(.zoomable-frame) { background: none; }

/* The padding keeps the zoom buttons off the last card. */
svg { display: block; box-sizing: content-box; width: 100%; padding-block: 0.5rem 2.5rem; }

/* An enlarged tree needs a taller frame. */
@media screen {
  .is-enlarged :global(.zoomable-frame) { height: var(--frame-height); }
  .is-enlarged svg { padding-block: 0; }
}

@media print {
  .is-enlarged :global(.zoomable-picture) { scale: none !important; translate: none !important; }
}

.tie { fill: none; stroke: var(--input); stroke-width: 1.5; }
.node > rect { fill: var(--card); stroke: var(--input); }
.node.closed > rect { fill: var(--muted); stroke: var(--border); }
.node.lit > rect { fill: var(--highlighter-soft); stroke: var(--highlighter-edge); stroke-width: 2; }
.node.unrecorded > rect { stroke-dasharray: 4 4; }
.stripe { stroke: var(--status); stroke-width: 4; stroke-linecap: round; }

text { fill: var(--muted-foreground); font-size: 12px; }
.serial { fill: var(--foreground); font-size: 14px; font-weight: 600; }
.standing { fill: var(--status); font-weight: 600; }
.late { fill: var(--destructive); font-weight: 600; }
.flag rect { fill: var(--warning); }
.flag text { fill: var(--card); font-size: 11px; font-weight: 600; text-anchor: middle; }
