.board { overflow: clip; background: var(--paper); border: 1px solid var(--border); border-radius: var(--radius); }
.toolbar { display: flex; flex-wrap: wrap; justify-content: space-between; gap: 0.5rem; padding: 0.6rem 0.75rem 0; }

/* The hint keeps its height, so that the drawing doesn't move between two presses. */
.hint { min-height: 1lh; margin: 0.4rem 0.9rem 0.2rem; color: var(--muted-foreground); font-size: 0.875rem; }
.hint b { color: var(--foreground); }
.hint.refusal { color: var(--fault); }

.board :global(.zoomable-frame) { background: none; }

/* The zoom buttons sit beside the key, where they cover none of the drawing. */
.board :global(.zoomable) { overflow: visible; }
.board :global(.zoomable-buttons) { top: calc(100% + 0.2rem); bottom: auto; }
.board :global(.legend) { align-content: center; min-height: 2.9rem; padding-right: 8.5rem; }

@media (width < 76rem) {
  .hint { min-height: 2lh; }
}

@media (width < 36rem) {
  .hint { min-height: 3lh; }
  .segmented { display: flex; flex: 1 0 100%; }
  .segmented button { flex: auto; padding-inline: 0.3rem; font-size: 0.82rem; }
}
