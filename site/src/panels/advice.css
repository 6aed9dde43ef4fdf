.advice p { color: var(--muted-foreground); font-size: 0.85rem; }
.offer { justify-content: start; width: 100%; min-height: 2rem; padding-inline: 0.5rem 0.75rem; font-weight: 400; font-variant-numeric: tabular-nums; }
.name { flex: 1; min-width: 0; text-align: start; white-space: normal; overflow-wrap: anywhere; }
.layers { min-width: 10ch; color: var(--muted-foreground); text-align: end; }
.layer-height { display: flex; align-items: center; gap: 0.5rem; font-size: 0.9rem; font-weight: 400; }
.layer-height select { width: auto; }
.news { padding: 0.4rem 0.7rem; border-radius: var(--radius); outline: none; background: var(--highlight); color: var(--ink); font-size: 0.875rem; }
