.masthead { display: flex; flex-wrap: wrap; align-items: center; gap: 0.5rem 2rem; margin-bottom: 0.9rem; }
h1 { display: flex; align-items: center; gap: 0.5rem; font-size: 1.45rem; }
h1 :global(svg) { color: var(--gap-color); }
hgroup p { margin: 0; color: var(--muted-foreground); font-size: 0.875rem; }
.actions { display: flex; flex-wrap: wrap; align-items: center; gap: 0.25rem; margin-left: auto; }

@media (width < 36rem) {
  .actions { flex: 1 0 100%; justify-content: space-between; gap: 0; }
  .actions :global(button) { padding-inline: 0.45rem; }
}
