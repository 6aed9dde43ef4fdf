.fields { display: grid; grid-template-columns: repeat(3, minmax(0, 1fr)); align-items: end; gap: 0.6rem; }
.fields input { width: 100%; min-width: 0; }
.fields .muted { padding-right: 0.5rem; }
.presets { --gap: 0.35rem; font-size: 0.85rem; }
.presets > span { flex-basis: 100%; }
.presets button { padding-inline: 0.5rem; }
.remove { margin-right: auto; color: var(--fault); }
