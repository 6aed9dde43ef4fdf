.fields { display: grid; grid-template-columns: repeat(3, minmax(0, 1fr)); align-items: end; gap: 0.6rem; }
.fields input { width: 100%; min-width: 0; }
.presets { --gap: 0.4rem; font-size: 0.85rem; }
.remove { margin-right: auto; color: var(--fault); }
