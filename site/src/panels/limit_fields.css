/* The fields wrap before they'd get too narrow, and the two errors stay together while they can. */
.fields { --with-unit: calc(var(--length-width) + 3ch + 1.15rem); }
.fields, .errors { display: flex; flex-wrap: wrap; align-items: end; gap: 0.6rem; }
.fields label { flex: 1 1 var(--with-unit); }
.errors { flex: 2 1 calc(2 * var(--with-unit) + 0.6rem); }
.fields .input { flex-wrap: nowrap; gap: 0; }
.fields input { width: 100%; min-width: 0; padding-inline: 0.45rem 0; }
.fields .muted { margin: 0; padding-right: 0.25rem; }
.presets { --gap: 0.35rem; font-size: 0.85rem; }
.presets > span { flex-basis: 100%; }
.presets button { padding-inline: 0.5rem; }
