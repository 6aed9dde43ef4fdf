.wanted { display: flex; flex-wrap: wrap; align-items: center; gap: 0.4rem; font-size: 0.9rem; }
input { width: calc(var(--length-width) + 1rem); padding-inline: 0.4rem; text-align: right; }
p { flex-basis: 100%; font-size: 0.85rem; }
