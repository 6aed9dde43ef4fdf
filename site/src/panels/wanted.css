.wanted { display: flex; flex-wrap: wrap; align-items: center; gap: 0.4rem; font-size: 0.9rem; }
input { width: 4.8rem; text-align: right; }
p { flex-basis: 100%; font-size: 0.85rem; }
