.how { display: grid; gap: 0.6rem; margin: 0; }
.how li { margin: 0; }
h3 { color: var(--role, inherit); }
.marks { margin: 0; padding: 0; list-style: none; font-size: 0.9rem; }
.marks li { display: flex; align-items: center; gap: 0.5rem; margin: 0; padding-block: 0.35rem; border-top: 1px solid var(--border); }
.what { flex: 1; min-width: 0; overflow-wrap: anywhere; }
.what small { margin-left: 0.5rem; color: var(--muted-foreground); white-space: nowrap; }
.muted { font-size: 0.85rem; }
