.legend { display: flex; flex-wrap: wrap; gap: 0.2rem 1rem; margin: 0; padding: 0.4rem 0.9rem 0.6rem; list-style: none; color: var(--muted-foreground); font-size: 0.8rem; }
li { display: flex; align-items: center; gap: 0.35rem; margin: 0; }
svg { width: 1.4rem; }
.line { fill: none; stroke: var(--role); stroke-width: calc(var(--weight, 1) * 1.1px); }
.role-second_only .line { stroke-dasharray: 6 2; }
.bow { fill: var(--ink); }
.disc { fill: var(--role); }
