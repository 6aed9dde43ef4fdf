.extremes { display: grid; grid-template-columns: repeat(3, 1fr); gap: 0.5rem; margin: 0; }
dt { color: var(--muted-foreground); font-size: 0.8rem; }
dd { margin: 0; font-size: 1.6rem; font-weight: 650; font-variant-numeric: tabular-nums; line-height: 1.2; }
dd small { font-size: 0.8rem; font-weight: 400; }
.negative dd { color: var(--fault); }
