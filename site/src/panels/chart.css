.chart { --names: 11.5rem; position: relative; padding-bottom: 1.3rem; font-size: 0.85rem; }
ol { margin: 0; padding: 0; list-style: none; }
li { display: grid; grid-template-columns: var(--names) 1fr; align-items: center; min-height: 1.75rem; margin: 0; }

.who { display: flex; align-items: center; gap: 0.4rem; margin-right: 0.4rem; padding: 2px 0.45rem 2px 2px; border-radius: 1rem; }
.major .who { background: var(--highlight); font-weight: 600; }
.name { flex: 1; min-width: 0; overflow-wrap: anywhere; line-height: 1.15; }
.share, .ticks { font-variant-numeric: tabular-nums; }

.track { position: relative; z-index: 1; height: 0.8rem; }
.zones { position: absolute; inset: 0 0 1.3rem var(--names); }
.track > *, .zones > * { position: absolute; top: 0; bottom: 0; transition: left 0.25s, right 0.25s; }
.added { background: var(--role); border-radius: 2px; }
.earlier { background: light-dark(#b9c2cf, #56657b); }
.overlap { background: color-mix(in srgb, var(--fault) 22%, transparent); }
.wanted { background: color-mix(in srgb, #22a559 20%, transparent); }
.designed { z-index: 2; border-left: 1px dashed var(--ink); }

/* The extremes sit under the ends of the last bar, and spill out evenly if it's too short. */
.ticks { top: 100%; bottom: auto; display: flex; justify-content: center; padding-top: 0.1rem; font-size: 0.78rem; }
.ticks > span { display: flex; flex: 1 0 auto; justify-content: space-between; gap: 0.4rem; }

.key { display: flex; justify-content: end; gap: 0.9rem; margin: 0; color: var(--muted-foreground); font-size: 0.78rem; }
.key i { display: inline-block; width: 0.75rem; height: 0.75rem; margin-right: 0.3rem; vertical-align: -1px; }
.key .designed { width: 0; }
