.loose-parts { padding: 0.6rem 0.9rem 0.75rem; border-top: 1px solid var(--border); outline: none; }
hgroup { display: flex; flex-wrap: wrap; align-items: baseline; gap: 0 0.6rem; }
h2 { margin: 0; font-size: 0.95rem; }
hgroup p { margin: 0; color: var(--muted-foreground); font-size: 0.8rem; }

ol { display: flex; flex-wrap: wrap; gap: 0.4rem 0.25rem; margin: 0.45rem 0 0; padding: 0; list-style: none; }
li { display: flex; align-items: center; gap: 0.25rem; max-width: 100%; margin: 0; }

.loose-part { display: grid; min-width: 0; padding: 0.25rem 0.25rem 0.15rem; border: 1px solid var(--border); border-radius: var(--radius); }
.title { padding-inline: 0.3rem; font-size: 0.875rem; overflow-wrap: anywhere; }
.title small { margin-left: 0.4rem; color: var(--muted-foreground); white-space: nowrap; }
.add { flex: none; color: var(--opens); }
.buttons { display: flex; }

/* A long row can be taller than a phone's screen, and this has to be seen. */
.news { position: sticky; bottom: 0.5rem; }
button { scroll-margin-bottom: 5rem; }
.news p { margin: 0.5rem 0 0; padding: 0.4rem 0.7rem; border-radius: var(--radius); background: var(--highlight); color: var(--ink); font-size: 0.875rem; }
.news .refused { background: color-mix(in srgb, var(--fault) 11%, var(--paper)); color: var(--fault); }

@media (width < 36rem) {
  ol { gap: 0; }
  li { flex: 1 0 100%; flex-direction: column; align-items: stretch; gap: 0; }
  .add { width: 100%; }
  .loose-part { grid-template-columns: minmax(0, 1fr) auto; align-items: center; padding: 0.15rem; }
}
