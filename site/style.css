@import "stet/look";

@palette { color: #1d5fbf; gray: cool }

/* The drawing is ink on paper by day, and a blueprint by night. */
:root {
  --background: light-dark(#f7f9fc, #0a1422);
  --muted: light-dark(#eaeef4, #1b2f4b);
  --secondary: var(--muted);
  --paper: light-dark(#fffefb, #10233d);
  --ink: light-dark(#1f2a3a, #dce8f8);
  --faint-ink: light-dark(#687385, #8fa1ba);
  --opens: light-dark(#1460c8, #7db8ff);
  --closes: light-dark(#b8500a, #ffae6b);
  --one-side: light-dark(#7a35c9, #c9a4ff);
  --other-side: light-dark(#047a70, #5fdccb);
  --gap-color: light-dark(#b81a78, #ff8fcf);
  --fault: light-dark(#d0201f, #ff7a72);
  --highlight: light-dark(#ffe873, #5f5412);
}

/* The room for any length of eight characters. It may end in "mm", which is as wide as three digits. */
:root { --length-width: 10ch; }

/* A link has the same color wherever it appears. */
.role-undecided, .role-shared { --role: var(--ink); }
.role-unused, .role-neither, .role-adrift { --role: var(--faint-ink); }
.role-opens { --role: var(--opens); --weight: 2; }
.role-closes { --role: var(--closes); --weight: 2; }
.role-across_gap { --role: var(--fault); }
.role-first_only, .role-left_end { --role: var(--one-side); --weight: 2; }
.role-second_only, .role-right_end { --role: var(--other-side); --weight: 2; }

.app { max-width: 90rem; margin-inline: auto; padding: 0.9rem clamp(0.6rem, 2vw, 1.5rem) 3rem; }


.workspace { display: grid; grid-template-columns: minmax(0, 1fr) 25rem; gap: 1.25rem; align-items: start; padding: 0; }

.answer { display: grid; grid-template-columns: minmax(0, 1fr); gap: 1rem; }
.answer section { display: grid; grid-template-columns: minmax(0, 1fr); gap: 0.45rem; }
.answer h3 { margin: 0; font-size: 0.95rem; }
.answer p { margin: 0; }

.verdict { --tone: var(--muted-foreground); padding: 0.75rem 1rem; border-radius: var(--radius); background: color-mix(in srgb, var(--tone) 11%, var(--paper)); }
.verdict.bad { --tone: var(--fault); }
.verdict.doubtful { --tone: light-dark(#96600a, #f5c560); }
.verdict.good { --tone: light-dark(#12733c, #6fdc9a); }
.verdict h2 { margin: 0; color: var(--tone); font-size: 1.5rem; }
.verdict p { margin: 0; font-size: 0.9rem; }

span.major { padding: 0.05rem 0.4rem; border-radius: 1rem; background: var(--highlight); color: var(--ink); }

.named { display: flex; align-items: center; gap: 0.5rem; }
.named small { display: block; color: var(--muted-foreground); font-size: 0.75rem; font-weight: 400; }
.named > * { min-width: 0; }
.named { white-space: normal; overflow-wrap: anywhere; min-width: 7.5rem; }
.sum tr:has(.total) { --row-background: var(--muted); }

@media (width < 62rem) {
  .workspace { grid-template-columns: minmax(0, 1fr); }
}

/* On paper there's only the sheet. */
@media print {
  :root { --paper: white; --background: white; color-scheme: light !important; }
  .app { max-width: none; padding: 0; }
  .app > header, .app > main { display: none; }
}
