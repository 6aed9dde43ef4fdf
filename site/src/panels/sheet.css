.paper { display: none; }

@page { margin: 12mm; }

@media print {
  .paper { display: block; font-size: 9.5pt; print-color-adjust: exact; }
  .paper > :global(* + *) { margin-top: 2.5mm; }
}

header { display: flex; align-items: stretch; border: 1.5px solid var(--ink); }
header > * { display: flex; align-items: center; margin: 0; padding: 1.5mm 3mm; }
header h2 { flex: 1; font-size: 14pt; }
header p { border-left: 1px solid var(--ink); }

.frame { border: 1.5px solid var(--ink); break-inside: avoid; }
.paper > .frame { margin-top: -1.5px; }
.frame > :global(svg) { display: block; width: 100%; max-height: 112mm; }

.result { display: grid; grid-template-columns: 1fr 1fr; align-items: center; gap: 5mm; break-inside: avoid; }
.paper :global(.verdict) { padding: 2mm 3mm; }
.paper :global(.verdict h2) { font-size: 14pt; }
.paper :global(:is(td, th)) { height: auto; padding-block: 0.7mm; font-size: 9pt; line-height: 1.2; }
.paper :global(.dimensions) { margin-inline: 0; padding-inline: 0; }

.blank { display: block; width: 22mm; height: 6mm; border: 1px solid var(--faint-ink); }
.about, .in-row, .notes { margin-bottom: 0; }
.notes { white-space: pre-wrap; overflow-wrap: anywhere; }
