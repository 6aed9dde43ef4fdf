.of-gap { --role: var(--gap-color); }
.of-missing { --role: var(--fault); --weight: 2; }

.extension { fill: none; stroke: var(--role); stroke-width: 0.8; opacity: 0.7; }
.shaft { stroke: var(--role); stroke-width: calc(var(--weight, 1) * 1.1px); }
:is(.role-second_only, .of-missing) .shaft { stroke-dasharray: 7 3; }
.end { fill: var(--role); }

.label rect { fill: var(--paper); }
.label circle { fill: var(--role); }
.label text { font-size: 13px; text-anchor: middle; dominant-baseline: central; }
.label .letter { fill: var(--paper); font-size: 11.5px; font-weight: 700; }
.label .figures { fill: var(--role); font-weight: calc(200 + var(--weight, 1) * 200); }
.label.major rect { fill: var(--highlight); }
.label.major .figures { fill: var(--ink); }
.label.of-gap rect { fill: var(--role); }
.label.of-gap .figures { fill: var(--paper); font-weight: 700; }

.touch { fill: var(--ink); stroke: var(--paper); stroke-width: 3; stroke-linejoin: round; paint-order: stroke; }
.touch:not(.role-opens, .role-closes) { fill: var(--role); }
.disc { fill: var(--role); }
.touch.role-across_gap { fill: var(--paper); stroke: none; }
.missing-touch circle, .label.of-missing rect { fill: var(--paper); stroke: var(--fault); stroke-width: 1.6; stroke-dasharray: 4 2.5; }
.missing-touch text { fill: var(--fault); font-size: 13px; font-weight: 700; text-anchor: middle; dominant-baseline: central; }

.gap rect { fill: var(--gap-color); opacity: 0.2; }
.gap path { stroke: var(--gap-color); stroke-width: 3.5; }
.gap.overlap rect { fill: var(--fault); opacity: 0.85; }
.gap.overlap path { stroke: var(--fault); stroke-width: 1.5; }
