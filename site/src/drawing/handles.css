.pressable, .strip { cursor: pointer; outline: none; }
.target { fill: transparent; }
.pressable:focus-visible .target { stroke: var(--ink); stroke-width: 2; }
.pressable:hover .outline { stroke: var(--opens); stroke-width: 1.5; }

.strip { stroke: transparent; stroke-width: 14; }
.edge { stroke: transparent; stroke-width: 5; stroke-linecap: round; pointer-events: none; }
.knob { fill: var(--paper); stroke: var(--opens); stroke-width: 1.6; }
.face:is(:hover, :has(:focus-visible), .held) .edge { stroke: var(--opens); }
.face:is(:hover, :has(:focus-visible), .held) .knob { fill: var(--opens); }
.face.unusable { opacity: 0.25; }

.ring { fill: none; stroke: var(--opens); stroke-width: 2; stroke-dasharray: 4 3; }
.ring.marked { stroke-dasharray: none; }
.pressable:hover .ring { stroke-width: 3.5; }
