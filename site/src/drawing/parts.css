.hatches { position: absolute; width: 0; height: 0; }
.hatches path { stroke: rgb(110 125 145 / 0.42); stroke-width: 0.8; }

.mint { --tint: light-dark(#dcefe4, #1b4146); }
.sand { --tint: light-dark(#f5ecd6, #3e3f3c); }
.lilac { --tint: light-dark(#e8e5f6, #33375e); }
.sky { --tint: light-dark(#dcecfa, #1c4468); }
.steel { --tint: light-dark(#e6eaee, #33445a); }

.body { fill: var(--tint); }
.hatch { fill: url(#hatch-falling); stroke: var(--ink); stroke-width: 1.6; stroke-linejoin: round; }
.mint .hatch { fill: url(#hatch-rising); }
.bought .hatch { fill: url(#hatch-fine); }
.shaft .hatch { fill: none; }
.ball { fill: var(--paper); stroke: var(--ink); stroke-width: 1.6; }

.part-name {
  fill: var(--ink);
  stroke: var(--tint);
  stroke-width: 7;
  stroke-linejoin: round;
  paint-order: stroke;
  font-size: 13px;
  text-anchor: middle;
  dominant-baseline: central;
  pointer-events: none;
}
