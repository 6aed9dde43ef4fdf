// Draws the parts of a section.
import ../rules/section { Outline, Part }

// Every drawing on the page shares these. They stay in the layout, since a browser won't paint a
// pattern that's inside something hidden.
pub view Hatches() {
  <svg class="hatches" aria-hidden="true">
    <defs>
      <pattern
        id="hatch-rising"
        width="9"
        height="9"
        patternUnits="userSpaceOnUse"
        patternTransform="rotate(45)"
      >
        <path d="M4 0V9"/>
      </pattern>
      <pattern
        id="hatch-falling"
        width="9"
        height="9"
        patternUnits="userSpaceOnUse"
        patternTransform="rotate(-45)"
      >
        <path d="M4 0V9"/>
      </pattern>
      <pattern
        id="hatch-fine"
        width="4"
        height="4"
        patternUnits="userSpaceOnUse"
        patternTransform="rotate(45)"
      >
        <path d="M2 0V4"/>
      </pattern>
    </defs>
  </svg>
}

fn path_of(outlines: [Outline]) -> Text {
  outlines.map(outline => "M{outline.map(((x, y)) => "{x} {y}").join("L")}Z").join("")
}

pub view Parts(parts: [Part]) {
  for i, part in parts key i {
    <g class="part {part.material.name} {part.tint}">
      <path class="body" d={path_of(part.outlines)}/>
      <path class="hatch" d={path_of(part.outlines)}/>
      for j, (x, y) in part.balls key j { <circle class="ball" cx={x} cy={y} r="17"/> }
    </g>
  }
}

pub view PartNames(parts: [Part]) {
  for i, part in parts key i {
    (x, y) = part.label_at
    turn = if part.is_label_sideways { -90 } else { 0 }
    <text class="part-name {part.tint}" transform="translate({x} {y}) rotate({turn})">
      {part.short_name else part.name}
    </text>
  }
}
