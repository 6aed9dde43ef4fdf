// Shorthand for drawing the samples. A joint's axis runs along y = 0.
import ../rules/length { Length }
import ../rules/section { Outline, PartFace }

pub fn box(left: Int, top: Int, right: Int, bottom: Int) -> Outline {
  [(left, top), (right, top), (right, bottom), (left, bottom)]
}

// A round part is cut twice, once on each side of the axis.
pub fn turned(half: Outline) -> List<Outline> { [half, half.map(((x, y)) => (x, -y))] }

// The zigzag that says a part goes on beyond the drawing, from left to right.
pub fn broken_edge(left: Int, right: Int, y: Int) -> Outline {
  middle = (left + right) / 2
  [
    (left, y),
    (middle - 12, y),
    (middle - 5, y - 8),
    (middle + 5, y + 8),
    (middle + 12, y),
    (right, y),
  ]
}

// A shaft whose ends are chamfered.
pub fn shaft(left: Int, right: Int, radius: Int) -> Outline {
  top: Outline = [
    (left, 5 - radius),
    (left + 5, -radius),
    (right - 5, -radius),
    (right, 5 - radius),
  ]
  top + top.reversed().map(((x, y)) => (x, -y))
}

pub fn facing_left(name: Str, x: Int, modeled_at: Length) -> PartFace {
  PartFace { name, facing: :left, x, modeled_at }
}

pub fn facing_right(name: Str, x: Int, modeled_at: Length) -> PartFace {
  PartFace { name, facing: :right, x, modeled_at }
}

// The two faces of a plain part, such as a washer.
pub fn both_faces(left: Int, right: Int, modeled_at: Length, width: Length) -> List<PartFace> {
  [
    facing_left("left face", left, modeled_at),
    facing_right("right face", right, modeled_at + width),
  ]
}
