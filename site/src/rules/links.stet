// What people mark on a drawing. Each mark is a link, which ties one face to another.
import json { Json }
import ./length { Length }

// Faces are numbered from left to right across the drawing.
pub type FaceId = Int where 0 <= it < 1000

// Two faces, with the left one first. A span can't be written backward, so the order in which
// someone picked its faces can't change a direction.
pub data Span is Json { left: FaceId, right: FaceId } where left < right

// A part may come out as much as `over` larger than `size`, or `under` smaller.
pub data Limits is Json { size: Length, over: Length, under: Length } where under < size

// A dimension's number gives it its letter on the drawing.
pub data Dimension is Json { number: Size, name: Text, limits: Limits }
pub type Tie = touch | dimension(Dimension)
pub Tie is Json

pub data Link is Json { span: Span, tie: Tie }

pub fn Span.between(one: FaceId, other: FaceId) -> Span? {
  claim (result is none) == (one == other)
  claim if result is some(span) {
    span.left == min(one, other) and span.right == max(one, other)
  }

  if one == other { return none }
  Span { left: min(one, other), right: max(one, other) }
}

pub fn Link.dimension(self) -> Dimension? {
  match @tie {
    :touch => none
    :dimension(dimension) => dimension
  }
}

pub fn Limits.smallest(self) -> Int { @size - @under }
pub fn Limits.largest(self) -> Int { @size + @over }

// How far apart the smallest and the largest sizes are.
pub fn Limits.spread(self) -> Int { @over + @under }

pub fn Dimension.letter(self) -> Text { letter_for(@number) }

// The letters run from A to Z, and then from AA, as a spreadsheet's columns do.
fn letter_for(number: Size) -> Text {
  last = "{Char(u8('A') + u8(number % 26))}"
  if number < 26 { last } else { letter_for(number / 26 - 1) + last }
}

// The size and its errors as a drawing gives them, such as "4.00 ±0.05" or "7.00 +0.00/−0.12".
pub fn Limits.text(self) -> Text {
  claim result
    == length.written(@size)
      + if @over == @under {
        " ±" + length.written(@over)
      } else {
        " +" + length.written(@over) + "/−" + length.written(@under)
      }

  (size, over, under) = (length.show(@size), length.show(@over), length.show(@under))
  if @over == @under { "{size} ±{over}" } else { "{size} +{over}/−{under}" }
}
