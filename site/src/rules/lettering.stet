// Fits a loose part's name inside it, by turning it sideways or cutting it short.
import unicode
import ./section { Part, bands_at }

// A name keeps this far from the faces, which have handles and touches on them.
const face_margin = 10

// On a part that's lower than this, a sideways name runs a little over its top.
const lowest = 50

pub fn labeled(take part: Part) -> Part {
  name = part.short_name else part.name
  (left, right) = (part.faces[0].x, part.faces[1].x)
  band = bands_at(part, left).last() else panic("a face has an edge")
  height = max(band.bottom - band.top, lowest)
  (across, along) = (right - left - 2 * face_margin, height - 4)

  part.is_label_sideways = width_of(name) > across and along > across and part.balls.is_empty()
  part.short_name = shortened(name, if part.is_label_sideways { along } else { across })
  part.label_at.0 = (left + right) / 2
  if part.is_label_sideways { part.label_at.1 = band.bottom - height / 2 }
  part
}

fn shortened(name: Str, room: Int) -> Text {
  if width_of(name) <= room { return name }

  var kept = ""
  for letter in unicode.graphemes(name) {
    if width_of("{kept}{letter}…") > room { break }
    kept.add(letter)
  }

  "{kept.trim()}…"
}

// The page can't measure text, so this goes by the usual width of each kind of character.
fn width_of(name: Str) -> Int {
  var width = 0
  for c in name.chars { width += char_width(c) }
  width
}

table char_width(c: Char) -> Int {
  ' ' or '.' or ',' or 'f' or 'i' or 'j' or 'l' or 'r' or 't' => 4
  'm' or 'w' or 'M' or 'W' or '@' or '%' or '…' => 13
  'A'..='Z' or '&'     => 9
  '!'..='~'            => 7
  '\u{a0}'..='\u{52f}' => 10
  else                 => 17
}

test "a name is cut short only if it has to be, and never inside a letter" {
  expect shortened("Shim 1", 55) == "Shim 1"
  expect shortened("Thrust washer", 55) == "Thrust…"
  expect shortened("Pe\u{301}", 25) == "P…"
}
