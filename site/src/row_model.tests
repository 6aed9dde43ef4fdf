// A plain model of changing a row, written from the rules in README.md. It knows faces only by
// their names, so it shares none of the page's numbering.
import ./model
import ./rules/drafting
import ./rules/fit { Wanted }
import ./rules/joint { Joint }
import ./rules/links { Limits, Span }
import ./rules/study { Study }

pub data Named { part: Text, face: Text }
pub type Pair = (Named, Named)
pub data Measured { letter: Text, name: Text, limits: Limits, faces: Pair }
pub data Loose { name: Text, is_printed: Bool }
pub data Place { is_touching: Bool, is_gap: Bool, is_drawn_apart: Bool }

// `other_gap` is a gap that isn't at a place. The dimensions are in the order of their letters.
pub data RowModel {
  parts: List<Loose>,
  places: List<Place>,
  fixed_touches: List<Pair>,
  dimensions: List<Measured>,
  other_gap: Pair?,
  wanted: Wanted?,
  before_row: List<Named>,
  after_row: List<Named>,
}

// Reads a study by the names on its drawing.
pub fn of(joint: Joint, study: Study) -> RowModel {
  section = drafting.draw(joint, study.row)
  names =
    section.faces.map(it => Named { part: section.parts[it.part].name, face: it.name_in_part })
  is_loose = names.map(name => not joint.fixed.any(part => part.name == name.part))
  first = is_loose.find(true) else panic("a row has a part")
  end = first + is_loose.count(it => it)

  var parts = List<Loose>(), spans = List<Span>()
  for face in first..=end by 2 {
    spans.push(Span { left: face - 1, right: face })
    part = section.part_of(face)
    if face < end {
      parts.push(Loose { name: part.name, is_printed: part.material == :printed })
    }
  }

  touches = study.links.filter(link => link.tie == :touch).map(link => link.span)
  dimensions = study.links.filter_map(link => link.dimension().map(it => Measured {
    letter: it.letter(),
    name: it.name,
    limits: it.limits,
    faces: pair_at(link.span, names),
  }))

  gap = study.gap?.span
  RowModel {
    parts,
    places: spans.map(span => Place {
      is_touching: touches.has(span),
      is_gap: gap == span,
      is_drawn_apart: section.width_of(span) > 0,
    }),
    fixed_touches: touches.filter(span => not spans.has(span)).map(span => pair_at(span, names)),
    dimensions: dimensions.sorted_by(it => it.letter[..]),
    other_gap: if gap is some(span) and not spans.has(span) { pair_at(span, names) } else { none },
    wanted: study.gap?.wanted,
    before_row: names[..first],
    after_row: names[end..],
  }
}

fn pair_at(span: Span, names: [Named]) -> Pair { (names[span.left], names[span.right]) }

fn across(part: Str) -> Pair {
  (Named { part, face: "left face" }, Named { part, face: "right face" })
}

// What the page has to say after a change.
pub data Told { letters: List<Text>, has_lost_gap: Bool }

pub fn RowModel.add(edit self, place: Size, part: Loose, limits: Limits) -> Told {
  var number = 0
  while @dimensions.any(it => it.letter == model.letter(number)) { number += 1 }
  letters = @drop_dimensions_between_parts()
  @parts.insert(place, part)
  @places.insert(place, Place { is_touching: true, is_gap: false, is_drawn_apart: false })
  @dimensions.push(Measured {
    letter: model.letter(number),
    name: part.name,
    limits,
    faces: across(part.name),
  })

  @dimensions.sort_by(it => it.letter[..])
  Told { letters, has_lost_gap: @follow_other_gap() }
}

pub fn RowModel.remove(edit self, at: Size) -> Told {
  letters = @drop_dimensions_between_parts()
  removed = @parts.remove(at)
  @dimensions.retain(it => it.faces.0.part != removed.name)
  left = @places.remove(at)
  right = copy @places[at]
  @places[at] = Place {
    is_touching: left.is_touching and right.is_touching,
    is_gap: left.is_gap or right.is_gap,
    is_drawn_apart: left.is_drawn_apart or right.is_drawn_apart,
  }

  Told { letters, has_lost_gap: @follow_other_gap() }
}

pub fn RowModel.move(edit self, at: Size, to: Size) -> Told {
  letters = @drop_dimensions_between_parts()
  @parts.swap(at, to)
  Told { letters, has_lost_gap: @follow_other_gap() }
}

pub fn RowModel.change(edit self, at: Size, part: Loose) {
  was = replace(edit @parts[at], part).name
  for edit it in @dimensions { it.faces = renamed(it.faces, was, part.name) }
  @other_gap = @other_gap.map(it => renamed(it, was, part.name))
}

fn renamed(pair: Pair, was: Str, now: Str) -> Pair {
  both =
    [pair.0, pair.1].map(it => Named { ..it, part: if it.part == was { now } else { it.part } })
  (both[0], both[1])
}

fn RowModel.drop_dimensions_between_parts(edit self) -> List<Text> {
  in_row = @parts.map(part => part.name)
  dropped = @dimensions.filter(it => {
    (one, other) = (it.faces.0.part, it.faces.1.part)
    one != other and (in_row.has(one) or in_row.has(other))
  })

  @dimensions.retain(it => not dropped.has(it))
  dropped.map(it => it.letter)
}

// Returns true if the gap is lost.
fn RowModel.follow_other_gap(edit self) -> Bool {
  (left, right) = copy (@other_gap else return false)
  in_row = @parts.flat_map(part => [across(part.name).0, across(part.name).1])
  faces = @before_row + in_row + @after_row
  if faces.find(left) is some(from) and faces.find(right) is some(to) and from < to {
    for place in 0..@places.size {
      if to == from + 1 and to == @before_row.size + 2 * place {
        @places[place].is_gap = true
        @other_gap = none
      }
    }

    return false
  }

  @other_gap = none
  @wanted = none
  true
}
