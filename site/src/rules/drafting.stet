// Draws a joint with someone's own row in it. The walls stay where they are, and the parts share
// the room between them.
import ./joint { Joint }
import ./lettering
import ./row { LoosePart, Row }
import ./section { Part, Section }

// A part has room for a handle on each face. It's also wider than a clearance, so faces on either
// side of it never count as able to touch.
const narrowest = 36

// A bearing's balls leave no room to turn its name sideways.
const narrowest_bearing = 66

// A part before it's fitted in. `width` is how wide it would be drawn if there were room.
data Piece { look: Part, width: Int, narrowest: Int, modeled_width: Int }

// With no row of one's own, it's the sample as it comes.
pub fn draw(joint: Joint, own_row: Row?) -> Section {
  row = own_row else return joint.drawing
  (left, right) = joint.walls()
  room = joint.looks.sum(drawn_width)
  pieces = row.parts.map(part => piece_for(part, joint))

  // The parts after the clearance lie against the right wall. In the model, that's a negative step
  // if the row is overfull.
  drawn_clearance = right.x - left.x - room
  modeled_clearance = right.modeled_at - left.modeled_at - pieces.sum(it => it.modeled_width)

  var parts = copy joint.fixed, x = left.x, modeled_at = left.modeled_at
  for at, width in share_out(room, pieces) {
    if at == row.clearance {
      x += drawn_clearance
      modeled_at += modeled_clearance
    }

    var part = stretched(pieces[at].look, x, width)
    part.faces[0].modeled_at = modeled_at
    modeled_at += pieces[at].modeled_width
    part.faces[1].modeled_at = modeled_at
    parts.push(lettering.labeled(part))
    x += width
  }

  Section(parts)
}

fn drawn_width(part: Part) -> Int { part.faces[1].x - part.faces[0].x }
fn modeled_width(part: Part) -> Int { part.faces[1].modeled_at - part.faces[0].modeled_at }

fn piece_for(part: LoosePart, joint: Joint) -> Piece {
  var piece = match part.origin {
    :sample(position) => sample_piece(joint.looks[position])
    :added(width) => added_piece(width, joint)
  }

  if part.name != piece.look.name { piece.look.short_name = none }
  piece.look.name = part.name
  piece.look.material = if part.is_printed { :printed } else { :bought }
  piece
}

fn sample_piece(look: Part) -> Piece {
  Piece {
    look,
    width: drawn_width(look),
    narrowest: if look.balls.is_empty() { narrowest } else { narrowest_bearing },
    modeled_width: modeled_width(look),
  }
}

// It has the outline of the sample's first part, which is a plain ring or strip, and about the
// sample's scale.
fn added_piece(width: Int, joint: Joint) -> Piece {
  room = joint.looks.sum(drawn_width)
  Piece {
    look: Part { ..joint.looks[0], tint: "sky", balls: [], short_name: none },
    width: (width * room / joint.looks.sum(modeled_width)).clamp(narrowest, room),
    narrowest,
    modeled_width: width,
  }
}

// The width to draw each piece. They add up to the room exactly.
fn share_out(room: Int, pieces: [Piece]) -> List<Int> {
  is_crowded = pieces.sum(piece => piece.width) > room
  kept = pieces.map(piece => if is_crowded { piece.narrowest } else { 0 })
  var spare = room - kept.sum(), wanted = pieces.sum(piece => piece.width) - kept.sum()
  var widths = List<Int>()
  for at, piece in pieces {
    asks = piece.width - kept[at]
    gets = if asks == 0 { 0 } else { spare * asks / wanted }
    widths.push(kept[at] + gets)
    spare -= gets
    wanted -= asks
  }

  widths
}

fn stretched(take part: Part, left: Int, width: Int) -> Part {
  (was_left, was_width) = (part.faces[0].x, drawn_width(part))
  part.move_points(x => left + (x - was_left) * width / was_width)
  part.faces[0].x = left
  part.faces[1].x = left + width
  part
}
