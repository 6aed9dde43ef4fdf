// Stacks dimension lines in lanes, so that none is drawn over another.

pub data Extent { left: Int, right: Int }

fn overlap(a: Extent, b: Extent) -> Bool { a.left < b.right and b.left < a.right }

// Each extent goes in the first lane that has room for it.
pub fn assign(extents: [Extent]) -> List<Size> {
  claim result.size == extents.size
  claim every later in 0..extents.size {
    every earlier in 0..later {
      result[earlier] != result[later] or not overlap(extents[earlier], extents[later])
    }
  }

  var lanes = List<Size>()
  for extent in extents {
    var lane: Size = 0
    while is_taken(lane, extent, lanes, extents) { lane += 1 }
    lanes.push(lane)
  }

  lanes
}

fn is_taken(lane: Size, wanted: Extent, lanes: [Size], extents: [Extent]) -> Bool {
  for i, other in lanes {
    if other == lane and overlap(extents[i], wanted) { return true }
  }

  false
}

test "short lines share a lane, and a long one goes outside them" {
  extents = [(0, 10), (10, 20), (5, 15), (30, 40), (0, 40)]
  expect assign(extents.map(((left, right)) => Extent { left, right })) == [0, 0, 1, 0, 2]
}
