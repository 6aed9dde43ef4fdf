import ./helpers { sized, span, touch }

fn crossed(steps: [Step]) -> List<Int> { steps.map(step => Int(step.at)) }

// A block, from face 1 to 2, rests against the left wall of a slot that runs from face 0 to 3.
fn block_in_slot() -> List<Link> { [sized(0, 3), touch(0, 1), sized(1, 2)] }

test "the chain goes back through the block, and forward across the slot" {
  :one(chain) = find(block_in_slot(), span(2, 3)) else panic("there's one chain")
  expect crossed(chain) == [2, 1, 0]
  expect chain.map(step => step.is_rightward) == [false, false, true]
}

test "a loop off to one side doesn't compete" {
  marked = block_in_slot() + [sized(3, 4), sized(4, 5), sized(3, 5)]
  expect find(marked, span(2, 3)) is :one(chain) and crossed(chain) == [2, 1, 0]
}

test "a broken chain says how far each end gets" {
  expect find([sized(0, 3), sized(1, 2)], span(2, 3)) == :broken([2, 1], [3, 0])
  expect find([], span(2, 3)) == :broken([2], [3])
}

test "the same dimension given twice competes with itself" {
  marked = block_in_slot() + [sized(1, 2)]
  :competing(first, second) = find(marked, span(2, 3)) else panic("there are two chains")
  expect crossed(first) == [2, 1, 0] and crossed(second) == [3, 1, 0]
}

// Lists every chain by trying every turning. It shares no code with the real search.
fn all_chains(marked: [Link], visited: [Int], end: Int) -> List<List<Int>> {
  here = visited[visited.size - 1]
  if here == end { return [[]] }

  var found = List<List<Int>>()
  for at, link in marked {
    if here != link.span.left and here != link.span.right { continue }
    there = link.span.left + link.span.right - here
    if visited.has(there) { continue }
    for rest in all_chains(marked, visited + [there], end) { found.push([Int(at)] + rest) }
  }

  found
}

test "every way of linking five faces agrees with a list of all its chains" {
  var possible = List<Link>()
  for left in 0..5 {
    for right in left + 1..5 { possible.push(sized(left, right)) }
  }

  for choice in 0..1024 {
    var marked = List<Link>()
    for bit, link in possible {
      if ((choice >> bit) & 1) == 1 { marked.push(link) }
    }

    chains = all_chains(marked, [1], 3)
    match find(marked, span(1, 3)) {
      :broken(_, _) => expect chains.is_empty()
      :one(chain) => expect chains == [crossed(chain)]
      :competing(first, second) => {
        expect first != second and chains.has(crossed(first)) and chains.has(crossed(second))
      }
    }
  }
}
