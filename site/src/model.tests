// A slow, plain model of a marked joint, for the page tests to compare with. It's written from the
// rules in README.md. It takes the samples' faces and marks as data, and calls none of the page's
// code to search, add up, rank or write a figure.
import ./rules/drafting
import ./rules/section { Face }
import ./rules/study { Study }
import ./samples/samples { Sample }

// In microns.
pub data Sizes { size: Int, over: Int, under: Int }

// A touch has no letter and no sizes.
pub data Mark { left: Int, right: Int, letter: Text = "", sizes: Sizes? = none }

pub data Model {
  faces: List<Face>,
  is_printed: List<Bool>,
  marks: List<Mark>,
  gap: (Int, Int),
  least: Int,
  most: Int?,
}

pub fn letter(number: Int) -> Text { "ABCDEFGHIJKLMNOPQRSTUVWXYZ"[number..number + 1] }

pub fn example(sample: Sample) -> Model { of(sample, samples.example(sample)) }

pub fn of(sample: Sample, study: Study) -> Model {
  gap = study.gap else panic("a model needs a gap")
  marks = study.links.map(link => match link.tie {
    :touch => Mark { left: link.span.left, right: link.span.right }
    :dimension(it) => Mark {
      left: link.span.left,
      right: link.span.right,
      letter: letter(it.number),
      sizes: Sizes { size: it.limits.size, over: it.limits.over, under: it.limits.under },
    }
  })

  section = drafting.draw(samples.joint(sample), study.row)
  Model {
    faces: section.faces,
    is_printed: section.parts.map(part => part.material == :printed),
    marks,
    gap: (gap.span.left, gap.span.right),
    least: gap.wanted.least,
    most: gap.wanted.most,
  }
}

pub fn Model.are_facing(self, left: Int, right: Int) -> Bool {
  (a, b) = (@faces[left], @faces[right])
  a.part != b.part
    and a.facing == :right
    and b.facing == :left
    and a.bands.any(one => b.bands.any(other => one.top < other.bottom and other.top < one.bottom))
}

// As the gap closes, any other face on the way would be reached first. The joint would bind there,
// and this gap's sum says nothing about that.
pub fn Model.can_collide(self, left: Int, right: Int) -> Bool {
  @are_facing(left, right)
    and @faces.count(face => @faces[left].x <= face.x <= @faces[right].x) == 2
}

pub fn Model.are_level(self, one: Int, other: Int) -> Bool { @faces[one].x == @faces[other].x }

// A chain crosses the mark that's at this position.
pub data Crossing { at: Int, goes_right: Bool }

// Every way from one face to another that doesn't come back to a face.
pub fn Model.ways(self, visited: [Int], end: Int) -> List<List<Crossing>> {
  here = visited[visited.size - 1]
  if here == end { return [[]] }

  var found = List<List<Crossing>>()
  for at, mark in @marks {
    there = if here == mark.left {
      mark.right
    } else if here == mark.right {
      mark.left
    } else {
      continue
    }

    if visited.has(there) { continue }

    crossing = Crossing { at, goes_right: @faces[there].x > @faces[here].x }
    for rest in @ways(visited + [there], end) { found.push([crossing] + rest) }
  }

  found
}

pub fn Model.chains(self) -> List<List<Crossing>> { @ways([@gap.0], @gap.1) }
pub fn Model.are_tied(self, one: Int, other: Int) -> Bool { not @ways([one], other).is_empty() }

// A dimension of the chain, and what it adds at the tightest, as designed and at the loosest.
pub data Term { letter: Text, opens: Bool, adds: List<Int> }

pub fn Term.spread(self) -> Int { @adds[2] - @adds[0] }

// These are in the chain's order. There are none if the gap has no answer.
pub fn Model.terms(self) -> List<Term> {
  [chain] = @chains() else return []
  chain.filter_map(crossing => {
    mark = @marks[crossing.at]
    Sizes { size, over, under } = try mark.sizes
    sign = if crossing.goes_right { 1 } else { -1 }
    adds = [size - under, size, size + over].map(it => sign * it).sorted()
    Term { letter: mark.letter, opens: crossing.goes_right, adds }
  })
}

pub fn totals(terms: [Term]) -> List<Int> {
  [0, 1, 2].map(case => terms.sum(term => term.adds[case]))
}

pub fn widest_first(terms: [Term]) -> List<Term> {
  terms.sorted_by(term => (-term.spread(), term.letter[..]))
}

// The letters of the fewest that make up half of the spread, and of any that tie with them.
pub fn biggest(terms: [Term]) -> List<Text> {
  var taken = List<Term>()
  for term in widest_first(terms) {
    is_short_of_half = 2 * taken.sum(it => it.spread()) < terms.sum(it => it.spread())
    if is_short_of_half or taken.last()?.spread() == term.spread() { taken.push(term) }
  }

  taken.map(term => term.letter)
}

pub fn share(term: Term, terms: [Term]) -> Text {
  "{(F64(100 * term.spread()) / F64(terms.sum(it => it.spread()))).round().to_fixed(0)}%"
}

// How far the gap has to move to come into range. It's none if no move is needed, or none would do.
pub fn Model.move(self) -> Int? {
  if @terms().is_empty() { return none }

  sums = totals(@terms())
  (too_tight_by, too_loose_by) = (@least - sums[0], @most.map(most => sums[2] - most))
  if too_loose_by is some(excess) {
    if too_tight_by + excess > 0 { return none }
    if excess > 0 { return -excess }
  }

  if too_tight_by > 0 { too_tight_by } else { none }
}

// A new size for one dimension, and the harm that it would do. It misses if no whole number of
// layers would put the gap right.
pub data Reprint {
  letter: Text,
  size: Int,
  misses: Bool = false,
  binds: Bool = false,
  spoils: Bool = false,
}

pub fn Reprint.is_offered(self) -> Bool { not @misses and not @binds and not @spoils }

fn Model.resized(self, at: Int, sizes: Sizes) -> Model {
  var after = copy self
  after.marks[at].sizes = sizes
  after
}

fn Model.is_in_range(self) -> Bool {
  sums = totals(@terms())
  sums[0] >= @least and sums[2] <= (@most else sums[2])
}

// Tries the whole numbers of layers on both sides of the exact size, closest first. Of two that are
// equally close, the one that's further from the present size comes first.
fn Model.size_in_layers(self, at: Int, sizes: Sizes, exact: Int, layer: Int) -> Int? {
  [-2, -1, 0, 1, 2, 3]
    .map(more => (exact / layer + more) * layer)
    .sorted_by(size => ((size - exact).abs(), -(size - sizes.size).abs()))
    .first_where(
      size => sizes.under < size <= 10_000_000
        and @resized(at, Sizes { ..sizes, size }).is_in_range()
    )
}

// Each one is tried out, by working the whole joint out again with its new size. `layer` is the
// layer height in microns, if one is chosen.
pub fn Model.reprints(self, layer: Int? = none) -> List<Reprint> {
  by = @move() else return []
  widest_first(@terms()).filter_map(term => {
    at = @marks.find_where(mark => mark.letter == term.letter) else panic("a term is a mark")
    sizes = @marks[at].sizes else panic("a term has sizes")
    exact = sizes.size + if term.opens { by } else { -by }
    part = @faces[@marks[at].left].part
    if part != @faces[@marks[at].right].part or not @is_printed[part] { return none }
    if exact <= sizes.under or exact > 10_000_000 { return none }

    found = if layer is some(height) { @size_in_layers(at, sizes, exact, height) } else { exact }
    size = found else return Reprint { letter: term.letter, size: exact, misses: true }
    drops = drops_between(self, @resized(at, Sizes { ..sizes, size }))
    Reprint {
      letter: term.letter,
      size,
      binds: drops.any(it => @can_collide(it.left, it.right) and it.tightest < 0),
      spoils: drops.any(it => @faces[it.left].part == @faces[it.right].part and it.tightest <= 0),
    }
  })
}

// Two faces that have an answer, whose tightest has gone down to this.
data Drop { left: Int, right: Int, tightest: Int }

// It's 0 for faces that have no answer, so those never drop.
pub fn Model.tightest(self, left: Int, right: Int) -> Int {
  totals(Model { ..self, gap: (left, right) }.terms())[0]
}

fn drops_between(before: Model, after: Model) -> List<Drop> {
  var drops = List<Drop>()
  for right in 0..before.faces.size {
    for left in 0..right {
      (was, now) = (before.tightest(left, right), after.tightest(left, right))
      if now < was { drops.push(Drop { left, right, tightest: now }) }
    }
  }

  drops
}

pub fn mm(microns: Int) -> Text {
  (whole, rest) = (microns.abs() / 1_000, microns.abs() % 1_000)
  decimals = if rest % 10 == 0 { (rest / 10).zero_pad(2) } else { rest.zero_pad(3) }
  "{if microns < 0 { "−" } else { "" }}{whole}.{decimals}"
}

test "the model gives the elbow's sum as it was done by hand" {
  terms = example(:elbow).terms()
  expect totals(terms).map(mm) == ["−0.19", "0.30", "0.59"]
  expect terms.filter(term => term.opens).map(term => term.letter) == ["A"]
  expect biggest(terms) == ["A", "B"] and share(widest_first(terms)[0], terms) == "38%"
  expect example(:shoulder).chains().size == 0 and example(:gripper).chains().size == 2
}
