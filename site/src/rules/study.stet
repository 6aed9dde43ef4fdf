// All that someone has marked on one section. This is what's saved, undone and shared.
import json { Json }
import ./fit { Wanted }
import ./links { Dimension, Limits, Link, Span }
import ./section { Section }
import ./stack { Outcome }

pub data Gap is Json { span: Span, wanted: Wanted = Wanted {} }
pub data Study is Json { links: List<Link> = [], gap: Gap? = none, notes: Text = "" }

// It's none until a gap has been picked.
pub fn Study.outcome(self) -> Outcome? { stack.solve(@links, (try @gap).span) }

pub fn Study.has_touch(self, span: Span) -> Bool { @links.has(Link { span, tie: :touch }) }

pub fn Study.toggle_touch(edit self, span: Span) {
  claim @has_touch(span) != (old self).has_touch(span)

  touch = Link { span, tie: :touch }
  if @links.has(touch) { @remove(touch) } else { @links.push(touch) }
}

pub fn Study.remove(edit self, link: Link) {
  claim every other: Link {
    @links.has(other) == (other != link and (old @links).has(other))
  }

  @links.retain(other => other != link)
}

pub fn Study.find_dimension(self, number: Size) -> Link? {
  @links.first_where(link => link.dimension()?.number == number)
}

// The new dimension gets the first letter that's free.
pub fn Study.add_dimension(edit self, span: Span, name: Str, limits: Limits) {
  var number: Size = 0
  while @find_dimension(number) is not none { number += 1 }
  @links.push(Link { span, tie: :dimension(Dimension { number, name, limits }) })
}

pub fn Study.change_dimension(edit self, changed: Dimension) {
  for edit link in @links {
    if link.dimension()?.number == changed.number { link.tie = :dimension(changed) }
  }
}

// What was wanted of one gap says nothing about another.
pub fn Study.pick_gap(edit self, span: Span) {
  if @gap?.span != span { @gap = Gap { span } }
}

pub fn Study.want(edit self, wanted: Wanted) {
  if edit @gap is some(gap) { gap.wanted = wanted }
}

// Whether someone could have made these marks on this section. A study that comes from storage or
// from a link has to pass before it's drawn.
pub fn Study.suits(self, section: Section) -> Bool {
  faces = section.faces.size
  if @gap is some(gap) and not (gap.span.right < faces and section.can_be_gap(gap.span)) {
    return false
  }

  var touches = Set<Span>(), numbers = Set<Size>()
  for link in @links {
    if link.span.right >= faces { return false }
    is_allowed = match link.tie {
      :touch => section.can_touch(link.span) and touches.add(link.span)
      :dimension(it) => section.can_dimension(link.span) and numbers.add(it.number)
    }

    if not is_allowed { return false }
  }

  true
}
