// All that someone has marked on one section. This is what's saved, undone and shared.
import json { Json }
import ./fit { Wanted }
import ./links { Dimension, Limits, Link, Span }
import ./row { Row }
import ./section { Section }
import ./stack { Outcome }

pub data Gap is Json { span: Span, wanted: Wanted = Wanted {} }

// There's no `row` while the parts are the sample's own.
pub data Study is Json {
  links: List<Link> = [],
  gap: Gap? = none,
  notes: Text = "",
  row: Row? = none,
}

// It's none until a gap has been picked.
pub fn Study.outcome(self) -> Outcome? {
  claim (result is none) == (@gap is none)

  // The search gets every mark and the gap that was picked, and its finding is passed on as it is.
  claim if @gap is some(gap) { result == stack.solve(@links, gap.span) }

  stack.solve(@links, (try @gap).span)
}

pub fn Study.has_touch(self, span: Span) -> Bool {
  claim result == any link in @links { link.span == span and link.tie == :touch }

  @links.has(Link { span, tie: :touch })
}

pub fn Study.toggle_touch(edit self, span: Span) {
  spec toggled = Link { span, tie: :touch }
  claim @has_touch(span) != (old self).has_touch(span)
  claim @links.count_of(toggled) <= 1

  // Every other mark stays as it was, and so do the gap and the notes.
  claim @links.filter(link => link != toggled) == (old @links).filter(link => link != toggled)
  claim identical(self, Study { ..old self, links: @links })

  touch = Link { span, tie: :touch }
  if @links.has(touch) { @remove(touch) } else { @links.push(touch) }
}

pub fn Study.remove(edit self, link: Link) {
  claim every other: Link {
    @links.has(other) == (other != link and (old @links).has(other))
  }

  claim @links == (old @links).filter(other => other != link)
  claim identical(self, Study { ..old self, links: @links })

  @links.retain(other => other != link)
}

spec fn has_number(link: Link, number: Int) -> Bool {
  link.tie is :dimension(dimension) and dimension.number == number
}

spec fn is_taken(number: Int, marked: [Link]) -> Bool {
  any link in marked { has_number(link, number) }
}

pub fn Study.find_dimension(self, number: Size) -> Link? {
  claim (result is not none) == is_taken(number, @links)
  claim if result is some(link) { @links.has(link) and has_number(link, number) }

  @links.first_where(link => link.dimension()?.number == number)
}

// The new dimension gets the first letter that's free.
pub fn Study.add_dimension(edit self, span: Span, name: Str, limits: Limits) {
  // There's one more mark, which has just what was entered, and nothing else changes.
  claim @links.last() is some(link)
    and link.tie is :dimension(added)
    and @links == old @links + [link]
    and link.span == span
    and added.name == name
    and added.limits == limits
    and not is_taken(added.number, old @links)
    and every earlier in 0..added.number { is_taken(earlier, old @links) }
  claim identical(self, Study { ..old self, links: @links })

  number = @first_free_number()
  @links.push(Link { span, tie: :dimension(Dimension { number, name, limits }) })
}

pub fn Study.first_free_number(self) -> Size {
  claim not is_taken(result, @links) and every earlier in 0..result { is_taken(earlier, @links) }

  var number: Size = 0
  while @find_dimension(number) is not none { number += 1 }
  number
}

pub fn Study.change_dimension(edit self, changed: Dimension) {
  // The dimension with that letter stays between the same faces, and nothing else changes.
  claim @links.size == old @links.size
  claim every at, was in old @links {
    if has_number(was, changed.number) {
      @links[at] == Link { span: was.span, tie: :dimension(changed) }
    } else {
      @links[at] == was
    }
  }

  claim identical(self, Study { ..old self, links: @links })

  for edit link in @links {
    if link.dimension()?.number == changed.number { link.tie = :dimension(changed) }
  }
}

// What was wanted of one gap says nothing about another.
pub fn Study.pick_gap(edit self, span: Span) {
  claim @gap is some(gap)
    and gap.span == span
    and if old @gap is some(was) and was.span == span {
      gap.wanted == was.wanted
    } else {
      gap.wanted == Wanted { least: 0, most: none }
    }

  claim identical(self, Study { ..old self, gap: @gap })

  if @gap?.span != span { @gap = Gap { span } }
}

pub fn Study.want(edit self, wanted: Wanted) {
  claim if old @gap is some(was) { @gap == Gap { span: was.span, wanted } } else { @gap is none }
  claim identical(self, Study { ..old self, gap: @gap })

  if edit @gap is some(gap) { gap.wanted = wanted }
}

// Whether someone could have made these marks on this section.
pub fn Study.suits(self, section: Section) -> Bool {
  claim result == could_be_marked(self, section)

  faces = section.faces.size
  if @gap is some(gap) and not (gap.span.right < faces and section.can_be_gap(gap.span)) {
    return false
  }

  var touches = Set<Span>(), numbers = Set<Size>()
  for at, link in @links {
    invariant every done in @links[..at] { has_place(done, section) }
    invariant has_no_repeat(@links[..at])
    invariant every span: Span {
      touches.has(span) == any done in @links[..at] { done.span == span and done.tie == :touch }
    }

    invariant every number: Size { numbers.has(number) == is_taken(number, @links[..at]) }

    if link.span.right >= faces { return false }
    is_allowed = match link.tie {
      :touch => section.can_touch(link.span) and touches.add(link.span)
      :dimension(it) => section.can_dimension(link.span) and numbers.add(it.number)
    }

    if not is_allowed { return false }
  }

  true
}

spec fn could_be_marked(study: Study, section: Section) -> Bool {
  (every link in study.links { has_place(link, section) })
    and has_no_repeat(study.links)
    and if study.gap is some(gap) { has_gap_place(gap.span, section) }
}

spec fn has_place(link: Link, section: Section) -> Bool {
  link.span.right < section.faces.size and match link.tie {
    :touch => section.can_touch(link.span)
    :dimension(_) => section.can_dimension(link.span)
  }
}

spec fn has_gap_place(span: Span, section: Section) -> Bool {
  span.right < section.faces.size and section.can_be_gap(span)
}

// No two dimensions share a letter, and no touch is marked twice.
spec fn has_no_repeat(marked: [Link]) -> Bool {
  every later in 0..marked.size {
    every earlier in 0..later {
      match marked[later].tie {
        :touch => marked[earlier] != marked[later]
        :dimension(it) => not has_number(marked[earlier], it.number)
      }
    }
  }
}

// A change that the page lets someone make.
pub type Change =
  | toggle_touch(Span)
  | add_dimension(Span, Text, Limits)
  | change_dimension(Dimension)
  | remove(Link)
  | pick_gap(Span)
  | want(Wanted)

// Marks that don't suit their section are set aside at the next visit, so no change may leave them
// like that. Nothing calls this, which is here to be proved.
pub fn still_suits_after(change: Change, take study: Study, section: Section) -> Bool {
  require study.suits(section)
  claim result

  faces = section.faces.size
  match change {
    :toggle_touch(span) => if span.right < faces and section.can_touch(span) {
      study.toggle_touch(span)
    }
    :add_dimension(span, name, limits) => if span.right < faces and section.can_dimension(span) {
      study.add_dimension(span, name, limits)
    }
    :change_dimension(dimension) => study.change_dimension(dimension)
    :remove(link) => study.remove(link)
    :pick_gap(span) => if span.right < faces and section.can_be_gap(span) { study.pick_gap(span) }
    :want(wanted) => study.want(wanted)
  }

  study.suits(section)
}
