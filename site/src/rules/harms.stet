// What a new size can do to the rest of a joint, away from the gap that was picked.
import ./links { Link, Span }
import ./section { Section }
import ./stack { solve }

// Some two faces that can touch have an answer, and at the tightest they overlap by more than they
// did.
pub spec fn binds_more(before: [Link], after: [Link], section: Section) -> Bool {
  any span: Span {
    span.right < section.faces.size
      and section.can_touch(span)
      and solve(before, span) is :solved(was)
      and solve(after, span) is :solved(now)
      and now.tightest < 0
      and now.tightest < was.tightest
  }
}
