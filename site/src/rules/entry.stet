// Turns what someone typed into limits, or says what's wrong with it.
import ./fit { Wanted }
import ./length { Length, length_in }
import ./links { Limits }

pub table Field | label: Str {
  size          | "Size"
  over          | "May be over by"
  under         | "May be under by"
}

// The usual error, either way, of each way to make a part. These are only starting points, and the
// best figures come from measuring one's own parts.
pub table Process | label: Str    | error: Length {
  printed         | "3D print"    | 200
  tuned           | "Tuned print" | 100
  bought          | "Bought part" | 50
}

pub data Entry { size: Text, over: Text, under: Text }
pub data Mistake { field: Field, message: Text }

pub fn Entry.of(limits: Limits) -> Entry {
  Entry {
    size: length.show(limits.size),
    over: length.show(limits.over),
    under: length.show(limits.under),
  }
}

pub fn Entry.read(self) -> Limits {
  // Each limit is just what was typed in its own field.
  claim if succeeds {
    length_in(@size) == result.size
      and over_in(@over) == result.over
      and under_in(@under) == result.under
  }

  claim succeeds
    == (length_in(@size) is some(size)
      and over_in(@over) is not none
      and under_in(@under) is some(under)
      and under < size)

  size = read_field(:size, @size)
  over = read_field(:over, unsigned(@over, ["+", "±"]))
  under = read_field(:under, unsigned(@under, ["-", "−", "±"]))
  if size == 0 {
    fail Mistake { field: :size, message: "A size has to be more than 0." }
  }

  if under >= size {
    fail Mistake { field: :under, message: "A part can't be under by its whole size or more." }
  }

  Limits { size, over, under }
}

spec fn over_in(typed: [u8]) -> Int? { error_in(typed, ["+", "±"]) }
spec fn under_in(typed: [u8]) -> Int? { error_in(typed, ["-", "−", "±"]) }

spec fn error_in(typed: [u8], signs: [Str]) -> Int? {
  sign = signs.first_where(sign => typed.trim().starts_with(sign)) else return length_in(typed)
  length_in(typed.trim()[sign.size..])
}

// Opening a dimension's form and saving it again changes nothing.
pub proof fn the_form_keeps_its_limits(limits: Limits) {
  claim Entry.of(limits).read() == limits

  length.what_is_shown_reads_back(limits.size)
  length.what_is_shown_reads_back(limits.over)
  length.what_is_shown_reads_back(limits.under)
}

// Drawings write an error with its sign. Only the sign that the field already implies is dropped.
fn unsigned(typed: Str, signs: [Str]) -> Text {
  claim length_in(result) == error_in(typed, signs)

  for sign in signs {
    if typed.trim().strip_prefix(sign) is some(rest) { return rest }
  }

  typed
}

fn why_refused(typed: Str) -> Text {
  if length.has_only_doubtful_comma(typed) {
    "That comma could mark thousands. For decimals, use a point or add a 0 at the end."
  } else {
    "Give millimetres from 0 to 10000, such as 0.25, with up to three decimals."
  }
}

fn read_field(field: Field, typed: Str) -> Length {
  length.read(typed) else fail Mistake { field, message: why_refused(typed) }
}

pub data BadRange { message: Text }

// A blank sets no limit, though a gap is never wanted below 0.
pub fn read_wanted(typed_least: Str, typed_most: Str) -> Wanted {
  spec low = if typed_least.is_blank() { some(0) } else { length_in(typed_least) }
  claim if succeeds {
    low == result.least
      and if typed_most.is_blank() {
        result.most is none
      } else {
        result.most is some(most) and length_in(typed_most) == most
      }
  }

  claim succeeds
    == (low is some(least)
      and (typed_most.is_blank() or length_in(typed_most) is some(most) and least <= most))

  least = read_bound(typed_least) else 0
  most = read_bound(typed_most)
  if least > (most else least) {
    fail BadRange { message: "The smaller gap has to come first." }
  }

  Wanted { least, most }
}

fn read_bound(typed: Str) -> Length? {
  if typed.is_blank() { return none }
  some(length.read(typed) else fail BadRange { message: why_refused(typed) })
}
