// Turns what someone typed into limits, or says what's wrong with it.
import ./length { Length }
import ./links { Limits }

pub table Field | label: Str {
  size          | "Size"
  over          | "May be over by"
  under         | "May be under by"
}

pub data Entry { size: Text, over: Text, under: Text }
pub data Mistake { field: Field, message: Text }

pub fn Entry.of(limits: Limits) -> Entry {
  Entry {
    size: length.show(limits.size),
    over: length.show(limits.over),
    under: length.show(limits.under),
  }
}

pub fn Entry.text(self, field: Field) -> edit Text {
  match field {
    :size => @size
    :over => @over
    :under => @under
  }
}

pub fn Entry.read(self) -> Limits {
  size = read_field(:size, @size)
  over = read_field(:over, unsigned(@over, ["+", "±"]))
  under = read_field(:under, unsigned(@under, ["-", "−", "±"]))
  if size == 0 {
    fail Mistake { field: :size, message: "A size has to be more than 0." }
  }

  if under >= size {
    fail Mistake { field: :under, message: "A part can't be under by its whole size or more." }
  }

  Limits { size, over, under }
}

// Drawings write an error with its sign. Only the sign that the field already implies is dropped.
fn unsigned(typed: Str, signs: [Str]) -> Text {
  for sign in signs {
    if typed.trim().strip_prefix(sign) is some(rest) { return rest }
  }

  typed
}

pub const how_to_write =
  "Give millimetres from 0 to 10000, such as 0.25, with up to three decimals."

fn read_field(field: Field, typed: Str) -> Length {
  length.read(typed) else fail Mistake { field, message: how_to_write }
}
