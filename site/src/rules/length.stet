// Lengths are whole numbers of microns, so adding them up never rounds. People read and write them
// in millimetres.

type Millimetres = Decimal(3)

// Ten metres is more than any workshop needs, and keeps every sum far from overflowing.
pub const longest = 10_000_000

pub type Length = Int where 0 <= it <= longest

// Reads millimetres, as in "12", "0.25", ".2", "0,2" or "3 mm". It refuses what it would have to
// round, and "1,200", which means different things in different countries.
pub fn read(typed: Str) -> Length? {
  trimmed = typed.trim()
  number = (trimmed.strip_suffix("mm") else trimmed).trim()
  if not number.bytes.any(c => c.is_digit()) { return none }
  if not number.bytes.all(c => c.is_digit() or c == '.' or c == ',') { return none }

  (whole, fraction) = number.cut(',')
  if fraction?.size == 3 and whole != "0" { return none }

  plain = number.replace(",", ".")
  Length.of((try Millimetres.read("0{plain.strip_suffix(".") else plain}")).units)
}

// Writes millimetres with two decimals, or with three if it takes three to be exact.
pub fn show(microns: Int) -> Text {
  digits = "{Millimetres.units(microns.abs())}"
  sign = if microns < 0 { "−" } else { "" }
  "{sign}{digits.strip_suffix("0") else digits}"
}

pub fn show_signed(microns: Int) -> Text {
  if microns > 0 { "+{show(microns)}" } else { show(microns) }
}
