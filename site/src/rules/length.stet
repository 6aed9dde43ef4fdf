// Lengths are whole numbers of microns, so adding them up never rounds. People read and write them
// in millimetres.

type Millimetres = Decimal(3)

// Ten metres is more than any workshop needs, and keeps every sum far from overflowing.
pub const longest = 10_000_000

pub type Length = Int where 0 <= it <= longest

// Reads millimetres, as in "12", "0.25", ".2", "0,2" or "3 mm". It refuses what it would have to
// round, and "1,200", which means different things in different countries.
pub fn read(typed: Str) -> Length? {
  trimmed = typed.trim()
  read_number((trimmed.strip_suffix("mm") else trimmed).trim())
}

fn read_number(number: [u8]) -> Length? {
  mark = number.find_where(c => not c.is_digit()) else return from_digits(number, [])
  (whole, fraction) = (number[..mark], number[mark + 1..])
  is_point = number[mark] == '.'
  is_plain_comma = number[mark] == ',' and (fraction.size != 3 or whole == "0")
  if (is_point or is_plain_comma) and fraction.all(c => c.is_digit()) {
    from_digits(whole, fraction)
  } else {
    none
  }
}

fn from_digits(whole: [u8], fraction: [u8]) -> Length? {
  if whole.is_empty() and fraction.is_empty() { return none }
  if fraction.size > 3 and fraction[3..].any(c => c != '0') { return none }

  millimetres = if whole.is_empty() { 0 } else { try whole.parse_digits(10) }
  if millimetres > longest / 1_000 { return none }

  var microns = millimetres
  for place in 0..3 {
    microns = 10 * microns + Int((fraction.get(place) else '0') - '0')
  }

  Length.of(microns)
}

// Writes millimetres with two decimals, or with three if it takes three to be exact.
pub fn show(microns: Int) -> Text {
  digits = "{Millimetres.units(microns.abs())}"
  sign = if microns < 0 { "−" } else { "" }
  "{sign}{digits.strip_suffix("0") else digits}"
}

pub fn show_signed(microns: Int) -> Text {
  if microns > 0 { "+{show(microns)}" } else { show(microns) }
}
