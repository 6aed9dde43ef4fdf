// Lengths are whole numbers of microns, so adding them up never rounds. People read and write them
// in millimetres.

type Millimetres = Decimal(3)

// Ten metres is more than any workshop needs, and keeps every sum far from overflowing.
pub const longest = 10_000_000

pub type Length = Int where 0 <= it <= longest

// Reads millimetres, as in "12", "0.25", ".2", "0,2" or "3 mm". It refuses what it would have to
// round, and "1,200", which means different things in different countries.
pub fn read(typed: Str) -> Length? {
  claim result == length_in(typed)

  read_number(number_in(typed))
}

// Whether it's refused only because its comma could mark thousands.
pub fn has_only_doubtful_comma(typed: Str) -> Bool {
  claim result
    == (length_in(typed) is none
      and without_unit(typed).cut(',') is (whole, some(fraction))
      and exact_microns(whole, fraction) is some(microns)
      and microns <= 10_000_000)

  (whole, some(fraction)) = number_in(typed).cut(',') else return false
  read(typed) is none
    and whole.all(c => c.is_digit())
    and fraction.all(c => c.is_digit())
    and from_digits(whole, fraction) is not none
}

fn number_in(typed: Str) -> [u8] {
  trimmed = typed.trim()
  (trimmed.strip_suffix("mm") else trimmed).trim()
}

fn read_number(number: [u8]) -> Length? {
  claim if result is some(microns) { microns_in(number) == microns }
  claim if microns_in(number) is some(microns) and microns <= 10_000_000 { result is not none }

  mark = number.find_where(c => not c.is_digit()) else return from_digits(number, [])
  (whole, fraction) = (number[..mark], number[mark + 1..])
  is_point = number[mark] == '.'
  is_plain_comma = number[mark] == ',' and (fraction.size != 3 or whole == "0")
  if (is_point or is_plain_comma) and fraction.all(c => c.is_digit()) {
    from_digits(whole, fraction)
  } else {
    none
  }
}

fn from_digits(whole: [u8], fraction: [u8]) -> Length? {
  proved require are_digits(whole) and are_digits(fraction)
  claim if result is some(microns) { exact_microns(whole, fraction) == microns }
  claim if exact_microns(whole, fraction) is some(microns) and microns <= 10_000_000 {
    result is not none
  }

  if whole.is_empty() and fraction.is_empty() { return none }
  if fraction.size > 3 and fraction[3..].any(c => c != '0') { return none }

  millimetres = if whole.is_empty() { 0 } else { try whole.parse_digits(10) }
  if millimetres > longest / 1_000 { return none }

  var microns = millimetres
  for place in 0..3 {
    microns = 10 * microns + Int((fraction.get(place) else '0') - '0')
  }

  Length.of(microns)
}

// Writes millimetres with two decimals, or with three if it takes three to be exact.
pub fn show(microns: Int) -> Text {
  claim result == (if microns < 0 { "−" } else { "" }) + written(max(microns, -microns))

  digits = "{Millimetres.units(microns.abs())}"
  sign = if microns < 0 { "−" } else { "" }
  "{sign}{digits.strip_suffix("0") else digits}"
}

pub fn show_signed(microns: Int) -> Text {
  claim result
    == (if microns < 0 { "−" } else if microns > 0 { "+" } else { "" })
      + written(max(microns, -microns))

  if microns > 0 { "+{show(microns)}" } else { show(microns) }
}

// The length that someone typed, if it's a number of millimetres that's no more than ten metres.
pub spec fn length_in(typed: [u8]) -> Int? {
  if microns_in(without_unit(typed)) is some(microns) and microns <= 10_000_000 {
    microns
  } else {
    none
  }
}

// What a number of millimetres means, digit by digit. It's none for what isn't one, for what's
// doubtful, and for what isn't a whole number of microns.
spec fn microns_in(number: [u8]) -> Int? {
  if number.cut('.') is (whole, some(fraction)) { return exact_microns(whole, fraction) }
  if number.cut(',') is (whole, some(fraction)) {
    could_be_thousands = fraction.size == 3 and whole != "0"
    return if could_be_thousands { none } else { exact_microns(whole, fraction) }
  }

  exact_microns(number, [])
}

spec fn exact_microns(whole: [u8], fraction: [u8]) -> Int? {
  if not (are_digits(whole) and are_digits(fraction)) or whole.size + fraction.size == 0 {
    return none
  }

  if any place in 3..fraction.size { fraction[place] != '0' } { return none }
  1_000 * value_of_digits(whole, 10)
    + 100 * digit_at(fraction, 0)
    + 10 * digit_at(fraction, 1)
    + digit_at(fraction, 2)
}

spec fn are_digits(text: [u8]) -> Bool {
  every c in text { '0' <= c <= '9' }
}

spec fn digit_at(digits: [u8], place: Size) -> Int {
  if place < digits.size { digit_of(digits[place]) } else { 0 }
}

spec fn without_unit(typed: [u8]) -> [u8] {
  trimmed = typed.trim()
  if trimmed.ends_with("mm") { trimmed[..trimmed.size - 2].trim() } else { trimmed }
}

pub spec fn written(microns: Int) -> [u8] {
  require microns >= 0

  decimal(microns / 1_000)
    + "."
    + [digit(microns / 100), digit(microns / 10)]
    + if microns % 10 == 0 { [] } else { [digit(microns)] }
}

spec fn digit(number: Int) -> u8 { u8(48 + number.floor_mod(10)) }

// After its sign, a figure means exactly the length that it was written for, however large.
pub proof fn what_is_written_is_exact(microns: Int) {
  require microns >= 0
  claim microns_in(written(microns)) == microns
}

pub proof fn what_is_shown_reads_back(microns: Length) {
  claim read(show(microns)) == microns

  what_is_written_is_exact(microns)
}
