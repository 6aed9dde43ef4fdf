test "the usual ways to write millimetres are read exactly" {
  expect read("12") == 12_000 and read("0.25") == 250 and read("0.005") == 5
  expect read(".2") == 200 and read("2.") == 2_000 and read(" 3 mm ") == 3_000
  expect read("0,2") == 200 and read("0,125") == 125 and read("28,5") == 28_500
  expect read("0") == 0 and read("10000") == longest
}

test "anything doubtful is refused" {
  for typed in ["", ".", "mm", "-1", "+1", "1e3", "1.2.3", "1 2", "0.0005", "1,200", "10000.001"] {
    expect read(typed) is none
  }

  expect read("9".repeat(40)) is none
}

test "a second point or comma is refused, even at the end" {
  // The first of these was once read as 1.2 mm.
  expect read(each("1,200.", "1,000,", "1.5.", "1.2,", "1,000.5", "1..", "..1")) is none
}

test "zeros that change nothing are allowed, however many there are" {
  expect read("1.2000") == 1_200 and read("1,2{"0".repeat(40)}") == 1_200
  expect read("{"0".repeat(40)}7") == 7_000
}

test "a third decimal shows only when it matters" {
  expect show(0) == "0.00" and show(40_000) == "40.00" and show(125) == "0.125"
  expect show(-190) == "−0.19" and show(-1) == "−0.001"
  expect show_signed(50) == "+0.05" and show_signed(-50) == "−0.05" and show_signed(0) == "0.00"
}

test "what's shown reads back as the same length" (microns: Length) {
  expect read(show(microns)) == microns
}

test "a comma is blamed only when nothing else is wrong" {
  for typed in ["28,125", " 1,200 mm ", ",125", "00,125", "10000,000"] {
    expect has_only_doubtful_comma(typed)
  }

  for typed in ["28,12x", "x8,125", "10000,001", "1,200,000", "1,200.5", "1,2345", "-1,200", ","] {
    expect read(typed) is none and not has_only_doubtful_comma(typed)
  }

  expect not has_only_doubtful_comma(each("0,125", "28,12", "28,1250", "28.125"))
}

test "a point, or a 0 at the end, mends a doubtful comma" (microns: Length) {
  (whole, fraction) = (microns / 1_000, (microns % 1_000).zero_pad(3))
  expect has_only_doubtful_comma("{whole},{fraction}") == (whole > 0)
  expect read("{whole}.{fraction}") == microns and read("{whole},{fraction}0") == microns
}
