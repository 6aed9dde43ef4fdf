import test_tabs { css, open_tab }

with test_tabs

test "the elbow's answer matches a sum done by hand" {
  tab = open_tab("/")

  // The tightest is 39.80 − 28.65 − 2 × 4.05 − 2 × 1.62, and the loosest is
  // 40.10 − 28.45 − 2 × 3.95 − 2 × 1.58.
  expect tab.texts(css(".answer dd")) == ["−0.19 mm", "0.30 mm", "0.59 mm"]
  expect tab.texts(css(".answer .verdict > *"))
    == ["It can bind", "At the tightest, the faces overlap by 0.19 mm."]
}

test "the chart ranks the chain's dimensions, and adds their errors one at a time" {
  tab = open_tab("/")
  expect tab.texts(css(".answer .chart .letter")) == ["A", "B", "C", "D", "E", "F"]
  expect tab.texts(css(".answer .chart .share")) == ["38%", "26%", "13%", "13%", "5%", "5%"]
  expect tab.texts(css(".answer .chart .major .name")) == ["Upper arm width", "Forearm hub"]
  expect tab.texts(css(".answer .ticks b")) == ["−0.19", "0.59"]

  ranges = [
    "0.10 to 0.40", "−0.05 to 0.45", "−0.10 to 0.50", "−0.15 to 0.55", "−0.17 to 0.57",
    "−0.19 to 0.59",
  ]
  for i, range in ranges {
    expect tab.attribute(css(".answer li:nth-child({i + 1}) .track"), "aria-label")
      == "So far, {range}"
  }
}

test "the last bar runs from inside the overlap to inside what's wanted" {
  tab = open_tab("/")
  bar = tab.bounding_box(css(".answer li:last-child .added"))
  wanted = tab.bounding_box(css(".answer .zones .wanted"))
  overlap = tab.bounding_box(css(".answer .zones .overlap"))

  // What's wanted runs from 0.10 to 1.00, which gives the scale.
  millimetres = (bar.x - overlap.x - overlap.width) / wanted.width * 0.9
  expect (millimetres + 0.19).abs() < 0.005
  expect (bar.width / wanted.width * 0.9 - 0.78).abs() < 0.005
}
