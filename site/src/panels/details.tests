import test_tabs { BrowserTab, css, open_tab }
import ../steps { elbow_figures, press }

with test_tabs

fn column(tab: BrowserTab, table: Str, number: Int) -> Text {
  tab.texts(css(".details .{table} tbody tr > :nth-child({number})")).join(" ")
}

test "the sum goes round the chain in order, with each limit and its sign" {
  tab = open_tab("/")
  expect tab.texts(css(".details .sum .letter")) == ["F", "B", "E", "C", "A", "D"]
  expect column(tab, "sum", 2) == "−1.62 −28.65 −1.62 −4.05 +39.80 −4.05 −0.19"
  expect column(tab, "sum", 3) == "−1.60 −28.50 −1.60 −4.00 +40.00 −4.00 0.30"
  expect column(tab, "sum", 4) == "−1.58 −28.45 −1.58 −3.95 +40.10 −3.95 0.59"
}

test "every dimension is listed with its limits, and can be changed from the list" {
  tab = open_tab("/")
  expect column(tab, "dimensions", 2) == "40.00 28.50 4.00 4.00 1.60 1.60 8.00"
  expect column(tab, "dimensions", 3) == "39.80 28.45 3.95 3.95 1.58 1.58 7.70"
  expect column(tab, "dimensions", 4) == "40.10 28.65 4.05 4.05 1.62 1.62 8.30"
  expect column(tab, "dimensions", 5)
    == "Opens the gap {"Closes the gap ".repeat(5)}Not in the chain"
  expect tab.texts(css(".details .major")) == ["Upper arm width", "Forearm hub"]

  // G isn't in the chain, so making it much worse moves nothing.
  press(tab, "Change G")
  steps.fill_limits(tab, "9", "3", "3")
  tab.click("Save")
  expect column(tab, "dimensions", 4).ends_with("12.00")
  expect steps.extremes(tab) == elbow_figures
}

test "there's no sum without one chain, and a bare drawing says so" {
  tab = open_tab("/")
  expect tab.count(css(".details .sum")) == 1
  tab.click(each("Shoulder", "Gripper"))
  expect tab.count(css(".details .sum")) == 0
  tab.click("Start over")
  tab.click("Clear all marks")
  expect tab.is_visible("There are no dimensions yet.")
}
