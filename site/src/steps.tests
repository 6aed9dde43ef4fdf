// Steps that several page tests take.
import test_tabs { BrowserTab, css, role }

// A face's tooltip has the same words as its handle, so this asks for the button.
pub fn press(tab: BrowserTab, label: Str) { tab.click(role(:button, label)) }

pub fn extremes(tab: BrowserTab) -> List<Text> { tab.texts(css(".answer dd")) }
pub fn gap_label(tab: BrowserTab) -> Text { tab.texts(css(".board .label.of-gap")).join("") }

pub fn pick_gap(tab: BrowserTab, one: Str, other: Str) {
  tab.click("Pick the gap")
  press(tab, one)
  press(tab, other)
}

pub fn fill_limits(tab: BrowserTab, size: Str, over: Str, under: Str) {
  tab.type(css("#dimension-size"), size)
  tab.type(css("#dimension-over"), over)
  tab.type(css("#dimension-under"), under)
}

pub fn want(tab: BrowserTab, bound: Str, typed: Str) {
  tab.type("{bound} gap wanted", typed)
  tab.press("enter")
}

pub fn range(tab: BrowserTab) -> Text {
  "{tab.value("Smallest gap wanted")} to {tab.value("Largest gap wanted")}"
}

// Presses Copy link, and gives the address that another tab would open.
pub fn copy_address(tab: BrowserTab) -> Text {
  tab.click("Copy link")
  link = tab.copied() else panic("nothing was copied")
  "/#{link.cut('#').1 else panic("the link has no marks")}"
}

// Gives the elbow's hub a new size. As it comes, that's 28.50, for a gap of −0.19 to 0.59.
pub fn resize_hub(tab: BrowserTab, size: Str) {
  press(tab, "Change B, Forearm hub")
  tab.type(css("#dimension-size"), size)
  tab.click("Save")
}

pub fn resize(tab: BrowserTab, letter: Str, size: Str) {
  press(tab, "Change {letter}")
  tab.type(css("#dimension-size"), size)
  tab.click("Save")
}

// As the table under the drawing gives it, so this is for letters with none missing before them.
pub fn size_of(tab: BrowserTab, letter: Str) -> Text {
  tab.texts(css(".details .dimensions tbody tr > :nth-child(2)"))[Int(letter[0]) - Int('A')]
}

pub fn row_names(tab: BrowserTab) -> List<Text> { tab.texts(css(".loose-part b")) }
pub fn row_news(tab: BrowserTab) -> List<Text> { tab.texts(css(".loose-parts [role=status] p")) }
pub fn remove_part(tab: BrowserTab, name: Str) { press(tab, "Remove {name} from the row") }

pub fn remove_dimension(tab: BrowserTab, letter: Str) {
  press(tab, "Change {letter}")
  tab.click(css("dialog .remove"))
}

pub fn offers(tab: BrowserTab) -> List<Text> {
  sizes = tab.texts(css(".offer b"))
  letters = tab.texts(css(".offer .letter"))
  List.filled_by(sizes.size, i => "{letters[i]} {sizes[i]}")
}

// `place` is as the button gives it, such as "Left washer and Forearm".
pub fn add_part(tab: BrowserTab, place: Str, name: Str, made: Str, size: Str, error: Str) {
  press(tab, "Add a part between {place}")
  tab.type("Name", name)
  tab.click(role(:radio, made))
  fill_limits(tab, size, error, error)
  tab.click(css("dialog .primary"))
}

pub fn add_shim(tab: BrowserTab, place: Str) {
  add_part(tab, place, "Shim", "Bought", "0.20", "0.02")
}

pub fn change_part(tab: BrowserTab, was: Str, name: Str, made: Str) {
  press(tab, "Rename or switch {was}")
  tab.type("Name", name)
  tab.click(role(:radio, made))
  tab.click("Save")
}
