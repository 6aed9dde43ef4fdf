// Steps that several page tests take, and what they read back.
import test_tabs { BrowserTab, css, role }

pub const notes = "Notes for whoever makes the parts"

// The gap in the elbow's example, whose hub is dimension B and is 28.50.
pub const elbow_label = "Gap −0.19 to 0.59"
pub const elbow_figures: List<Text> = ["−0.19 mm", "0.30 mm", "0.59 mm"]

pub fn open_on_screen(address: Str, width: Int, height: Int, has_touch: Bool) -> BrowserTab {
  tab = test_tabs.open_blank_tab()
  if has_touch { tab.add_touch_screen() }
  tab.resize(width, height)
  tab.visit(address)
  tab
}

pub fn open_phone(address: Str, height: Int) -> BrowserTab {
  open_on_screen(address, 360, height, has_touch: true)
}

// A test runs in a simulated browser until it asks for something that needs layout.
pub fn move_to_chromium(tab: BrowserTab) { _ = tab.bounding_box(css(".app")) }

// A face's tooltip has the same words as its handle, so this asks for the button.
pub fn press(tab: BrowserTab, label: Str) { tab.click(role(:button, label)) }

pub fn extremes(tab: BrowserTab) -> List<Text> { tab.texts(css(".answer dd")) }
pub fn gap_label(tab: BrowserTab) -> Text { tab.texts(css(".board .label.of-gap")).join("") }
pub fn headline(tab: BrowserTab) -> Text { tab.texts(css(".answer h2")).join("") }

// The advice's heading, and what it says round its offers.
pub fn heading(tab: BrowserTab) -> Text { tab.texts(css(".advice h3")).join("") }
pub fn sentences(tab: BrowserTab) -> List<Text> { tab.texts(css(".advice p")) }

pub fn pick_gap(tab: BrowserTab, one: Str, other: Str) {
  tab.click("Pick the gap")
  press(tab, one)
  press(tab, other)
}

pub fn fill_limits(tab: BrowserTab, size: Str, over: Str, under: Str) {
  tab.type(css("#dimension-size"), size)
  tab.type(css("#dimension-over"), over)
  tab.type(css("#dimension-under"), under)
}

pub fn want(tab: BrowserTab, bound: Str, typed: Str) {
  tab.type("{bound} gap wanted", typed)
  tab.press("enter")
}

pub fn range(tab: BrowserTab) -> Text {
  "{tab.value("Smallest gap wanted")} to {tab.value("Largest gap wanted")}"
}

// Presses Copy link, and gives the address that another tab would open.
pub fn copy_address(tab: BrowserTab) -> Text {
  tab.click("Copy link")
  link = tab.copied() else panic("nothing was copied")
  "/#{link.cut('#').1 else panic("the link has no marks")}"
}

pub fn resize(tab: BrowserTab, letter: Str, size: Str) {
  press(tab, "Change {letter}")
  tab.type(css("#dimension-size"), size)
  tab.click("Save")
}

// As the table under the drawing gives it, so this is for letters with none missing before them.
pub fn size_of(tab: BrowserTab, letter: Str) -> Text {
  tab.texts(css(".details .dimensions tbody tr > :nth-child(2)"))[Int(letter[0]) - Int('A')]
}

pub fn row_names(tab: BrowserTab) -> List<Text> { tab.texts(css(".loose-part b")) }
pub fn row_news(tab: BrowserTab) -> List<Text> { tab.texts(css(".loose-parts [role=status] p")) }
pub fn remove_part(tab: BrowserTab, name: Str) { press(tab, "Remove {name} from the row") }

pub fn remove_dimension(tab: BrowserTab, letter: Str) {
  press(tab, "Change {letter}")
  tab.click(css("dialog .remove"))
}

pub fn offers(tab: BrowserTab) -> List<Text> {
  sizes = tab.texts(css(".offer b"))
  letters = tab.texts(css(".offer .letter"))
  List.filled_by(sizes.size, i => "{letters[i]} {sizes[i]}")
}

// `place` is as the button gives it, such as "Left washer and Forearm".
pub fn add_part(tab: BrowserTab, place: Str, name: Str, made: Str, size: Str, error: Str) {
  press(tab, "Add a part between {place}")
  tab.type("Name", name)
  tab.click(role(:radio, made))
  fill_limits(tab, size, error, error)
  tab.click(css("dialog .primary"))
}

pub fn add_shim(tab: BrowserTab, place: Str) {
  add_part(tab, place, "Shim", "Bought", "0.20", "0.02")
}

pub fn change_part(tab: BrowserTab, was: Str, name: Str, made: Str) {
  press(tab, "Rename or switch {was}")
  tab.type("Name", name)
  tab.click(role(:radio, made))
  tab.click("Save")
}
