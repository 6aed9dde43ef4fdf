import test_tabs { BrowserTab, css, open_tab }

with test_tabs

// What a press has done: what's saved, which face is held, and which form is open.
fn effects(tab: BrowserTab) -> (Text?, List<Text>) {
  (tab.stored(:local, "studies"), tab.texts(css(".hint, dialog hgroup")))
}

// Presses each handle in turn, with the mouse in one browser and with a key in another.
fn expect_same_effects(mouse: BrowserTab, keys: BrowserTab, key: Str, handle: fn(Int) -> Text) {
  var number = 1
  while mouse.count(css(handle(number))) > 0 {
    mouse.click(css(handle(number)))
    keys.press_in(css(handle(number)), key)
    expect effects(keys) == effects(mouse)
    if mouse.count(css("dialog")) > 0 {
      for tab in [mouse, keys] { tab.click("Cancel") }
    }

    number += 1
  }

  expect number > 1
}

test "Enter and Space do just what a click does, on all that can be pressed on the drawing" {
  set_time_limit(2m)
  key = each("enter", "space")
  (mouse, keys) = (open_tab("/", browser: "mouse"), open_tab("/", browser: "keys"))
  for tab in [mouse, keys] { tab.click("Shoulder") }

  // Pressing the rings first leaves missing touches for the other tools to offer.
  for tool in ["Touching faces", "Add dimension", "Pick the gap"] {
    for tab in [mouse, keys] { tab.click(tool) }
    expect_same_effects(
      mouse,
      keys,
      key,
      number => ".board :not(.face) > :nth-child({number} of .pressable)",
    )

    if tool == "Touching faces" { continue }
    expect_same_effects(
      mouse,
      keys,
      key,
      number => ".board :nth-child({number} of .face) > .pressable",
    )
  }
}
