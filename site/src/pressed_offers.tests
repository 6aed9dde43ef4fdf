// An offer is pressed while a drawn range is still being typed, and the model says what comes of
// it.
import random
import test_tabs { css, open_tab, wait }
import ./model { Model, mm }
import ./steps { move_to_chromium, offers, press, range, size_of }
import ./written { about_new_offers }

with test_tabs

const heights: List<Int?> = [none, 100, 150, 300]

fn offers_for(joint: Model, layer: Int?) -> List<Text> {
  all = joint.reprints(layer: layer).filter(it => it.is_offered())
  all[..min(all.size, 3)].map(it => "{it.letter} {mm(it.size)}")
}

test "an offer sets just the size that it showed, for the range that was typed, or no size" {
  set_time_limit(3m)
  (by_touch, height) = (each(false, true), each(0..heights.size))
  (example, layer) = (model.example(:elbow), heights[height])
  var rng = random.new(2 * height + Int(by_touch))
  tab = open_tab("/")

  // A press can only miss where there's layout.
  move_to_chromium(tab)
  if layer is some(microns) { tab.type("Layer height", "{mm(microns)} mm") }
  letters = ["A", "B", "C", "D", "E", "F"]
  sizes = letters.map(letter => "{letter} {size_of(tab, letter)}")

  for _ in 0..8 {
    var joint = copy example
    if rng.below(2) == 0 {
      joint.least = [0, 101, 110, 150, 200, 250, 1500][rng.below(7)]
      tab.type("Smallest gap wanted", mm(joint.least))
    } else {
      most = [50, 600, 880, 890, 950, 1200, 9000][rng.below(7)]
      joint.most = most
      tab.type("Largest gap wanted", mm(most))
    }

    shown = offers(tab)
    expect shown == offers_for(example, layer)
    pressed = shown[rng.below(shown.size)]
    button = css(".offer[aria-label^='Make {pressed} mm']")
    if by_touch { tab.tap(button) } else { tab.click(button) }
    wait(1s)

    is_refused = joint.least > (joint.most else joint.least)
    is_taken = not is_refused and offers_for(joint, layer) == shown
    expect letters.map(letter => "{letter} {size_of(tab, letter)}")
      == sizes.map(was => if is_taken and was[0] == pressed[0] { pressed } else { was })
    expect tab.is_visible("It fits") == is_taken
    expect tab.count(css(".wanted [role=alert]")) == Int(is_refused)
    expect tab.is_visible(about_new_offers) == (not is_refused and not is_taken)

    if is_taken { press(tab, "Undo") }
    expect offers(tab) == offers_for(if is_refused { example } else { joint }, layer)
    tab.press_in("Smallest gap wanted", "ctrl+z")
    expect range(tab) == "0.10 to 1.00" and tab.is_disabled(test_tabs.role(:button, "Undo"))
  }
}
