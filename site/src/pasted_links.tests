// Links are pasted into one tab, in between changes, against a plain record of each joint's past.
import random
import test_tabs { BrowserTab, css, open_tab, role }
import ./history { Past }
import ./rules/sharing { Shared }
import ./rules/study { Study }
import ./samples/samples { Sample }
import ./steps { notes, press }

with test_tabs

fn fragment_for(sample: Sample, version: Str) -> Text {
  sharing.pack(Shared { sample, study: Study { ..samples.example(sample), notes: version } })
}

fn paste_link(tab: BrowserTab, joint: Sample, edit past: Past<Text>, version: Str, answer: Str) {
  tab.visit("/#{fragment_for(joint, version)}")
  asks = past.now() != "" and past.now() != version
  expect tab.count(css("dialog")) == Int(asks)
  if asks and answer == "escape" { tab.press(answer) } else if asks { tab.click(answer) }
  if not asks or answer == "Replace" { past.change_to(version) }
}

test "however the page was opened, a link that changes a joint is one step, and any other is none" {
  set_time_limit(3m)
  start = each(0..5)
  example = fragment_for(:elbow, "")
  tab = open_tab(["/", "/#{example}", "/?", "/?from=chat#top", "/?from=chat#{example}"][start])
  var rng = random.new(start)

  // A joint's notes tell its versions apart. The example's are blank.
  var pasts = Sample.all.map(_ => Past<Text> { versions: [""] })
  for turn in 0..24 {
    joint = Sample.all[rng.below(3)]
    edit past = pasts[Int(joint)]
    tab.click(joint.label)
    match rng.below(7) {
      0 => {
        tab.type(notes, "typed {turn}")
        past.change_to("typed {turn}")
        tab.click(if joint == :elbow { "Gripper" } else { "Elbow" })
      }
      1 => tab.visit("/#{fragment_for(joint, "cut short").first_bytes(99)}")
      2 if past.can_undo() => {
        press(tab, "Undo")
        past.undo()
      }
      else => {
        version = ["", past.now(), "link {turn}", "link {turn}"][rng.below(4)]
        answer = ["Replace", "Replace", "Keep mine", "escape"][rng.below(4)]
        paste_link(tab, joint, edit past, version, answer)
      }
    }

    tab.click(joint.label)
    expect tab.value(notes) == past.now()
    expect tab.is_enabled(role(:button, "Redo")) == past.can_redo()
  }

  for joint in Sample.all {
    past = pasts[Int(joint)]
    tab.click(joint.label)
    for at in reverse 0..past.at {
      tab.press("ctrl+z")
      expect tab.value(notes) == past.versions[at]
    }

    expect tab.is_disabled(role(:button, "Undo"))
  }
}
