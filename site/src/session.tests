// Marks up a joint on the page and in the model, side by side.
import test_tabs { BrowserTab, css, open_tab, role }
import ./model { Mark, Model, Sizes, mm }
import ./samples/samples { Sample }
import ./steps { fill_limits, press }

pub data Session { tab: BrowserTab, joint: Model, earlier: List<Model> = [] }

pub fn open(sample: Sample) -> Session {
  tab = open_tab("/")
  tab.set_frame_rate(2)
  tab.click(sample.label)
  Session { tab, joint: model.example(sample) }
}

// The example with its chain put right. No two of its errors are alike, so a figure can't be right
// by coming from the wrong dimension or the wrong limit.
pub fn with_one_chain(sample: Sample) -> Session {
  var at = open(sample)
  match sample {
    :elbow => {}
    :shoulder => at.add_dimension(
      at.face("Spacer, left face"),
      at.face("Spacer, right face"),
      Sizes { size: 10_000, over: 0, under: 0 },
    )
    :gripper => at.remove_dimension("A")
  }

  for i, mark in copy at.joint.marks {
    size = mark.sizes?.size else continue
    at.resize(mark.letter, Sizes { size, over: 7 + 23 * i, under: 150 - 10 * i })
  }

  at
}

// Waits for the parts to stop moving.
pub fn Session.show(self, pose: Str) {
  press(@tab, pose)
  test_tabs.wait(2s)
}

pub fn Session.face(self, name: Str) -> Int {
  @joint.faces.find_where(face => face.name == name) else panic("no face is called {name}")
}

// A change that changes nothing isn't a step to undo.
fn Session.change(edit self, make_change: fn(edit Model)) {
  before = copy @joint
  make_change(edit @joint)
  if @joint != before { @earlier.push(before) }
}

pub fn Session.toggle_touch(edit self, left: Int, right: Int) {
  @tab.click("Touching faces")
  press(@tab, "{@joint.faces[left].name} touches {@joint.faces[right].name}")
  touch = Mark { left, right }
  @change((edit joint) => if joint.marks.find(touch) is some(at) {
    _ = joint.marks.remove(at)
  } else {
    joint.marks.push(touch)
  })
}

pub fn Session.add_dimension(edit self, one: Int, other: Int, sizes: Sizes) {
  @tab.click("Add dimension")
  press(@tab, @joint.faces[one].name)
  press(@tab, @joint.faces[other].name)
  @save_form(sizes)

  var number = 0
  while @joint.marks.any(mark => mark.letter == model.letter(number)) { number += 1 }
  added = Mark {
    left: min(one, other),
    right: max(one, other),
    letter: model.letter(number),
    sizes,
  }

  @change((edit joint) => joint.marks.push(added))
}

pub fn Session.resize(edit self, letter: Str, sizes: Sizes) {
  press(@tab, "Change {letter}")
  @save_form(sizes)
  @change(
    (edit joint) => for edit mark in joint.marks {
      if mark.letter == letter { mark.sizes = sizes }
    }
  )
}

fn Session.save_form(self, sizes: Sizes) {
  fill_limits(@tab, mm(sizes.size), mm(sizes.over), mm(sizes.under))
  @tab.click(css("dialog .primary"))
}

pub fn Session.remove_dimension(edit self, letter: Str) {
  steps.remove_dimension(@tab, letter)
  @change((edit joint) => joint.marks.retain(mark => mark.letter != letter))
}

pub fn Session.pick_gap(edit self, one: Int, other: Int) {
  steps.pick_gap(@tab, @joint.faces[one].name, @joint.faces[other].name)
  gap = (min(one, other), max(one, other))
  @change((edit joint) => if joint.gap != gap {
    joint = Model { ..joint, gap, least: 0, most: none }
  })
}

// The fields are filled so that the range is never backward on the way.
pub fn Session.want(edit self, least: Int, most: Int?) {
  steps.want(@tab, "Largest", "")
  @change((edit joint) => joint.most = none)
  steps.want(@tab, "Smallest", mm(least))
  @change((edit joint) => joint.least = least)
  steps.want(@tab, "Largest", most.map(it => mm(it)) else "")
  @change((edit joint) => joint.most = most)
}

pub fn Session.undo(edit self) {
  expect @tab.is_disabled(role(:button, "Undo")) == @earlier.is_empty()
  @joint = @earlier.pop() else return
  press(@tab, "Undo")
}

pub fn Session.reload(edit self) {
  @tab.reload()
  @earlier.clear()
}
