// Makes generated changes to a joint, and compares the page with the model after each.
import random
import test_tabs
import ./model { Mark, Model, Sizes }
import ./samples/samples { Sample }
import ./session { Session }
import ./written { expect_screen }

with test_tabs

type Edit = toggle_touch | add | resize | remove | pick_gap | want | undo | reload

// Every kind of edit comes once in each run, in an order that the seed decides. A run takes too
// long for the seed to be generated, so raise the range by hand for a longer search.
test "the page agrees with the model through every kind of edit" {
  set_time_limit(3m)
  sample = each(Sample.elbow, :shoulder, :gripper)
  var rng = random.new(3 * each(0..4) + Int(sample))
  var at = session.open(sample), edits = Edit.all.list()
  rng.shuffle(edit edits)
  for kind in edits {
    mend(edit at, edit rng)
    make(kind, edit at, edit rng)
    expect_screen(at.tab, at.joint)
  }
}

fn make(kind: Edit, edit at: Session, edit rng: random.Rng) {
  pairs = face_pairs(at.joint)
  apart = pairs.filter(((left, right)) => not at.joint.are_level(left, right))
  letters = at.joint.marks.filter(mark => mark.sizes is not none).map(mark => mark.letter)
  match kind {
    :toggle_touch => {
      (left, right) = one_of(pairs.filter(pair => can_touch(at.joint, pair)), edit rng)
      at.toggle_touch(left, right)
    }
    :add => {
      (left, right) = one_of(apart, edit rng)
      at.add_dimension(right, left, sizes_between(left, right, at.joint, edit rng))
    }
    :resize => {
      letter = one_of(letters, edit rng)
      size = one_of([1, 950, 28_125, 10_000_000], edit rng)
      at.resize(letter, with_errors(size, edit rng))
    }
    :remove => at.remove_dimension(one_of(letters, edit rng))
    :pick_gap => {
      close = pairs.filter(pair => can_touch(at.joint, pair))
      (left, right) = one_of(if rng.below(2) == 0 { close } else { apart }, edit rng)
      at.pick_gap(left, right)
    }
    :want => {
      least = rng.below(400)
      at.want(least, one_of([none, some(least), some(least + 900)], edit rng))
    }
    :undo => at.undo()
    :reload => at.reload()
  }
}

// Left to chance, a joint would seldom have an answer. This works back to one, a mark at a time.
fn mend(edit at: Session, edit rng: random.Rng) {
  while at.joint.terms().is_empty() {
    joint = copy at.joint
    match joint.chains() {
      [] => {
        (left, right) =
          one_of(face_pairs(joint).filter(pair => would_bridge(joint, pair)), edit rng)
        if joint.are_level(left, right) {
          at.toggle_touch(left, right)
        } else {
          at.add_dimension(left, right, sizes_between(left, right, joint, edit rng))
        }
      }
      [only] => remove(joint.marks[only[0].at], edit at)
      [first, second, ..] => remove(
        joint.marks[
          one_of(first.filter(it => not second.any(other => other.at == it.at)), edit rng).at
        ],
        edit at,
      )
    }

    expect_screen(at.tab, at.joint)
  }
}

fn would_bridge(joint: Model, pair: (Int, Int)) -> Bool {
  (left, right) = pair
  if joint.are_level(left, right) and (pair == joint.gap or not can_touch(joint, pair)) {
    return false
  }

  [(left, right), (right, left)].any(
    ((one, other)) => joint.are_tied(joint.gap.0, one) and joint.are_tied(joint.gap.1, other)
  )
}

fn remove(mark: Mark, edit at: Session) {
  if mark.sizes is none {
    at.toggle_touch(mark.left, mark.right)
  } else {
    at.remove_dimension(mark.letter)
  }
}

fn face_pairs(joint: Model) -> List<(Int, Int)> {
  var pairs = List<(Int, Int)>()
  for right in 0..joint.faces.size {
    for left in 0..right { pairs.push((left, right)) }
  }

  pairs
}

fn can_touch(joint: Model, pair: (Int, Int)) -> Bool {
  joint.are_facing(pair.0, pair.1) and joint.faces[pair.1].x - joint.faces[pair.0].x <= 20
}

fn sizes_between(left: Int, right: Int, joint: Model, edit rng: random.Rng) -> Sizes {
  with_errors(joint.faces[right].modeled_at - joint.faces[left].modeled_at, edit rng)
}

// With so few errors to choose from, ties and zeros are common.
fn with_errors(size: Int, edit rng: random.Rng) -> Sizes {
  errors = [0, 5, 100, 200]
  Sizes { size, over: one_of(errors, edit rng), under: min(one_of(errors, edit rng), size - 1) }
}

fn one_of<T: Copy>(choices: [T], edit rng: random.Rng) -> T { choices[rng.below(choices.size)] }
