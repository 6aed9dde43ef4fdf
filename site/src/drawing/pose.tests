import random
import ../rules/drafting
import ../rules/links { Dimension, Limits }
import ../rules/row_changes
import ../rules/study { Study }
import ../samples/elbow
import ../samples/samples { Sample }
import ./callouts

type Error = Int where 0 <= it <= 1_500

test "the picture agrees with the sum, whatever the hub's and a washer's limits are" (
  hub: Limits,
  over: Error,
  under: Error,
  case: Case,
) {
  var study = elbow.example()
  study.change_dimension(Dimension { number: 1, name: "", limits: hub })
  study.change_dimension(Dimension {
    number: 4,
    name: "",
    limits: Limits { size: 1_600, over, under },
  })

  some(:solved(stack)) = study.outcome() else panic("the elbow has one chain")
  gap = study.gap?.span else panic("the elbow has a gap")
  posed = apply(elbow.drawing(), shifts(elbow.drawing(), gap, stack, case))

  expect posed.width_of(gap).clamp(-1, 1) == stack.gap(case).clamp(-1, 1)
  for step in stack.steps {
    width = posed.width_of(step.link.span)
    expect if step.link.tie == :touch { width == 0 } else { width > 0 }
  }

  for face in posed.faces {
    expect posed.parts[face.part].outlines.any(outline => outline.any(point => point.0 == face.x))
  }
}

// Eight parts of all sizes, with one chain across the example's gap.
fn full_row(sample: Sample, edit rng: random.Rng) -> Study {
  joint = samples.joint(sample)
  var study = samples.example(sample)
  if sample == :gripper {
    study.remove(study.find_dimension(4) else panic("it has an E"))
  }

  if sample == :shoulder { _ = row_changes.remove_part(edit study, joint, 1) }
  for count in joint.row_in(study).parts.size..8 {
    size = [100, 1_000, 9_000][rng.below(3)]
    limits = Limits { size, over: [0, 20, 900][rng.below(3)], under: size / [2, 50][rng.below(2)] }
    _ = row_changes.add_part(edit study, joint, rng.below(count + 1), "{count}", false, limits)
  }

  study
}

test "at an extreme, a full row's parts meet but for the gap, and its labels stay apart" {
  sample = each(Sample.elbow, :shoulder, :gripper)
  joint = samples.joint(sample)
  var rng = random.new(Int(sample))
  for _ in 0..300 {
    study = full_row(sample, edit rng)
    section = drafting.draw(joint, study.row)
    some(:solved(stack)) = study.outcome() else panic("it has one chain")
    gap = study.gap?.span else panic("it has a gap")
    for case in [Case.tightest, :loosest] {
      posed = apply(section, shifts(section, gap, stack, case))
      expect posed.width_of(gap).clamp(-1, 1) == stack.gap(case).clamp(-1, 1)
      for step in stack.steps {
        width = posed.width_of(step.link.span)
        expect if step.link.tie == :touch { width == 0 } else { width > 0 }
      }

      labels = callouts.lay_out(section, study, study.outcome())
        .relabeled(study.outcome(), case, posed).callouts
      for one in labels {
        for other in labels.filter(it => it != one and it.y == one.y) {
          (left, right) = (one.label_left(posed), other.label_left(posed))
          expect left + one.label_width() <= right or right + other.label_width() <= left
        }
      }
    }
  }
}
