import ../samples/elbow
import ./helpers { sized, span, touch }

const limits = Limits { size: 1_000, over: 0, under: 0 }

fn letters(study: Study) -> List<Text> {
  study.links.filter_map(link => link.dimension()?.letter())
}

test "a new dimension takes the first free letter, and the others keep theirs" {
  var study = Study {}
  for _ in 0..3 { study.add_dimension(span(0, 1), "", limits) }
  study.remove(study.find_dimension(1) else panic("B was added"))
  expect letters(study) == ["A", "C"]
  for _ in 0..26 { study.add_dimension(span(0, 1), "", limits) }
  expect letters(study)[..4] == ["A", "C", "B", "D"] and letters(study)[25..] == ["Z", "AA", "AB"]
}

test "no letter comes round again, well past ZZZ" {
  all = List.filled_by(20_000, number => Dimension { number, name: "", limits }.letter())
  expect Set.of(all).size == all.size and all[701..703] == ["ZZ", "AAA"]
}

test "what's wanted stays with its gap" {
  var study = Study {}
  study.pick_gap(span(0, 1))
  study.want(Wanted { least: 100 })
  study.pick_gap(span(0, 1))
  expect study.gap?.wanted == Wanted { least: 100 }
  study.pick_gap(span(0, 2))
  expect study.gap?.wanted == Wanted {}
}

test "marks that nobody could have made don't suit the section" {
  section = elbow.drawing()
  expect elbow.example().suits(section) and Study {}.suits(section)
  expect Study { links: [touch(1, 2), sized(0, 1)] }.suits(section)

  // Faces 1 and 2 meet, and 0 is on the outside.
  expect not Study { links: [touch(0, 1)] }.suits(section)
  expect not Study { links: [touch(1, 2), touch(1, 2)] }.suits(section)
  expect not Study { links: [sized(1, 2)] }.suits(section)
  expect not Study { links: [sized(0, 1), sized(0, 3)] }.suits(section)
  expect not Study { links: [sized(0, 14)] }.suits(section)
  expect not Study { gap: Gap { span: span(0, 14) } }.suits(section)
}
