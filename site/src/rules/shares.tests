import ./helpers { sized, span, touch }
import ./length { Length }

// Parts in a row, each of which can only come out large.
fn row_of(errors: [Length]) -> Stack {
  var marked = [touch(0, 1)].list()
  for i, error in errors { marked.push(sized(i + 1, i + 2, over: error)) }
  :solved(solved) = stack.solve(marked, span(0, errors.size + 1)) else panic("a row is a chain")
  solved
}

fn majors(errors: [Length]) -> List<Int> {
  row = row_of(errors)
  ranked(row).filter(step => is_major(step, row)).map(spread_of)
}

test "dimensions are ranked by their spread, and touches are left out" {
  expect ranked(row_of([100, 300, 0, 200])).map(spread_of) == [300, 200, 100, 0]
}

test "the biggest contributors are the fewest that make up half" {
  expect majors([100, 500, 400]) == [500]
  expect majors([101, 500, 400]) == [500, 400]
}

test "a tie is never split, and a perfect part is never blamed" {
  expect majors([200, 200, 200]) == [200, 200, 200]
  expect majors([0, 0]) == [] and majors([0]) == []
}

test "percentages are rounded to the nearest" {
  expect percent(1, 3) == 33 and percent(2, 3) == 67 and percent(5, 5) == 100 and percent(0, 0) == 0
}
