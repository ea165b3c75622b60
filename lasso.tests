import ./src/helpers { at, draw }

fn Lasso.catch_up(edit self) {
  while not @is_caught_up() { @work(100_000) }
}

// A bright square on a dark ground, from (10, 10) to (29, 29).
fn square() -> Picture {
  draw(40, 40, (x, y) => if 10 <= x < 30 and 10 <= y < 30 { 200 } else { 30 })
}

// The edge runs between two pixels, so both of them are on it.
fn is_on_square(point: Point) -> Bool {
  max((2 * point.x - 39).abs(), (2 * point.y - 39).abs()) is 19 | 21
}

test "there's no outline before the first click" {
  var lasso = Lasso.new(square())
  lasso.move_to(at(5, 5))
  lasso.catch_up()
  expect lasso.outline().is_empty() and lasso.anchors().is_empty() and lasso.window() is none
}

test "the outline goes around a corner to stay on the edge" {
  var lasso = Lasso.new(square())
  lasso.click(at(12, 10))
  lasso.move_to(at(29, 27))
  lasso.catch_up()
  outline = lasso.outline()
  expect outline.first() == at(12, 10) and outline.last() == at(29, 27)
  expect outline.all(is_on_square)
  expect lasso.anchored() == [at(12, 10)]

  lasso.click(at(29, 27))
  lasso.click(at(29, 27))
  lasso.catch_up()
  expect lasso.anchored() == outline and lasso.outline() == outline
  expect lasso.anchors() == [at(12, 10), at(29, 27)]
}

test "a straight line stands in until the search has finished" {
  var lasso = Lasso.new(square())
  lasso.click(at(12, 10))
  lasso.move_to(at(29, 27))
  expect lasso.work(0) == 0 and lasso.outline().is_empty()
  expect lasso.work(10) == 10 and not lasso.is_caught_up()
  expect lasso.outline() == List.filled_by(18, i => at(12 + i, 10 + i))
}

test "a pointer outside the picture counts as its nearest pixel" {
  var lasso = Lasso.new(square())
  lasso.click(at(Int.min_value(), 2))
  lasso.move_to(at(Int.max_value(), -1))
  lasso.catch_up()
  expect lasso.outline().first() == at(0, 2) and lasso.outline().last() == at(39, 0)
}

test "a straight segment cuts the corner, and the next one clings again" {
  var lasso = Lasso.new(square())
  diagonal = List.filled_by(18, i => at(12 + i, 10 + i))
  lasso.click(at(12, 10))
  lasso.move_to(at(29, 27), :straight)
  lasso.catch_up()
  expect lasso.outline() == diagonal and lasso.window() is none

  lasso.click(at(29, 27), :straight)
  lasso.move_to(at(10, 22))
  lasso.catch_up()
  expect lasso.anchored() == diagonal
  expect lasso.outline()[18..].all(is_on_square)
  expect lasso.window() == square().bounds
}

test "backing up removes one anchor at a time, and finds a new route to the pointer" {
  var lasso = Lasso.new(square())
  lasso.click(at(12, 10))
  lasso.click(at(20, 10))
  lasso.click(at(20, 20), :straight)
  lasso.move_to(at(29, 27))
  lasso.back_up()
  lasso.catch_up()
  expect lasso.anchored() == List.filled_by(9, i => at(12 + i, 10))
  expect lasso.outline().all(is_on_square) and lasso.outline().last() == at(29, 27)

  for _ in 0..3 { lasso.back_up() }
  lasso.catch_up()
  expect lasso.outline().is_empty() and lasso.anchors().is_empty()

  lasso.click(at(3, 4))
  lasso.catch_up()
  expect lasso.outline() == [at(3, 4)]
}
