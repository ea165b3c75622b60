import ./src/helpers { at, draw, pixels_of }
import ./tests/hand { close_and_mask, mask_of }

// A bright square on a dark ground, from (10, 10) to (29, 29).
fn square() -> Picture {
  draw(40, 40, (x, y) => if 10 <= x < 30 and 10 <= y < 30 { 200 } else { 30 })
}

// The edge runs between two pixels, so both of them are on it.
fn is_on_square(point: Point) -> Bool {
  max((2 * point.x - 39).abs(), (2 * point.y - 39).abs()) is 19 | 21
}

test "there's no outline before the first click" {
  var lasso = Lasso.new(square())
  lasso.move_to(at(5, 5))
  lasso.catch_up()
  expect lasso.outline().is_empty() and lasso.anchors().is_empty() and lasso.window() is none
}

test "the outline goes around a corner to stay on the edge" {
  var lasso = Lasso.new(square())
  lasso.click(at(12, 10))
  lasso.move_to(at(29, 27))
  lasso.catch_up()
  outline = lasso.outline()
  expect outline.first() == at(12, 10) and outline.last() == at(29, 27)
  expect outline.all(is_on_square)
  expect lasso.anchored() == [at(12, 10)]

  lasso.click(at(29, 27))
  lasso.click(at(29, 27))
  lasso.catch_up()
  expect lasso.anchored() == outline and lasso.outline() == outline
  expect lasso.anchors() == [at(12, 10), at(29, 27)]
}

test "a straight line stands in until the search has finished" {
  var lasso = Lasso.new(square())
  lasso.click(at(12, 10))
  lasso.move_to(at(29, 27))
  expect lasso.work(0) == 0 and lasso.outline().is_empty()
  expect lasso.work(10) == 10 and not lasso.is_caught_up()
  expect lasso.outline() == List.filled_by(18, i => at(12 + i, 10 + i))
}

test "a pointer outside the picture counts as its nearest pixel" {
  var lasso = Lasso.new(square())
  lasso.click(at(Int.min_value(), 2))
  lasso.move_to(at(Int.max_value(), -1))
  lasso.catch_up()
  expect lasso.outline().first() == at(0, 2) and lasso.outline().last() == at(39, 0)
}

test "a straight segment cuts the corner, and the next one clings again" {
  var lasso = Lasso.new(square())
  diagonal = List.filled_by(18, i => at(12 + i, 10 + i))
  lasso.click(at(12, 10))
  lasso.move_to(at(29, 27), :straight)
  lasso.catch_up()
  expect lasso.outline() == diagonal and lasso.window() is none

  lasso.click(at(29, 27), :straight)
  lasso.move_to(at(10, 22))
  lasso.catch_up()
  expect lasso.anchored() == diagonal
  expect lasso.outline()[18..].all(is_on_square)
  expect lasso.window() == square().bounds
}

test "backing up removes one anchor at a time, and finds a new route to the pointer" {
  var lasso = Lasso.new(square())
  lasso.click(at(12, 10))
  lasso.click(at(20, 10))
  lasso.click(at(20, 20), :straight)
  lasso.move_to(at(29, 27))
  lasso.back_up()
  lasso.catch_up()
  expect lasso.anchored() == List.filled_by(9, i => at(12 + i, 10))
  expect lasso.outline().all(is_on_square) and lasso.outline().last() == at(29, 27)

  for _ in 0..3 { lasso.back_up() }
  lasso.catch_up()
  expect lasso.outline().is_empty() and lasso.anchors().is_empty()

  lasso.click(at(3, 4))
  lasso.catch_up()
  expect lasso.outline() == [at(3, 4)]
}

test "a straight live segment is still straight after backing up" {
  var lasso = Lasso.new(square())
  lasso.click(at(12, 10))
  lasso.click(at(20, 10))
  lasso.move_to(at(29, 27), :straight)
  lasso.back_up()
  lasso.catch_up()
  expect lasso.outline() == List.filled_by(18, i => at(12 + i, 10 + i)) and lasso.window() is none
}

fn around_square() -> Lasso {
  var lasso = Lasso.new(square())
  for point in [at(20, 10), at(29, 24), at(10, 24)] { lasso.click(point) }
  lasso.close()
  lasso
}

test "closing the outline gives a mask of the square" {
  var lasso = around_square()
  expect lasso.mask() is none

  lasso.catch_up()
  expect lasso.anchors() == [at(20, 10), at(29, 24), at(10, 24), at(20, 10)]
  selection = mask_of(lasso)

  // One diagonal step is cheaper than two straight ones, so each corner's pixel is cut off.
  for point in pixels_of(selection.bounds) {
    is_corner = point.x is 10 | 29 and point.y is 10 | 29
    expect selection.has(point) == (10 <= point.x < 30 and 10 <= point.y < 30 and not is_corner)
  }
}

test "a closed outline stays as it is until it's backed up" {
  var lasso = around_square()
  lasso.catch_up()
  closed = lasso.outline()
  lasso.click(at(1, 1))
  lasso.close(:straight)
  lasso.move_to(at(10, 15))
  expect lasso.outline() == closed and lasso.mask() is not none
  lasso.catch_up()
  expect lasso.outline() == closed

  lasso.back_up()
  expect lasso.mask() is none
  lasso.catch_up()
  expect lasso.anchors().size == 3 and lasso.outline().last() == at(10, 15)

  lasso.close(:straight)
  lasso.catch_up()
  expect lasso.mask()?.has(at(12, 12)) == false
}

test "there's no mask while a back_up is waiting, even behind other events" {
  var lasso = around_square()
  lasso.catch_up()
  lasso.move_to(at(10, 15))
  lasso.back_up()
  expect not lasso.is_closed() and lasso.mask() is none
}

test "closing takes at least one anchor" {
  var lasso = Lasso.new(square())
  lasso.close()
  lasso.click(at(5, 5))
  lasso.catch_up()
  expect not lasso.is_closed()

  expect close_and_mask(edit lasso).count() == 1

  lasso.back_up()
  lasso.catch_up()
  expect lasso.anchors() == [at(5, 5)] and not lasso.is_closed()
}

// A level edge just below row 9.
fn horizon() -> Picture {
  draw(200, 20, (_, y) => if y < 10 { 200 } else { 30 })
}

const not_early = Options { auto_anchors: AutoAnchors { early: false } }

// Follows the horizon from the left, a few pixels above it.
fn along_horizon(to: Int, options: Options = Options {}, mode: Mode = :cling) -> Lasso {
  var lasso = Lasso.new(horizon(), options)
  lasso.click(at(0, 9))
  for x in 1..=to { lasso.move_to(at(x, 7), mode) }
  lasso.catch_up()
  lasso
}

test "anchors are laid by themselves, on the edge and behind the pointer" {
  lasso = along_horizon(110, not_early)
  expect lasso.anchors() == [at(0, 9), at(24, 9), at(48, 9), at(72, 9)]
  expect lasso.anchored().all(point => point.y == 9)
  expect lasso.outline().last() == at(110, 7)
}

fn across_flat_ground(options: Options = Options {}) -> Lasso {
  var lasso = Lasso.new(draw(200, 41, (_, _) => 80), options)
  lasso.click(at(5, 20))
  for x in 6..=100 { lasso.move_to(at(x, 20)) }
  lasso.catch_up()
  lasso
}

test "anchors come sooner while the outline is short, unless early is false" {
  expect across_flat_ground().anchors()
    == [5, 9, 13, 18, 24, 31, 39, 48, 59, 72].map(x => at(x, 20))
  expect across_flat_ground(not_early).anchors() == [5, 29, 53, 77].map(x => at(x, 20))
}

test "backing up makes anchors come sooner again" {
  var lasso = across_flat_ground()
  for _ in 0..7 { lasso.back_up() }
  for x in 13..=100 { lasso.move_to(at(x, 20)) }
  lasso.catch_up()
  expect lasso.anchors() == across_flat_ground().anchors()
}

test "a shaky hand selects a bar that's a little askew in a clean scan" {
  picture = draw(400, 80, (x, y) => {
    if 20 <= x < 380 and 0 <= y - 20 - x / 10 < 12 { 20 } else { 230 }
  })

  // The hand goes along the top and back along the bottom, up to 3 pixels to either side.
  var lasso = Lasso.new(picture)
  lasso.click(at(20, 22))
  for x in 23..380 by 3 { lasso.move_to(at(x, 20 + x / 10 + x % 7 - 3)) }
  for x in reverse 20..380 by 3 { lasso.move_to(at(x, 31 + x / 10 + x % 7 - 3)) }
  selection = close_and_mask(edit lasso)
  for x in 22..378 { expect selection.has(at(x, 26 + x / 10)) }
}

test "the defaults are those in README.md" {
  auto_anchors = AutoAnchors { steady_for: 20, min_stretch: 24, early: true }
  expect Options {} == Options { margin: 32, auto_anchors, width: none }

  // A lasso that's given no options has them. Its first window extends twice the margin.
  var lasso = Lasso.new(horizon())
  lasso.click(at(0, 9))
  lasso.move_to(at(1, 9))
  lasso.catch_up()
  expect lasso.window()?.right == 2 * 32

  for x in 2..=4 + 4 {
    expect lasso.anchors() == [at(0, 9)]
    lasso.move_to(at(x, 9))
    lasso.catch_up()
  }

  expect lasso.anchors() == [at(0, 9), at(4, 9)]
}

test "no anchors are laid when that's turned off, or along a straight segment" {
  expect along_horizon(110, Options { auto_anchors: none }).anchors().size == 1
  expect along_horizon(110, mode: :straight).anchors().size == 1
}

test "an automatic anchor that was removed stays away until the pointer goes on" {
  var lasso = along_horizon(110, not_early)
  lasso.back_up()
  for x in reverse 80..110 { lasso.move_to(at(x, 7)) }
  lasso.catch_up()
  expect lasso.anchors().last() == at(48, 9)

  for x in 80..=100 { lasso.move_to(at(x, 7)) }
  lasso.catch_up()
  expect lasso.anchors().size == 4
}

test "a long route comes out of the budget each time that it's read, even with no searching to do" {
  var lasso = Lasso.new(horizon(), Options { auto_anchors: none })
  lasso.click(at(0, 9))
  lasso.move_to(at(198, 9))
  lasso.catch_up()

  for _ in 0..10 { lasso.move_to(at(149, 9)) }
  expect lasso.work(100_000) == 10 * 150

  for _ in 0..10 { lasso.move_to(at(160, 9), :straight) }
  expect lasso.work(100_000) == 10 * 21  // That's a step for every 8 pixels, or part of 8.
}

test "a hand that trembles just where the window has to grow doesn't hold the lasso up" {
  var lasso = Lasso.new(horizon())
  lasso.click(at(0, 9))
  lasso.move_to(at(96, 9))
  lasso.move_to(at(97, 9))
  lasso.catch_up()

  for i in 0..20 { lasso.move_to(at(96 + i % 2, 9)) }
  expect lasso.work(100_000) == 10 * (97 + 98)  // There's nothing to do but read the routes out.
}

test "backing up over several anchors at once takes just one search" {
  (options, presses) = each((not_early, 7), (Options {}, 14))
  var lasso = along_horizon(199, options)
  expect lasso.anchors().size == presses + 1
  for _ in 0..presses { lasso.back_up() }

  var direct = Lasso.new(horizon())
  direct.click(at(0, 9))
  direct.catch_up()
  direct.move_to(at(199, 7))
  expect lasso.work(1_000_000) == presses + direct.work(1_000_000)
  expect lasso.outline() == direct.outline()
}

test "resting is measured by steady_for as it counts at the time, however far behind the lasso is" {
  (anchored_size, tremble) = each((5, 1), (6, 2), (42, 5), (90, 9), (150, 9))
  last = at(anchored_size, 9)
  var lasso = Lasso.new(horizon()), direct = Lasso.new(horizon())
  for point in [at(1, 9), at(2, 9), last, at(160, 9)] {
    lasso.click(point, :straight)
    direct.click(point, :straight)
  }

  if each(true, false) {
    lasso.catch_up()
    direct.catch_up()
  }

  lasso.back_up()
  for x in [160 - tremble, 160 + tremble, 160] { lasso.move_to(at(x, 9)) }
  lasso.back_up()
  direct.back_up()
  direct.move_to(at(160, 9))
  direct.back_up()
  expect lasso.work(1_000_000) == direct.work(1_000_000)
  expect lasso.outline() == direct.outline() and lasso.anchors().size == 2
}

test "a back_up doesn't skip a few moves that lay an early anchor" {
  var lasso = Lasso.new(horizon())
  lasso.click(at(1, 9))
  lasso.click(at(150, 9))
  lasso.move_to(at(5, 9), :straight)
  lasso.catch_up()

  // These would be a rest for the long outline that's on show, but it's short by their turn. The
  // click adds no anchor, and only lets them be laid again.
  lasso.back_up()
  lasso.click(at(1, 9))
  for x in 5..=9 { lasso.move_to(at(x, 9)) }
  lasso.back_up()
  lasso.catch_up()
  expect lasso.anchors() == [at(1, 9)]
}

test "skipping a long rest before a back_up comes out of the budget" {
  var lasso = Lasso.new(horizon())
  lasso.click(at(0, 9))
  lasso.catch_up()
  for i in 0..10 * 32 { lasso.move_to(at(150 + i % 2, 9)) }
  lasso.back_up()
  expect lasso.work(9) == 9 and lasso.anchors().size == 1
  expect lasso.work(9) == 2 and lasso.anchors().is_empty()
}

test "starting a search comes out of the budget, however small its window is" {
  var lasso = Lasso.new(draw(1, 1, (_, _) => 0))
  lasso.click(at(0, 0))
  lasso.catch_up()
  lasso.move_to(at(0, 0))
  expect lasso.work(100_000) == 64 + 2  // It also prepares one cell, and reads out one pixel.
}
