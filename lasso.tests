import ./src/helpers { at, draw, pixels_of }
import ./tests/hand { close_and_mask, mask_of }
import ./tests/scenes {
  across_flat_ground, along_horizon, clicks_only, flat_ground, horizon, is_on_square, not_early,
  square,
}

test "there's no outline before the first click" {
  var lasso = Lasso.new(square())
  lasso.move_to(at(5, 5))
  lasso.catch_up()
  expect lasso.outline().is_empty() and lasso.anchors().is_empty() and lasso.window() is none
}

test "the outline goes around a corner to stay on the edge" {
  var lasso = Lasso.new(square())
  lasso.click(at(12, 10))
  lasso.move_to(at(29, 27))
  lasso.catch_up()
  outline = lasso.outline()
  expect outline.first() == at(12, 10) and outline.last() == at(29, 27)
  expect outline.all(is_on_square)
  expect lasso.anchored() == [at(12, 10)]

  lasso.click(at(29, 27))
  lasso.click(at(29, 27))
  lasso.catch_up()
  expect lasso.anchored() == outline and lasso.outline() == outline
  expect lasso.anchors() == [at(12, 10), at(29, 27)]
}

test "a straight line stands in until the search has finished" {
  var lasso = Lasso.new(square())
  lasso.click(at(12, 10))
  lasso.move_to(at(29, 27))
  expect lasso.work(0) == 0 and lasso.outline().is_empty()
  expect lasso.work(10) == 10 and not lasso.is_caught_up()
  expect lasso.outline() == List.filled_by(18, i => at(12 + i, 10 + i))
}

test "a pointer outside the picture counts as its nearest pixel" {
  var lasso = Lasso.new(square())
  lasso.click(at(Int.min_value(), 2))
  lasso.move_to(at(Int.max_value(), -1))
  lasso.catch_up()
  expect lasso.outline().first() == at(0, 2) and lasso.outline().last() == at(39, 0)
}

test "a straight segment cuts the corner, and the next one clings again" {
  var lasso = Lasso.new(square())
  diagonal = List.filled_by(18, i => at(12 + i, 10 + i))
  lasso.click(at(12, 10))
  lasso.move_to(at(29, 27), :straight)
  lasso.catch_up()
  expect lasso.outline() == diagonal and lasso.window() is none

  lasso.click(at(29, 27), :straight)
  lasso.move_to(at(10, 22))
  lasso.catch_up()
  expect lasso.anchored() == diagonal
  expect lasso.outline()[18..].all(is_on_square)
  expect lasso.window() == square().bounds
}

fn around_square() -> Lasso {
  var lasso = Lasso.new(square())
  for point in [at(20, 10), at(29, 24), at(10, 24)] { lasso.click(point) }
  lasso.close()
  lasso
}

test "closing the outline gives a mask of the square" {
  var lasso = around_square()
  expect lasso.mask() is none

  lasso.catch_up()
  expect lasso.anchors() == [at(20, 10), at(29, 24), at(10, 24), at(20, 10)]
  selection = mask_of(lasso)

  // One diagonal step is cheaper than two straight ones, so each corner's pixel is cut off.
  for point in pixels_of(selection.bounds) {
    is_corner = point.x is 10 | 29 and point.y is 10 | 29
    expect selection.has(point) == (10 <= point.x < 30 and 10 <= point.y < 30 and not is_corner)
  }
}

test "a closed outline stays as it is until it's backed up" {
  var lasso = around_square()
  lasso.catch_up()
  closed = lasso.outline()
  lasso.click(at(1, 1))
  lasso.close(:straight)
  lasso.move_to(at(10, 15))
  expect lasso.outline() == closed and lasso.mask() is not none
  lasso.catch_up()
  expect lasso.outline() == closed

  lasso.back_up()
  expect lasso.mask() is none
  lasso.catch_up()
  expect lasso.anchors().size == 3 and lasso.outline().last() == at(10, 15)

  lasso.close(:straight)
  lasso.catch_up()
  expect lasso.mask()?.has(at(12, 12)) == false
}

test "there's no mask while a back_up is waiting, even behind other events" {
  var lasso = around_square()
  lasso.catch_up()
  lasso.move_to(at(10, 15))
  lasso.back_up()
  expect not lasso.is_closed() and lasso.mask() is none
}

test "a click on the first anchor doesn't close the outline, and a close adds one more anchor" {
  var lasso = Lasso.new(flat_ground(100, 100), clicks_only)
  for point in [at(10, 10), at(50, 10), at(50, 50), at(10, 10)] { lasso.click(point, :straight) }
  lasso.catch_up()
  expect lasso.anchors().size == 4 and lasso.outline().size == 121 and not lasso.is_closed()

  expect close_and_mask(edit lasso).count() == 861
  expect lasso.anchors().size == 5 and lasso.outline().size == 121

  lasso.back_up()
  lasso.catch_up()
  expect lasso.anchors().size == 4 and not lasso.is_closed()
}

test "closing takes at least one anchor" {
  var lasso = Lasso.new(square())
  lasso.close()
  lasso.click(at(5, 5))
  lasso.catch_up()
  expect not lasso.is_closed()

  expect close_and_mask(edit lasso).count() == 1

  lasso.back_up()
  lasso.catch_up()
  expect lasso.anchors() == [at(5, 5)] and not lasso.is_closed()
}

test "anchors are laid by themselves, on the edge and behind the pointer" {
  lasso = along_horizon(110, not_early)
  expect lasso.anchors() == [at(0, 9), at(24, 9), at(48, 9), at(72, 9)]
  expect lasso.anchored().all(point => point.y == 9)
  expect lasso.outline().last() == at(110, 7)
}

test "anchors come sooner while the outline is short, unless early is false" {
  expect across_flat_ground().anchors()
    == [5, 9, 13, 18, 24, 31, 39, 48, 59, 72].map(x => at(x, 20))
  expect across_flat_ground(not_early).anchors() == [5, 29, 53, 77].map(x => at(x, 20))
}

test "a shaky hand selects a bar that's a little askew in a clean scan" {
  picture = draw(400, 80, (x, y) => {
    if 20 <= x < 380 and 0 <= y - 20 - x / 10 < 12 { 20 } else { 230 }
  })

  // The hand goes along the top and back along the bottom, up to 3 pixels to either side.
  var lasso = Lasso.new(picture)
  lasso.click(at(20, 22))
  for x in 23..380 by 3 { lasso.move_to(at(x, 20 + x / 10 + x % 7 - 3)) }
  for x in reverse 20..380 by 3 { lasso.move_to(at(x, 31 + x / 10 + x % 7 - 3)) }
  selection = close_and_mask(edit lasso)
  for x in 22..378 { expect selection.has(at(x, 26 + x / 10)) }
}

test "the defaults are those in README.md" {
  auto_anchors = AutoAnchors { steady_for: 20, min_stretch: 24, early: true }
  expect Options {} == Options { margin: 32, auto_anchors, width: none }

  // A lasso that's given no options has them. Its first window extends twice the margin.
  var lasso = Lasso.new(horizon())
  lasso.click(at(0, 9))
  lasso.move_to(at(1, 9))
  lasso.catch_up()
  expect lasso.window()?.right == 2 * 32

  for x in 2..=4 + 4 {
    expect lasso.anchors() == [at(0, 9)]
    lasso.move_to(at(x, 9))
    lasso.catch_up()
  }

  expect lasso.anchors() == [at(0, 9), at(4, 9)]
}

test "no anchors are laid when that's turned off, or along a straight segment" {
  expect along_horizon(110, clicks_only).anchors().size == 1
  expect along_horizon(110, mode: :straight).anchors().size == 1
}

test "a long route comes out of the budget each time that it's read, even with no searching to do" {
  var lasso = Lasso.new(horizon(), clicks_only)
  lasso.click(at(0, 9))
  lasso.move_to(at(198, 9))
  lasso.catch_up()

  for _ in 0..10 { lasso.move_to(at(149, 9)) }
  expect lasso.work(100_000) == 10 * 150

  for _ in 0..10 { lasso.move_to(at(160, 9), :straight) }
  expect lasso.work(100_000) == 10 * 21  // That's a step for every 8 pixels, or part of 8.
}

test "a hand that trembles just where the window has to grow doesn't hold the lasso up" {
  var lasso = Lasso.new(horizon())
  lasso.click(at(0, 9))
  lasso.move_to(at(96, 9))
  lasso.move_to(at(97, 9))
  lasso.catch_up()

  for i in 0..20 { lasso.move_to(at(96 + i % 2, 9)) }
  expect lasso.work(100_000) == 10 * (97 + 98)  // There's nothing to do but read the routes out.
}

test "starting a search comes out of the budget, however small its window is" {
  var lasso = Lasso.new(draw(1, 1, (_, _) => 0))
  lasso.click(at(0, 0))
  lasso.catch_up()
  lasso.move_to(at(0, 0))
  expect lasso.work(100_000) == 64 + 2  // It also prepares one cell, and reads out one pixel.
}
