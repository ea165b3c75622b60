// Checks what backing up removes, when automatic anchors come back after it, and what it costs.

import lasso { AutoAnchors, Lasso, Options, Picture }
import random
import ../src/helpers { at, draw }
import ./hand {
  Session, Small, caught_up, distance, send, small_widths, starts_with, with_pictures, with_widths,
}
import ./scenes {
  across_flat_ground, along_horizon, flat_ground, horizon, is_on_square, not_early, square,
}

test "backing up removes one anchor at a time, and finds a new route to the pointer" {
  var tool = Lasso.new(square())
  tool.click(at(12, 10))
  tool.click(at(20, 10))
  tool.click(at(20, 20), :straight)
  tool.move_to(at(29, 27))
  tool.back_up()
  tool.catch_up()
  expect tool.anchored() == List.filled_by(9, i => at(12 + i, 10))
  expect tool.outline().all(is_on_square) and tool.outline().last() == at(29, 27)

  for _ in 0..3 { tool.back_up() }
  tool.catch_up()
  expect tool.outline().is_empty() and tool.anchors().is_empty()

  tool.click(at(3, 4))
  tool.catch_up()
  expect tool.outline() == [at(3, 4)]
}

test "a straight live segment is still straight after backing up" {
  var tool = Lasso.new(square())
  tool.click(at(12, 10))
  tool.click(at(20, 10))
  tool.move_to(at(29, 27), :straight)
  tool.back_up()
  tool.catch_up()
  expect tool.outline() == List.filled_by(18, i => at(12 + i, 10 + i)) and tool.window() is none
}

test "only backing up undoes anything, and it goes back exactly one anchor" (session: Session) {
  var tool = session.lasso()
  for action in session.actions() {
    (anchors, anchored) = (tool.anchors(), copy tool.anchored())
    send(edit tool, action)
    tool.catch_up()
    if action == :back_up {
      expect tool.anchors() == anchors[..max(anchors.size - 1, 0)]
      expect starts_with(anchored, tool.anchored())
    } else {
      expect starts_with(tool.anchors(), anchors) and starts_with(tool.anchored(), anchored)
    }

    expect tool.anchored().last() == tool.anchors().last()
  }
}

test "backing up makes anchors come sooner again" {
  var tool = across_flat_ground()
  for _ in 0..7 { tool.back_up() }
  for x in 13..=100 { tool.move_to(at(x, 20)) }
  tool.catch_up()
  expect tool.anchors() == across_flat_ground().anchors()
}

test "an automatic anchor that was removed stays away until the pointer goes on" {
  var tool = along_horizon(110, not_early)
  tool.back_up()
  for x in reverse 80..110 { tool.move_to(at(x, 7)) }
  tool.catch_up()
  expect tool.anchors().last() == at(48, 9)

  for x in 80..=100 { tool.move_to(at(x, 7)) }
  tool.catch_up()
  expect tool.anchors().size == 4
}

// A level edge just below row 49.
fn wide_horizon() -> Picture {
  draw(400, 100, (_, y) => if y < 50 { 160 } else { 80 })
}

fn along_wide_horizon() -> Lasso {
  var tool = Lasso.new(wide_horizon())
  tool.click(at(50, 49))
  for x in 51..=350 { tool.move_to(at(x, 49)) }
  tool.catch_up()
  tool
}

test "with a trembling hand, each back_up leaves one anchor fewer" {
  tremble_to = each(346, 341)
  var tool = along_wide_horizon()
  expect tool.anchors().size == 19
  for left in reverse 0..19 {
    tool.back_up()
    tool.move_to(at(tremble_to, 49))
    tool.move_to(at(350, 49))
    tool.catch_up()
    expect tool.anchors().size == left
  }

  expect tool.outline().is_empty()
}

test "the move that gets half of steady_for from a back_up may lay an anchor" {
  var tool = along_wide_horizon()
  for _ in 0..18 { tool.back_up() }
  for x in 351..=359 { tool.move_to(at(x, 49)) }
  tool.catch_up()
  expect tool.anchors().size == 1

  tool.move_to(at(360, 49))
  tool.catch_up()
  expect tool.anchors().size == 2
}

// The pointer is left at (350, 49), with just the first anchor.
fn backed_up(options: Options = Options {}) -> Lasso {
  var tool = Lasso.new(wide_horizon(), options)
  tool.click(at(50, 49))
  tool.click(at(350, 49))
  tool.back_up()
  tool
}

test "a straight move that gets far enough from a back_up lets anchors be laid again" {
  (reach, is_far_enough) = each((359, false), (360, true))
  var tool = backed_up()
  tool.move_to(at(reach, 49), :straight)
  for x in 350..=353 { tool.move_to(at(x, 49)) }
  expect caught_up(tool).anchors() == [at(50, 49)]

  tool.move_to(at(354, 49))
  expect caught_up(tool).anchors()[1..] == if is_far_enough { [at(350, 49)] } else { [] }
}

test "half of an odd steady_for is rounded up" {
  var tool = backed_up(Options { auto_anchors: AutoAnchors { steady_for: 21 } })
  for x in 351..=360 { tool.move_to(at(x, 49)) }
  expect caught_up(tool).anchors() == [at(50, 49)]

  tool.move_to(at(361, 49))
  expect caught_up(tool).anchors() == [at(50, 49), at(357, 49)]
}

type SteadyFor = Int where 1 <= it <= 24

test "no anchor comes back while the hand stays near where it backed up" (
  session: Session,
  steady_for: SteadyFor,
) {
  roomy = session.roomy(height: 12)
  picture = roomy.sample.picture()
  actions = with_widths(roomy.actions(), small_widths, session.seed)
  auto_anchors = AutoAnchors { steady_for, min_stretch: session.min_stretch }
  var tool = Lasso.new(picture, Options { auto_anchors })
  var pointer = at(0, 0), center = pointer, is_near = false
  for action in with_pictures(actions, picture.bounds, session.seed) {
    anchors = tool.anchors()
    send(edit tool, action)
    tool.catch_up()
    if action is :move(point, _) | :click(point, _) { pointer = picture.bounds.nearest(point) }
    if action is :click(_, _) | :close(_) or 2 * distance(pointer, center) >= steady_for {
      is_near = false
    }

    if is_near { expect tool.anchors().size <= anchors.size }
    if action == :back_up {
      center = pointer
      is_near = true
    }
  }
}

test "backing up over several anchors at once takes just one search" {
  (options, presses) = each((not_early, 7), (Options {}, 14))
  var tool = along_horizon(199, options)
  expect tool.anchors().size == presses + 1
  for _ in 0..presses { tool.back_up() }

  var direct = Lasso.new(horizon())
  direct.click(at(0, 9))
  direct.catch_up()
  direct.move_to(at(199, 7))
  expect tool.work(1_000_000) == presses + direct.work(1_000_000)
  expect tool.outline() == direct.outline()
}

test "resting is measured by steady_for as it counts at the time, however far behind the lasso is" {
  (anchored_size, tremble) = each((5, 1), (6, 2), (42, 5), (90, 9), (150, 9))
  last = at(anchored_size, 9)
  var tool = Lasso.new(horizon()), direct = Lasso.new(horizon())
  for point in [at(1, 9), at(2, 9), last, at(160, 9)] {
    tool.click(point, :straight)
    direct.click(point, :straight)
  }

  if each(true, false) {
    tool.catch_up()
    direct.catch_up()
  }

  tool.back_up()
  for x in [160 - tremble, 160 + tremble, 160] { tool.move_to(at(x, 9)) }
  tool.back_up()
  direct.back_up()
  direct.move_to(at(160, 9))
  direct.back_up()
  expect tool.work(1_000_000) == direct.work(1_000_000)
  expect tool.outline() == direct.outline() and tool.anchors().size == 2
}

test "a back_up doesn't skip a few moves that lay an early anchor" {
  var tool = Lasso.new(horizon())
  tool.click(at(1, 9))
  tool.click(at(150, 9))
  tool.move_to(at(5, 9), :straight)
  tool.catch_up()

  // These would be a rest for the long outline that's on show, but it's short by their turn. The
  // click adds no anchor, and only lets them be laid again.
  tool.back_up()
  tool.click(at(1, 9))
  for x in 5..=9 { tool.move_to(at(x, 9)) }
  tool.back_up()
  tool.catch_up()
  expect tool.anchors() == [at(1, 9)]
}

test "skipping a long rest before a back_up comes out of the budget" {
  var tool = Lasso.new(horizon())
  tool.click(at(0, 9))
  tool.catch_up()
  for i in 0..10 * 32 { tool.move_to(at(150 + i % 2, 9)) }
  tool.back_up()
  expect tool.work(9) == 9 and tool.anchors().size == 1
  expect tool.work(9) == 2 and tool.anchors().is_empty()
}

test "backing up with a resting hand only searches for the route that's left" (
  session: Session,
  extra_presses: Small,
  has_auto_anchors: Bool,
  early: Bool,
  works_between: Bool,
) {
  picture = session.sample.picture()
  auto_anchors = if has_auto_anchors {
    AutoAnchors { steady_for: 5, min_stretch: 1, early }
  } else {
    none
  }

  options = Options { margin: session.margin, auto_anchors }
  var tool = Lasso.new(picture, options), rng = random.new(session.seed), pointer = at(0, 0)
  for _ in 0..5 { tool.click(at(rng.below(12), rng.below(12))) }
  tool.move_to(pointer)
  tool.catch_up()

  // Between presses the hand trembles by less than half of steady_for, which may count as just 4.
  tremble = if has_auto_anchors and early { 1 } else { 2 }
  tool.back_up()
  for _ in 0..extra_presses {
    if works_between { tool.work(1) }
    for _ in 0..rng.below(4) {
      pointer = at(rng.below(tremble + 1), rng.below(tremble + 1))
      tool.move_to(pointer)
    }

    tool.back_up()
  }

  taken = tool.work(1_000_000)
  var direct = Lasso.new(picture, options)
  if tool.anchors().last() is some(anchor) { direct.click(anchor) }
  direct.catch_up()
  direct.move_to(pointer)
  expect taken <= 1 + extra_presses + direct.work(1_000_000)
}

test "with a width, backing up with a resting hand still takes one search" {
  var tool = across_flat_ground(Options { width: 3 })
  presses = tool.anchors().size - 1
  for i in 0..presses {
    tool.back_up()
    if i < presses - 1 { tool.move_to(at(100, 20 + i % 2)) }
  }

  var direct = Lasso.new(flat_ground(200, 41), Options { width: 3 })
  direct.click(at(5, 20))
  direct.catch_up()
  direct.move_to(at(100, 21))

  // The click's trail of one pixel took a step to draw, which a back_up's doesn't.
  expect tool.work(1_000_000) == presses + direct.work(1_000_000) - 1
  expect tool.outline() == direct.outline()
}
