// Checks that the outline of a long, thin object comes back along the side that the hand follows.

import lasso { Lasso, Picture, Point }
import random
import ../src/helpers { at, draw }
import ./hand { close_and_mask, track_through }

// This is 400 by 8.
fn bar() -> Picture {
  draw(500, 130, (x, y) => if 50 <= x <= 449 and 50 <= y <= 57 { 120 } else { 100 })
}

// How many pixels are selected by going around the bar from this far along its top. With a
// seed, the hand shakes by a pixel.
fn selected_from(picture: Picture, start: Int, clicks: [Point] = [], seed: Int? = none) -> Int {
  track = track_through([
    at(start, 50),
    at(449, 50),
    at(449, 57),
    at(50, 57),
    at(50, 50),
    at(start - 1, 50),
  ])
  var tool = Lasso.new(picture), rng = random.new(seed else 0)
  tool.click(track[0])
  for point in track[1..] {
    shake = if seed is none { 0 } else { rng.below(3) - 1 }
    if clicks.has(point) { tool.click(point) } else { tool.move_to(at(point.x, point.y + shake)) }
  }

  close_and_mask(edit tool).count()
}

test "one click selects most of a thin bar, from any start on its top" {
  set_time_limit(120s)
  picture = bar()
  expect selected_from(picture, 250) >= 2400
  for start in 51..=449 { expect selected_from(picture, start) >= 2400 }
}

test "so it does with a hand that shakes in and out of the bar" {
  picture = bar()
  for seed in 0..50 { expect selected_from(picture, 250, seed: seed) >= 2400 }
}

test "a click at each tip selects all of it" {
  expect selected_from(bar(), 250, [at(449, 53), at(50, 53)]) >= 3190
}

type Thickness = Int where 3 <= it <= 16
type Contrast = Int where 5 <= it <= 150
type Start = Int where 21 <= it <= 279

// One of the eight ways to turn or mirror a picture of 300 by 300.
data Turn { flips_x: Bool, flips_y: Bool, swaps: Bool }

fn Turn.of(self, x: Int, y: Int) -> Point {
  point = at(if @flips_x { 299 - x } else { x }, if @flips_y { 299 - y } else { y })
  if @swaps { at(point.y, point.x) } else { point }
}

test "a thin bar is selected from side to side, except near its tips" (
  thickness: Thickness,
  contrast: Contrast,
  start: Start,
  turn: Turn,
  is_shaky: Bool,
  seed: u16,
) {
  set_time_limit(120s)
  (top, bottom) = (140, 139 + thickness)
  (a, b) = (turn.of(20, top), turn.of(279, bottom))
  picture = draw(300, 300, (x, y) => if is_between(x, a.x, b.x) and is_between(y, a.y, b.y) {
    100 + contrast
  } else {
    100
  })

  var tool = Lasso.new(picture), rng = random.new(seed)
  tool.click(turn.of(start, top))
  for point in track_through([
    at(start, top),
    at(279, top),
    at(279, bottom),
    at(20, bottom),
    at(20, top),
    at(start - 1, top),
  ])[1..] {
    // To a pixel inside the bar, the route along the first side really is the cheapest.
    outward = Int(point.y == bottom) - Int(point.y == top)
    tool.move_to(turn.of(point.x, point.y + if is_shaky { outward * rng.below(2) } else { 0 }))
  }

  mask = close_and_mask(edit tool)
  for x in 20 + 60..=279 - 60 {
    for y in top..=bottom { expect mask.has(turn.of(x, y)) }
  }
}

fn is_between(n: Int, a: Int, b: Int) -> Bool { min(a, b) <= n <= max(a, b) }
