// Checks that the outline of a long, thin object comes back along the side that the hand follows.

import lasso { Lasso, Picture, Point }
import ../src/helpers { at, draw }
import ./hand { track_through }

// This is 400 by 8.
fn bar() -> Picture {
  draw(500, 130, (x, y) => if 50 <= x <= 449 and 50 <= y <= 57 { 120 } else { 100 })
}

// How many pixels are selected by going around the bar from this far along its top.
fn selected_from(picture: Picture, start: Int, clicks: [Point] = []) -> Int {
  track = track_through([
    at(start, 50),
    at(449, 50),
    at(449, 57),
    at(50, 57),
    at(50, 50),
    at(start - 1, 50),
  ])
  var tool = Lasso.new(picture)
  tool.click(track[0])
  for point in track[1..] {
    if clicks.has(point) { tool.click(point) } else { tool.move_to(point) }
  }

  tool.close()
  tool.catch_up()
  (tool.mask() else panic("it's closed")).count()
}

test "one click selects most of a thin bar, from any start on its top" {
  set_time_limit(120s)
  picture = bar()
  expect selected_from(picture, 250) >= 2400
  for start in 51..=449 { expect selected_from(picture, start) >= 2400 }
}

test "a click at each tip selects all of it" {
  expect selected_from(bar(), 250, [at(449, 53), at(50, 53)]) >= 3190
}
