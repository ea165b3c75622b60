// The pictures and the traces that several test files begin from.

import lasso { AutoAnchors, Lasso, Mode, Options, Picture, Point }
import ../src/helpers { at, draw }

pub const clicks_only = Options { auto_anchors: none }

pub const not_early = Options { auto_anchors: AutoAnchors { early: false } }

pub fn picture_of(width: Int, height: Int, is_object: fn(Point) -> Bool) -> Picture {
  draw(width, height, (x, y) => if is_object(at(x, y)) { 160 } else { 80 })
}

// A bright square on a dark ground, from (10, 10) to (29, 29).
pub fn square() -> Picture {
  draw(40, 40, (x, y) => if 10 <= x < 30 and 10 <= y < 30 { 200 } else { 30 })
}

// The edge runs between two pixels, so both of them are on it.
pub fn is_on_square(point: Point) -> Bool {
  max((2 * point.x - 39).abs(), (2 * point.y - 39).abs()) is 19 | 21
}

// A level edge just below row 9.
pub fn horizon() -> Picture {
  draw(200, 20, (_, y) => if y < 10 { 200 } else { 30 })
}

// Follows the horizon from the left, a few pixels above it.
pub fn along_horizon(to: Int, options: Options = Options {}, mode: Mode = :cling) -> Lasso {
  var tool = Lasso.new(horizon(), options)
  tool.click(at(0, 9))
  for x in 1..=to { tool.move_to(at(x, 7), mode) }
  tool.catch_up()
  tool
}

pub fn flat_ground(width: Int, height: Int) -> Picture { draw(width, height, (_, _) => 80) }

pub fn across_flat_ground(options: Options = Options {}) -> Lasso {
  var tool = Lasso.new(flat_ground(200, 41), options)
  tool.click(at(5, 20))
  for x in 6..=100 { tool.move_to(at(x, 20)) }
  tool.catch_up()
  tool
}
