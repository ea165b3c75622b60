// Checks when a side of the picture counts as an edge.

import lasso { AutoAnchors, Distance, Lasso, Mode, Options, Picture, Point, Window }
import ../src/helpers { at }
import ./hand { close_and_mask, distance, selected_pixels, traced, track_through }
import ./scenes { clicks_only, flat_ground, picture_of }

// This touches the left side of a picture of 120 by 300.
const bar = Window { left: 0, top: 50, right: 39, bottom: 249 }

fn expect_bar(selected: Set<Point>, object: Window) {
  expect selected.count(pixel => object.has(pixel)) >= 7990
  expect selected.all(pixel => distance(pixel, object.nearest(pixel)) <= 1)
}

// Where a point of the bar's picture is after some quarter turns.
fn turned(point: Point, turns: Int) -> Point {
  match turns {
    0 => point
    1 => at(299 - point.y, point.x)
    2 => at(119 - point.x, 299 - point.y)
    else => at(point.y, 119 - point.x)
  }
}

fn box_between(a: Point, b: Point) -> Window {
  Window { left: min(a.x, b.x), top: min(a.y, b.y), right: max(a.x, b.x), bottom: max(a.y, b.y) }
}

test "a bar that the border cuts off is selected, on any side" {
  turns = each(0..4)
  object = box_between(turned(at(0, 50), turns), turned(at(39, 249), turns))
  (width, height) = if turns % 2 == 0 { (120, 300) } else { (300, 120) }
  picture = picture_of(width, height, pixel => object.has(pixel))
  corners = [at(39, 150), at(39, 249), at(-5, 249), at(-5, 50), at(39, 50), at(39, 140)]
  track = track_through(corners.map(corner => turned(corner, turns)))
  options = Options { auto_anchors: AutoAnchors { early: each(true, false) } }
  expect_bar(traced(picture, track, options), object)
}

test "with a width, the part of a side that's in the band is an edge" {
  track =
    track_through([at(39, 150), at(39, 249), at(-5, 249), at(-5, 50), at(39, 50), at(39, 140)])
  expect_bar(traced(bar_picture(), track, Options { width: 4 }), bar)
}

fn bar_picture() -> Picture { picture_of(120, 300, pixel => bar.has(pixel)) }

test "a close runs along the border to a first anchor that's on it" {
  var tool = Lasso.new(bar_picture(), clicks_only)
  for point in [at(0, 50), at(39, 150), at(1, 249)] { tool.click(point) }
  expect_bar(selected_pixels(close_and_mask(edit tool)), bar)
}

fn outline_to(edit tool: Lasso, point: Point, mode: Mode = :cling) -> List<Point> {
  tool.move_to(point, mode)
  tool.catch_up()
  tool.outline()
}

test "a side is an edge from when it's pointed at, for as long as the window lasts" {
  var tool = Lasso.new(bar_picture(), clicks_only)
  tool.click(at(0, 50))
  around = outline_to(edit tool, at(1, 249))
  expect around.has(at(39, 150))
  expect outline_to(edit tool, at(0, 249)) == List.filled_by(200, i => at(0, 50 + i))

  along = outline_to(edit tool, at(1, 249))
  expect along.size == 200 and along.all(pixel => pixel.x <= 1)

  if each(true, false) {
    _ = outline_to(edit tool, at(1, 249), :straight)
  } else {
    tool.click(at(1, 249))
    tool.catch_up()
    expect tool.anchored() == along
    tool.back_up()
  }

  expect outline_to(edit tool, at(1, 249)) == around
}

test "a second click on the border, or a switch after the first, makes that side an edge" {
  var once = Lasso.new(bar_picture(), clicks_only)
  once.click(at(0, 50))
  var again = copy once
  if each(true, false) { again.click(at(0, 50)) } else { again.set_picture(bar_picture()) }

  around = outline_to(edit once, at(1, 249))
  expect around.size == 275 and around.map(pixel => pixel.x).max() == 39
  along = outline_to(edit again, at(1, 249))
  expect along.size == 200 and along.all(pixel => pixel.x is 0 | 1)
}

test "a corner makes edges of both its sides, and sides that are pointed at in turn add up" {
  var by_corner = Lasso.new(flat_ground(100, 100), clicks_only)
  by_corner.click(at(90, 5))
  var in_turn = copy by_corner
  expect outline_to(edit by_corner, at(5, 90)).size == 86

  by_corner.move_to(at(0, 0))
  along_both = outline_to(edit by_corner, at(5, 90))
  expect along_both.size == 189 and along_both.has(at(50, 0)) and along_both.has(at(0, 50))

  in_turn.move_to(at(0, 50))
  along_left = outline_to(edit in_turn, at(5, 90))
  expect along_left.size == 180 and along_left.all(pixel => pixel.y >= 5)

  in_turn.move_to(at(50, 0))
  expect outline_to(edit in_turn, at(5, 90)).size == 189
}

test "a side that's an edge stays one when the width changes" {
  var tool = Lasso.new(bar_picture(), clicks_only)
  tool.click(at(0, 50))
  tool.move_to(at(0, 249))
  along = outline_to(edit tool, at(1, 249))
  widths: List<Distance?> = [60, 3, none]
  for width in widths {
    tool.set_width(width)
    tool.catch_up()
    expect tool.outline() == along
  }
}

test "pointing at the border doesn't affect a lasso that shares the picture" {
  picture = bar_picture()
  var tool = Lasso.new(picture, clicks_only), other = Lasso.new(picture, clicks_only)
  tool.click(at(0, 50))
  other.click(at(0, 50))
  expect outline_to(edit tool, at(0, 249)).size == 200
  expect outline_to(edit other, at(1, 249)).has(at(39, 150))
}

test "the border counts on any budget, and trembling on and off it takes no more searching" {
  var quick = Lasso.new(bar_picture(), clicks_only)
  quick.click(at(0, 50))
  var slow = copy quick
  for x in [1, 0, 1] {
    _ = outline_to(edit quick, at(x, 249))
    slow.move_to(at(x, 249))
  }

  while not slow.is_caught_up() { slow.work(1) }
  expect slow.outline() == quick.outline()

  for i in 0..10 {
    slow.move_to(at(i % 2, 249))
    expect slow.work(100_000) == 200 and slow.outline().size == 200
  }
}

fn sky() -> Picture { picture_of(900, 600, pixel => pixel.y < 50) }

test "the top of the picture doesn't take a horizon until it's pointed at" {
  var tool = Lasso.new(sky(), clicks_only)
  tool.click(at(0, 49))
  horizon = outline_to(edit tool, at(899, 49))
  expect horizon.size == 900 and horizon.all(pixel => pixel.y is 49 | 50)

  tool.move_to(at(899, 0))
  expect outline_to(edit tool, at(899, 49)).has(at(450, 0))
}

test "a click at each corner of a sky selects it" {
  var tool = Lasso.new(sky(), clicks_only)
  for point in [at(0, 49), at(899, 49), at(899, 0), at(0, 0)] { tool.click(point) }
  expect 45_000 <= close_and_mask(edit tool).count() <= 45_900
}

// Both ends of this are beyond a picture of 12 by 12, so the border is often pointed at.
type Place = Int where -2 <= it <= 13

test "a route keeps off each side that isn't pointed at, unless its anchor is there" (
  first: (Place, Place),
  moves: [(Place, Place); 4],
) {
  picture = flat_ground(12, 12)
  var tool = Lasso.new(picture, clicks_only)
  var touched: List<Point> = [picture.bounds.nearest(at(first.0, first.1))]
  tool.click(touched[0])
  for (x, y) in moves {
    touched.push(picture.bounds.nearest(at(x, y)))
    for pixel in outline_to(edit tool, at(x, y)) {
      if pixel.x is 0 | 11 { expect touched.any(point => point.x == pixel.x) }
      if pixel.y is 0 | 11 { expect touched.any(point => point.y == pixel.y) }
    }
  }
}
