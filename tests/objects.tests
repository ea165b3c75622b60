// Traces all the way around objects, and checks that the mask is the object.

import lasso { Lasso, Options, Picture, Point, Window }
import ../src/geometry { straight_line }
import ../src/helpers { at, draw, pixels_of }
import ./hand { distance }

fn picture_of(width: Int, height: Int, is_object: fn(Point) -> Bool) -> Picture {
  draw(width, height, (x, y) => if is_object(at(x, y)) { 160 } else { 80 })
}

// Every pixel on the way from each corner to the next.
fn track_through(corners: [Point]) -> List<Point> {
  var track: List<Point> = [corners[0]]
  for i in 1..corners.size { track.extend(straight_line(corners[i - 1], corners[i])[1..]) }
  track
}

// The pixels that are selected by a click at the track's start, moves along it and a close.
fn traced(picture: Picture, track: [Point], options: Options = Options {}) -> Set<Point> {
  var tool = Lasso.new(picture, options)
  tool.click(track[0])
  for point in track[1..] { tool.move_to(point) }
  closed(tool)
}

fn closed(take tool: Lasso) -> Set<Point> {
  tool.close()
  tool.catch_up()
  mask = tool.mask() else panic("it's closed")
  Set.of(pixels_of(mask.bounds).filter(pixel => mask.has(pixel)))
}

// This touches the left side of a picture of 120 by 300.
const bar = Window { left: 0, top: 50, right: 39, bottom: 249 }

fn expect_bar(selected: Set<Point>, object: Window) {
  expect selected.count(pixel => object.has(pixel)) >= 7990
  expect selected.all(pixel => distance(pixel, object.nearest(pixel)) <= 1)
}

// Where a point of the bar's picture is after some quarter turns.
fn turned(point: Point, turns: Int) -> Point {
  match turns {
    0 => point
    1 => at(299 - point.y, point.x)
    2 => at(119 - point.x, 299 - point.y)
    else => at(point.y, 119 - point.x)
  }
}

fn box_between(a: Point, b: Point) -> Window {
  Window { left: min(a.x, b.x), top: min(a.y, b.y), right: max(a.x, b.x), bottom: max(a.y, b.y) }
}

test "a bar that the border cuts off is selected, on any side" {
  turns = each(0..4)
  object = box_between(turned(at(0, 50), turns), turned(at(39, 249), turns))
  (width, height) = if turns % 2 == 0 { (120, 300) } else { (300, 120) }
  picture = picture_of(width, height, pixel => object.has(pixel))
  corners = [at(39, 150), at(39, 249), at(-5, 249), at(-5, 50), at(39, 50), at(39, 140)]
  track = track_through(corners.map(corner => turned(corner, turns)))
  expect_bar(traced(picture, track), object)
}

test "a close runs along the border to a first anchor that's on it" {
  var tool =
    Lasso.new(picture_of(120, 300, pixel => bar.has(pixel)), Options { auto_anchors: none })
  for point in [at(0, 50), at(39, 150), at(1, 249)] { tool.click(point) }
  expect_bar(closed(tool), bar)
}
