// Traces all the way around objects, and checks that the mask is the object.

import lasso { AutoAnchors, Distance, Lasso, Mode, Options, Picture, Point, Window }
import ../src/geometry { neighbors }
import ../src/helpers { at, draw, pixels_of }
import ./hand { close_and_mask, distance, selected_pixels, track_through }

fn picture_of(width: Int, height: Int, is_object: fn(Point) -> Bool) -> Picture {
  draw(width, height, (x, y) => if is_object(at(x, y)) { 160 } else { 80 })
}

// The pixels that are selected by a click at the track's start, moves along it and a close.
fn traced(picture: Picture, track: [Point], options: Options = Options {}) -> Set<Point> {
  var tool = Lasso.new(picture, options)
  tool.click(track[0])
  for point in track[1..] { tool.move_to(point) }
  selected_pixels(close_and_mask(edit tool))
}

// This touches the left side of a picture of 120 by 300.
const bar = Window { left: 0, top: 50, right: 39, bottom: 249 }

fn expect_bar(selected: Set<Point>, object: Window) {
  expect selected.count(pixel => object.has(pixel)) >= 7990
  expect selected.all(pixel => distance(pixel, object.nearest(pixel)) <= 1)
}

// Where a point of the bar's picture is after some quarter turns.
fn turned(point: Point, turns: Int) -> Point {
  match turns {
    0 => point
    1 => at(299 - point.y, point.x)
    2 => at(119 - point.x, 299 - point.y)
    else => at(point.y, 119 - point.x)
  }
}

fn box_between(a: Point, b: Point) -> Window {
  Window { left: min(a.x, b.x), top: min(a.y, b.y), right: max(a.x, b.x), bottom: max(a.y, b.y) }
}

test "a bar that the border cuts off is selected, on any side" {
  turns = each(0..4)
  object = box_between(turned(at(0, 50), turns), turned(at(39, 249), turns))
  (width, height) = if turns % 2 == 0 { (120, 300) } else { (300, 120) }
  picture = picture_of(width, height, pixel => object.has(pixel))
  corners = [at(39, 150), at(39, 249), at(-5, 249), at(-5, 50), at(39, 50), at(39, 140)]
  track = track_through(corners.map(corner => turned(corner, turns)))
  options = Options { auto_anchors: AutoAnchors { early: each(true, false) } }
  expect_bar(traced(picture, track, options), object)
}

test "with a width, the part of the border that's in the band is an edge" {
  track =
    track_through([at(39, 150), at(39, 249), at(-5, 249), at(-5, 50), at(39, 50), at(39, 140)])
  expect_bar(traced(bar_picture(), track, Options { width: 4 }), bar)
}

fn bar_picture() -> Picture { picture_of(120, 300, pixel => bar.has(pixel)) }

const clicks_only = Options { auto_anchors: none }

test "a close runs along the border to a first anchor that's on it" {
  var tool = Lasso.new(bar_picture(), clicks_only)
  for point in [at(0, 50), at(39, 150), at(1, 249)] { tool.click(point) }
  expect_bar(selected_pixels(close_and_mask(edit tool)), bar)
}

fn outline_to(edit tool: Lasso, point: Point, mode: Mode = :cling) -> List<Point> {
  tool.move_to(point, mode)
  tool.catch_up()
  tool.outline()
}

test "the border is an edge from when it's pointed at, for as long as the window lasts" {
  var tool = Lasso.new(bar_picture(), clicks_only)
  tool.click(at(0, 50))
  around = outline_to(edit tool, at(1, 249))
  expect around.has(at(39, 150))
  expect outline_to(edit tool, at(0, 249)) == List.filled_by(200, i => at(0, 50 + i))

  along = outline_to(edit tool, at(1, 249))
  expect along.size == 200 and along.all(pixel => pixel.x <= 1)

  if each(true, false) {
    _ = outline_to(edit tool, at(1, 249), :straight)
  } else {
    tool.click(at(1, 249))
    tool.catch_up()
    expect tool.anchored() == along
    tool.back_up()
  }

  expect outline_to(edit tool, at(1, 249)) == around
}

test "a border that's an edge stays one when the width changes" {
  var tool = Lasso.new(bar_picture(), clicks_only)
  tool.click(at(0, 50))
  tool.move_to(at(0, 249))
  along = outline_to(edit tool, at(1, 249))
  widths: List<Distance?> = [60, 3, none]
  for width in widths {
    tool.set_width(width)
    tool.catch_up()
    expect tool.outline() == along
  }
}

test "pointing at the border doesn't affect a lasso that shares the picture" {
  picture = bar_picture()
  var tool = Lasso.new(picture, clicks_only), other = Lasso.new(picture, clicks_only)
  tool.click(at(0, 50))
  other.click(at(0, 50))
  expect outline_to(edit tool, at(0, 249)).size == 200
  expect outline_to(edit other, at(1, 249)).has(at(39, 150))
}

test "the border counts on any budget, and trembling on and off it takes no more searching" {
  var quick = Lasso.new(bar_picture(), clicks_only)
  quick.click(at(0, 50))
  var slow = copy quick
  for x in [1, 0, 1] {
    _ = outline_to(edit quick, at(x, 249))
    slow.move_to(at(x, 249))
  }

  while not slow.is_caught_up() { slow.work(1) }
  expect slow.outline() == quick.outline()

  for i in 0..10 {
    slow.move_to(at(i % 2, 249))
    expect slow.work(100_000) == 200 and slow.outline().size == 200
  }
}

fn sky() -> Picture { picture_of(900, 600, pixel => pixel.y < 50) }

test "the top of the picture doesn't take a horizon until it's pointed at" {
  var tool = Lasso.new(sky(), clicks_only)
  tool.click(at(0, 49))
  horizon = outline_to(edit tool, at(899, 49))
  expect horizon.size == 900 and horizon.all(pixel => pixel.y is 49 | 50)

  tool.move_to(at(899, 0))
  expect outline_to(edit tool, at(899, 49)).has(at(450, 0))
}

test "a click at each corner of a sky selects it" {
  var tool = Lasso.new(sky(), clicks_only)
  for point in [at(0, 49), at(899, 49), at(899, 0), at(0, 0)] { tool.click(point) }
  expect 45_000 <= close_and_mask(edit tool).count() <= 45_900
}

// Both ends of this are beyond a picture of 12 by 12, so the border is often pointed at.
type Place = Int where -2 <= it <= 13

test "a route keeps off each side that isn't pointed at, unless its anchor is there" (
  first: (Place, Place),
  moves: [(Place, Place); 4],
) {
  picture = draw(12, 12, (_, _) => 80)
  var tool = Lasso.new(picture, clicks_only)
  var touched: List<Point> = [picture.bounds.nearest(at(first.0, first.1))]
  tool.click(touched[0])
  for (x, y) in moves {
    touched.push(picture.bounds.nearest(at(x, y)))
    for pixel in outline_to(edit tool, at(x, y)) {
      if pixel.x is 0 | 11 { expect touched.any(point => point.x == pixel.x) }
      if pixel.y is 0 | 11 { expect touched.any(point => point.y == pixel.y) }
    }
  }
}

// The edge runs between two pixels, so only those with neighbors on both sides of it may differ.
fn expect_object(selected: Set<Point>, bounds: Window, is_object: fn(Point) -> Bool) {
  wrong = pixels_of(bounds).filter(pixel => {
    selected.has(pixel) != is_object(pixel)
      and neighbors(pixel).all(other => is_object(other) == is_object(pixel))
  })

  // Like any sharp corner, one of the picture's may lose its pixel.
  expect wrong.count(pixel => pixel.x % bounds.right != 0 or pixel.y % bounds.bottom != 0) == 0
}

type Shape = disc | square
data Blob { shape: Shape, center: Point, radius: Int }

fn Blob.has(self, pixel: Point) -> Bool {
  match @shape {
    :disc => (pixel.x - @center.x).pow(2) + (pixel.y - @center.y).pow(2) <= @radius.pow(2)
    :square => distance(pixel, @center) <= @radius
  }
}

// A hand that goes once around the blob's edge, even where that's outside the picture. Both angles
// are in degrees.
fn Blob.track(self, start: Int, step: Int) -> List<Point> {
  List.filled_by(360 / step.abs(), i => {
    angle = F64(start + i * step).to_radians()
    reach = match @shape {
      :disc => F64(@radius)
      :square => F64(@radius) / max(angle.cos().abs(), angle.sin().abs())
    }

    at(
      @center.x + (reach * angle.cos()).round().to_int_clamped(-@radius, @radius),
      @center.y + (reach * angle.sin()).round().to_int_clamped(-@radius, @radius),
    )
  })
}

type Degrees = Int where 0 <= it < 360
type Octant = Int where 0 <= it < 8
type Offset = Int where -10 <= it <= 10

test "an object is selected whichever side or corner of the picture cuts it off" (
  shape: Shape,
  place: Octant,
  offset: (Offset, Offset),
  start: Degrees,
  is_clockwise: Bool,
) {
  set_time_limit(120s)

  // The blob keeps clear of the sides that don't cut it, since those would be rival edges.
  on_border = Blob { shape: :square, center: at(100, 100), radius: 100 }.track(45 * place, 360)[0]
  blob = Blob { shape, center: at(on_border.x + offset.0, on_border.y + offset.1), radius: 75 }
  picture = picture_of(201, 201, pixel => blob.has(pixel))
  selected = traced(picture, blob.track(start, if is_clockwise { 2 } else { -2 }))
  expect_object(selected, picture.bounds, pixel => blob.has(pixel))
}

test "pointing at one side doesn't make an edge of another that the object is near" {
  // The bottom cuts this off, and it stops a pixel short of the left side.
  blob = Blob { shape: :disc, center: at(56, 140), radius: 55 }
  selected = traced(picture_of(141, 141, pixel => blob.has(pixel)), blob.track(0, -2))
  expect_object(
    selected,
    Window { left: 0, top: 0, right: 140, bottom: 140 },
    pixel => blob.has(pixel),
  )
}

test "one click is enough for a small disc" {
  radius = each(12, 8)
  disc = Blob { shape: :disc, center: at(30, 30), radius }
  picture = picture_of(61, 61, pixel => disc.has(pixel))
  selected = traced(picture, disc.track(0, 10))
  core = pixels_of(picture.bounds).filter(pixel => Blob { ..disc, radius: radius - 1 }.has(pixel))
  expect core.count(pixel => selected.has(pixel)) == core.size
  expect selected.all(pixel => Blob { ..disc, radius: radius + 1 }.has(pixel))
}

test "one click is enough for the small part of a disc that shows in a corner" {
  disc = Blob { shape: :disc, center: at(0, 166), radius: 55 }
  picture = picture_of(161, 161, pixel => disc.has(pixel))
  expect_object(traced(picture, disc.track(0, -2)), picture.bounds, pixel => disc.has(pixel))
}

// README.md promises this from 13 pixels across.
type Radius = Int where 6 <= it <= 32

test "one click is enough for any object that isn't tiny" (
  shape: Shape,
  radius: Radius,
  start: Degrees,
  is_clockwise: Bool,
  is_quick: Bool,
) {
  blob = Blob { shape, center: at(35, 35), radius }
  picture = picture_of(71, 71, pixel => blob.has(pixel))
  step = if is_quick { 10 } else { 2 }
  selected = traced(picture, blob.track(start, if is_clockwise { step } else { -step }))
  expect_object(selected, picture.bounds, pixel => blob.has(pixel))
}

test "a width keeps the outline of a disc off the mortar of the wall behind it" {
  disc = Blob { shape: :disc, center: at(150, 150), radius: 100 }
  picture = draw(300, 300, (x, y) => {
    is_mortar = y % 24 < 3 or (x + y / 24 % 2 * 24) % 48 < 3
    if disc.has(at(x, y)) { 130 } else if is_mortar { 230 } else { 95 }
  })

  selected = traced(picture, disc.track(0, 2), Options { width: 4 })
  expect pixels_of(picture.bounds)
    .all(pixel => selected.has(pixel) or not Blob { ..disc, radius: 98 }.has(pixel))
  expect selected.all(pixel => Blob { ..disc, radius: 107 }.has(pixel))
  expect not traced(picture, disc.track(0, 2)).all(pixel => Blob { ..disc, radius: 120 }.has(pixel))
}
