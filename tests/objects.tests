// Traces all the way around objects, and checks that the mask is the object.

import lasso { Options, Point, Window }
import ../src/geometry { neighbors }
import ../src/helpers { at, draw, pixels_of }
import ./hand { distance, traced }
import ./scenes { picture_of }

// The edge runs between two pixels, so only those with neighbors on both sides of it may differ.
fn expect_object(selected: Set<Point>, bounds: Window, is_object: fn(Point) -> Bool) {
  wrong = pixels_of(bounds).filter(pixel => {
    selected.has(pixel) != is_object(pixel)
      and neighbors(pixel).all(other => is_object(other) == is_object(pixel))
  })

  // Like any sharp corner, one of the picture's may lose its pixel.
  expect wrong.count(pixel => pixel.x % bounds.right != 0 or pixel.y % bounds.bottom != 0) == 0
}

type Shape = disc | square
data Blob { shape: Shape, center: Point, radius: Int }

fn Blob.has(self, pixel: Point) -> Bool {
  match @shape {
    :disc => (pixel.x - @center.x).pow(2) + (pixel.y - @center.y).pow(2) <= @radius.pow(2)
    :square => distance(pixel, @center) <= @radius
  }
}

// A hand that goes once around the blob's edge, even where that's outside the picture. Both angles
// are in degrees.
fn Blob.track(self, start: Int, step: Int) -> List<Point> {
  List.filled_by(360 / step.abs(), i => {
    angle = F64(start + i * step).to_radians()
    reach = match @shape {
      :disc => F64(@radius)
      :square => F64(@radius) / max(angle.cos().abs(), angle.sin().abs())
    }

    at(
      @center.x + (reach * angle.cos()).round().to_int_clamped(-@radius, @radius),
      @center.y + (reach * angle.sin()).round().to_int_clamped(-@radius, @radius),
    )
  })
}

type Degrees = Int where 0 <= it < 360
type Octant = Int where 0 <= it < 8
type Offset = Int where -10 <= it <= 10

test "an object is selected whichever side or corner of the picture cuts it off" (
  shape: Shape,
  place: Octant,
  offset: (Offset, Offset),
  start: Degrees,
  is_clockwise: Bool,
) {
  set_time_limit(120s)

  // The blob's center is near a corner of the picture, or the middle of a side.
  on_border = Blob { shape: :square, center: at(100, 100), radius: 100 }.track(45 * place, 360)[0]
  blob = Blob { shape, center: at(on_border.x + offset.0, on_border.y + offset.1), radius: 75 }
  picture = picture_of(201, 201, pixel => blob.has(pixel))
  selected = traced(picture, blob.track(start, if is_clockwise { 2 } else { -2 }))
  expect_object(selected, picture.bounds, pixel => blob.has(pixel))
}

test "pointing at one side doesn't make an edge of another that the object is near" {
  // The bottom cuts this off, and it stops a pixel short of the left side.
  blob = Blob { shape: :disc, center: at(56, 140), radius: 55 }
  selected = traced(picture_of(141, 141, pixel => blob.has(pixel)), blob.track(0, -2))
  expect_object(
    selected,
    Window { left: 0, top: 0, right: 140, bottom: 140 },
    pixel => blob.has(pixel),
  )
}

test "one click is enough for a small disc" {
  radius = each(12, 8)
  disc = Blob { shape: :disc, center: at(30, 30), radius }
  picture = picture_of(61, 61, pixel => disc.has(pixel))
  selected = traced(picture, disc.track(0, 10))
  core = pixels_of(picture.bounds).filter(pixel => Blob { ..disc, radius: radius - 1 }.has(pixel))
  expect core.count(pixel => selected.has(pixel)) == core.size
  expect selected.all(pixel => Blob { ..disc, radius: radius + 1 }.has(pixel))
}

test "one click is enough for the small part of a disc that shows in a corner" {
  disc = Blob { shape: :disc, center: at(0, 166), radius: 55 }
  picture = picture_of(161, 161, pixel => disc.has(pixel))
  expect_object(traced(picture, disc.track(0, -2)), picture.bounds, pixel => disc.has(pixel))
}

// README.md promises this from 13 pixels across.
type Radius = Int where 6 <= it <= 32

test "one click is enough for any object that isn't tiny" (
  shape: Shape,
  radius: Radius,
  start: Degrees,
  is_clockwise: Bool,
  is_quick: Bool,
) {
  blob = Blob { shape, center: at(35, 35), radius }
  picture = picture_of(71, 71, pixel => blob.has(pixel))
  step = if is_quick { 10 } else { 2 }
  selected = traced(picture, blob.track(start, if is_clockwise { step } else { -step }))
  expect_object(selected, picture.bounds, pixel => blob.has(pixel))
}

test "a width keeps the outline of a disc off the mortar of the wall behind it" {
  disc = Blob { shape: :disc, center: at(150, 150), radius: 100 }
  picture = draw(300, 300, (x, y) => {
    is_mortar = y % 24 < 3 or (x + y / 24 % 2 * 24) % 48 < 3
    if disc.has(at(x, y)) { 130 } else if is_mortar { 230 } else { 95 }
  })

  selected = traced(picture, disc.track(0, 2), Options { width: 4 })
  expect pixels_of(picture.bounds)
    .all(pixel => selected.has(pixel) or not Blob { ..disc, radius: 98 }.has(pixel))
  expect selected.all(pixel => Blob { ..disc, radius: 107 }.has(pixel))
  expect not traced(picture, disc.track(0, 2)).all(pixel => Blob { ..disc, radius: 120 }.has(pixel))
}
