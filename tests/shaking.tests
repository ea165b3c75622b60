// Checks that anchors keep coming when the hand shakes, though the route flips about with it.

import lasso { Distance, Lasso, Mask, Options, Picture, Point, Window }
import math { tau }
import random
import ../src/helpers { at, draw, pixels_of }
import ./hand { Course, close_and_mask, distance, track_through }

fn sway(i: Int, period: Int = 20) -> Int {
  (tau * F64(i) / F64(period)).sin().round().to_int_clamped(-1, 1)
}

fn zigzag(i: Int) -> Int {
  if i % 2 == 0 { 1 } else { -1 }
}

// A square that's drawn with a pen of 3.
fn pen_frame() -> Picture {
  draw(260, 260, (x, y) => if 98 <= distance(at(x, y), at(130, 130)) <= 100 { 0 } else { 255 })
}

// The hand goes around the middle of the ink, with a move every few pixels. off says how far it
// strays at each pixel.
fn around_frame(picture: Picture, width: Distance?, stride: Int, off: fn(Int) -> Int) -> Mask {
  track =
    track_through([at(130, 31), at(229, 31), at(229, 229), at(31, 229), at(31, 31), at(129, 31)])
  var tool = Lasso.new(picture, Options { width })
  tool.click(track[0])
  for i in stride..track.size by stride {
    Point { x, y } = track[i]
    tool.move_to(if y is 31 | 229 { at(x, y + off(i)) } else { at(x + off(i), y) })
  }

  close_and_mask(edit tool)
}

test "a shaky hand selects a shape that's drawn with a pen" {
  set_time_limit(120s)
  (width, sways) = (each<Distance?>(none, 4, 10), each(true, false))
  mask = around_frame(pen_frame(), width, 1, i => if sways { sway(i) } else { zigzag(i) })
  expect 38_000 <= mask.count() <= 41_300
  expect pixels_of(Window { left: 34, top: 34, right: 226, bottom: 226 })
    .all(pixel => mask.has(pixel))
}

test "so does a quicker hand that strays off the ink" {
  set_time_limit(120s)
  (picture, width) = (pen_frame(), each<Distance?>(none, 4, 10))
  for seed in 0..50 {
    var rng = random.new(seed)
    expect 38_000 <= around_frame(picture, width, 3, _ => rng.below(5) - 2).count() <= 41_300
  }
}

test "a swaying hand selects a sky after a click on the border" {
  set_time_limit(120s)
  picture = draw(900, 600, (_, y) => if y < 50 { 160 } else { 80 })
  var tool = Lasso.new(picture, Options { width: each(none, 10) })
  tool.click(at(899, 49))
  for point in track_through([at(899, 49), at(899, 0), at(0, 0), at(0, 49)])[1..] {
    tool.move_to(point)
  }

  tool.click(at(0, 49))
  for i in 0..=899 { tool.move_to(at(i, 49 + sway(i))) }
  tool.catch_up()
  expect distance(tool.anchored()[tool.anchored().size - 1], at(899, 49)) <= 200
  expect 44_900 <= close_and_mask(edit tool).count() <= 46_000
}

type Ground = flat | edge | pen_line
type Shake = zigzag | sway | random_across | random_all_ways
type Degrees = Int where 0 <= it < 360
type Thickness = Int where 1 <= it <= 12
type Period = Int where 4 <= it <= 40

// How far the hand goes with each move, in quarters of a pixel.
type Pace = Int where 1 <= it <= 20

const side = 700

fn picture_along(course: Course, ground: Ground, thickness: Int) -> Picture {
  (sin, cos) = (course.angle.sin(), course.angle.cos())
  draw(side, side, (x, y) => {
    across = F64(y - side / 2) * cos - F64(x - side / 2) * sin
    is_dark = match ground {
      :flat => false
      :edge => across > 0.5
      :pen_line => -F64(thickness) < 2.0 * across <= F64(thickness)
    }

    if is_dark { 40 } else { 220 }
  })
}

test "anchors keep coming along an edge, a pen line or flat ground, however the hand shakes" (
  ground: Ground,
  thickness: Thickness,
  degrees: Degrees,
  shake: Shake,
  period: Period,
  pace: Pace,
  has_width: Bool,
  seed: u16,
) {
  set_time_limit(120s)
  course = Course { side, angle: F64(degrees).to_radians() }
  var rng = random.new(seed)
  var tool = Lasso.new(picture_along(course, ground, thickness), Options {
    width: if has_width { 10 } else { none },
  })

  // On flat ground the route swings with the hand, and it takes more moves for one to come back.
  greatest_lag = if ground == :flat { max(200, 100 * pace / 4) } else { 100 }
  tool.click(course.pixel(-320.0, 0.0))
  for i in 1..=4 * 640 / pace {
    (ahead, across) = match shake {
      :zigzag => (0, zigzag(i))
      :sway => (0, sway(i, period))
      :random_across => (0, rng.below(3) - 1)
      :random_all_ways => (rng.below(3) - 1, rng.below(3) - 1)
    }

    pointer = course.pixel(F64(i * pace) / 4.0 - 320.0 + F64(ahead), F64(across))
    tool.move_to(pointer)
    tool.catch_up()
    expect distance(tool.anchored()[tool.anchored().size - 1], pointer) <= greatest_lag
  }
}
