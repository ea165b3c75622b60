// Runs the package on a 24-megapixel picture, checks its answers and prints how long it took.

import error
import lasso { Lasso, Options, Picture, Point }
import math { tau }
import random

const width = 6000
const height = 4000
const radius = 1800
const steps_per_frame = 100_000

data Frames { count: Int = 0, total: Duration = 0s, slowest: Duration = 0s }

fn Frames.run(edit self, edit tool: Lasso) {
  start = Clock.monotonic()
  tool.work(steps_per_frame)
  check(not tool.outline().is_empty(), "there's no outline")
  taken = Clock.monotonic() - start
  @count += 1
  @total += taken
  @slowest = max(@slowest, taken)
}

fn Frames.print(self, title: Str) {
  Console.print("{title}: {@count} frames, {@total / @count} each, the slowest {@slowest}")
}

fn check(is_right: Bool, problem: LogLine) {
  if not is_right { fail error.other(problem) }
}

fn is_within(reach: Int, x: Int, y: Int) -> Bool {
  (x - width / 2).pow(2) + (y - height / 2).pow(2) < reach * reach
}

fn around_disc(angle: F64, reach: Int) -> Point {
  Point {
    x: width / 2 + (F64(reach) * angle.cos()).to_int_clamped(-reach, reach),
    y: height / 2 + (F64(reach) * angle.sin()).to_int_clamped(-reach, reach),
  }
}

// The hand goes about 10 pixels a frame, and strays up to 8 from the edge. A second lasso follows
// it on a budget that's far too small.
fn trace_disc(picture: Picture, title: Str, options: Options) {
  var tool = Lasso.new(picture, options), slow = copy tool, frames = Frames {}, rng = random.new(2)
  tool.click(around_disc(0.0, radius))
  slow.click(around_disc(0.0, radius))
  for i in 1..1100 {
    pointer = around_disc(tau * F64(i) / 1100.0, radius + rng.below(17) - 8)
    tool.move_to(pointer)
    frames.run(edit tool)
    check(tool.is_caught_up(), "the lasso fell behind the hand")
    slow.move_to(pointer)
    slow.work(100)
  }

  frames.print(title)
  check(not slow.is_caught_up(), "the slow lasso never fell behind")
  while not slow.is_caught_up() { slow.work(7) }
  check(slow.outline() == tool.outline(), "the budget changed the outline")
  check(slow.anchors() == tool.anchors(), "the budget changed the anchors")
  check(slow.trail() == tool.trail(), "the budget changed the trail")

  tool.close()
  tool.catch_up()
  start = Clock.monotonic()
  mask = tool.mask() else fail error.other("there's no mask")
  Console.print("its mask: {Clock.monotonic() - start}")
  for y in 0..height {
    for x in 0..width {
      is_selected = mask.has(Point { x, y })
      check(is_selected or not is_within(radius - 2, x, y), "part of the disc was left out")
      check(not is_selected or is_within(radius + 2, x, y), "some background was selected")
    }
  }
}

// This is the largest search that there can be, since its window is the whole picture. It stops a
// pixel short of the corner, where it would make the sides cheaper edges than the disc.
fn jump_between_corners(picture: Picture) {
  var tool = Lasso.new(picture), frames = Frames {}
  tool.click(Point { x: 0, y: 0 })
  tool.move_to(Point { x: width - 2, y: height - 2 })
  while not tool.is_caught_up() { frames.run(edit tool) }
  check(tool.window() == picture.bounds, "the window isn't the whole picture")
  on_edge = tool.outline()
    .count(p => is_within(radius + 2, p.x, p.y) and not is_within(radius - 2, p.x, p.y))
  check(on_edge > 2 * radius, "the route didn't go around the disc")

  // Letting go of that search is work too.
  tool.click(Point { x: 5, y: 5 }, :straight)
  tool.move_to(Point { x: 9, y: 9 })
  frames.run(edit tool)
  frames.print("jumping between corners")
}

fn jump_along_border(picture: Picture) {
  var tool = Lasso.new(picture), frames = Frames {}
  tool.click(Point { x: 0, y: 0 })
  tool.move_to(Point { x: width - 1, y: height - 1 })
  while not tool.is_caught_up() { frames.run(edit tool) }
  strays = tool.outline().any(p => 0 < p.x < width - 1 and 0 < p.y < height - 1)
  check(not strays, "the route left the border")
  frames.print("jumping along the border")
}

// There's no edge to follow here. The second band is the largest that there can be.
fn cross_noise() {
  var rng = random.new(3)
  picture = Picture.new(width, height, List.filled_by(width * height, _ => u8(100 + rng.below(16))))
  var tool = Lasso.new(picture, Options { width: 10 }), frames = Frames {}
  tool.click(Point { x: 3000, y: 2000 })
  for i in 1..=400 {
    tool.move_to(Point { x: 3000 - 7 * i, y: 2000 - 5 * i })
    frames.run(edit tool)
    check(tool.is_caught_up(), "the lasso fell behind the hand")
  }

  frames.print("crossing noise with a width")
  frames = Frames {}
  tool.set_width(1_000_000)
  tool.move_to(Point { x: width - 2, y: height - 2 })
  while not tool.is_caught_up() { frames.run(edit tool) }
  check(tool.window() == picture.bounds, "the band isn't the whole picture")
  frames.print("jumping with a huge width")
}

fn main() {
  var rng = random.new(1)
  brightness = List.filled_by(width * height, i => {
    u8(rng.below(20) + if is_within(radius, i % width, i / width) { 150 } else { 70 })
  })

  start = Clock.monotonic()
  picture = Picture.new(width, height, brightness)
  Console.print("finding the edges: {Clock.monotonic() - start}")
  trace_disc(picture, "tracing a disc", Options {})
  trace_disc(picture, "tracing it with a width", Options { width: 10 })
  jump_between_corners(picture)
  jump_along_border(picture)
  cross_noise()
}
