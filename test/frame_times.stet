// Checks that a budget limits time, and not only a count. Whatever fills a frame's budget on a
// 24-megapixel picture, that frame may not take much longer than one that's spent searching.

import error
import lasso { AutoAnchors, Lasso, Options, Picture, Point }
import random

const steps_per_frame = 100_000

// Frames take up to about twice as long as usual. Work that went uncounted made it 17 to 70 times.
const greatest_ratio = 8

const center = Point { x: 3000, y: 2000 }

// How long each frame takes until the lasso has caught up. Each time is the best of three runs, so
// that whatever else the machine is doing doesn't count.
fn frame_times(behind: Lasso) -> List<Duration> {
  var best = List<Duration>()
  for _ in 0..3 {
    var tool = copy behind, frame = 0
    while not tool.is_caught_up() {
      start = Clock.monotonic()
      tool.work(steps_per_frame)
      taken = Clock.monotonic() - start
      if frame == best.size { best.push(taken) } else { best[frame] = min(best[frame], taken) }
      frame += 1
    }
  }

  best
}

fn check(job: LogLine, times: [Duration], usual: Duration) {
  slowest = times.max() else fail error.other("{job}: there was nothing to do")
  Console.print("{job}: {times.size} frames, the slowest {slowest}")
  if slowest > usual * greatest_ratio {
    fail error.other("{job}: a frame took {slowest}, and one of searching takes {usual}")
  }
}

fn main() {
  var rng = random.new(1)
  picture = Picture.new(6000, 4000, List.filled_by(6000 * 4000, _ => u8(100 + rng.below(8))))
  var tool = Lasso.new(picture)
  tool.click(center)
  tool.move_to(Point { x: 5900, y: 3900 })
  searching = frame_times(tool)
  usual = searching.sorted()[searching.size / 2]
  check("searching", searching, usual)

  // The search has been past all of these, so each one only has a long route to read out.
  tool.catch_up()
  for _ in 0..2000 {
    tool.move_to(Point { x: 5800 + rng.below(5), y: 3800 + rng.below(5) })
  }

  check("trembling far from the anchor", frame_times(tool), usual)

  tool = Lasso.new(picture)
  tool.click(center)
  for i in 0..20_000 { tool.move_to(Point { x: 5800, y: i % 4000 }, :straight) }
  check("swinging a straight segment", frame_times(tool), usual)

  tool = Lasso.new(picture)
  tool.click(center)
  for _ in 0..10_000 {
    tool.click(Point { x: 0, y: 0 }, :straight)
    tool.back_up()
  }

  check("anchoring and backing up", frame_times(tool), usual)

  // Each of these takes one step, so none may look through the rest of the queue.
  tool = Lasso.new(picture)
  tool.click(center)
  for _ in 0..100_000 { tool.move_to(center) }
  check("resting behind a long queue", frame_times(tool), usual)

  tool = Lasso.new(picture)
  tool.click(center)
  for _ in 0..4_000_000 { tool.move_to(center) }
  tool.back_up()
  check("skipping a long rest", frame_times(tool), usual)

  // Each click starts a search that's over almost at once.
  tool = Lasso.new(Picture.new(2, 1, [0, 255]), Options { margin: 1 })
  for i in 0..50_000 { tool.click(Point { x: i % 2, y: 0 }) }
  check("starting searches", frame_times(tool), usual)

  check_bands(picture, usual)
  check_switches(picture, usual)
  check_watch(usual)
}

// On flat ground each of these moves shows another route, so the lasso has all that it can keep to
// compare it with. Neither hand goes far enough to lay an anchor.
fn check_watch(usual: Duration) {
  flat = Picture.new(6000, 4000, List.filled(6000 * 4000, u8(0)))
  options = Options { auto_anchors: AutoAnchors { early: false } }
  for (x, moves) in [(center.x - 4, 100_000), (5000, 1000)] {
    var tool = Lasso.new(flat, options), rng = random.new(3)
    tool.click(center)
    tool.move_to(Point { x: x + 9, y: center.y })
    tool.catch_up()
    for _ in 0..moves {
      tool.move_to(Point { x: x + rng.below(9), y: center.y - 4 + rng.below(9) })
    }

    check("wandering around x = {x}", frame_times(tool), usual)
  }
}

fn check_switches(picture: Picture, usual: Duration) {
  flat = Picture.new(6000, 4000, List.filled(6000 * 4000, u8(0)))
  var tool = Lasso.new(picture)
  tool.click(center)
  tool.move_to(Point { x: 4000, y: 3000 })
  tool.set_picture(flat)
  check("dropping a large search for a switch", frame_times(tool), usual)

  tool = Lasso.new(picture, Options { margin: 1 })
  tool.click(center)
  for i in 0..1000 {
    tool.set_picture(if i % 2 == 0 { flat } else { picture })
  }

  check("switching back and forth", frame_times(tool), usual)
}

fn check_bands(picture: Picture, usual: Duration) {
  var tool = Lasso.new(picture, Options { width: 10 })
  tool.click(center)
  for i in 1..=400 {
    tool.move_to(Point { x: center.x - 7 * i, y: center.y - 5 * i })
  }

  check("tracing with a width", frame_times(tool), usual)

  tool.catch_up()
  tool.set_width(1_000_000)
  tool.move_to(Point { x: 5998, y: 3998 })
  check("a band of the whole picture", frame_times(tool), usual)

  // After the first move, each pixel of the trail only has a long column to check.
  tool = Lasso.new(picture, Options { width: 1000, auto_anchors: none })
  tool.click(center)
  for i in 1..=8 { tool.move_to(Point { ..center, x: center.x + i % 2 * 500 }) }
  check("going back over a wide band", frame_times(tool), usual)

  // The corners that each pixel marks are far apart, and seldom near the last one's.
  tool = Lasso.new(picture, Options { width: 1_000_000, auto_anchors: none })
  tool.click(center)
  var rng = random.new(2)
  for i in 0..100 {
    tool.move_to(Point { x: 2000 + rng.below(2000), y: 1000 + i % 2 * 2000 })
  }

  tool.move_to(center)
  tool.catch_up()
  tool.set_width(700)
  check("narrowing the band of a scribble", frame_times(tool), usual)

  // This leaves a trail of 6 million pixels, which a new width then has to go through again.
  tool = Lasso.new(Picture.new(6000, 3, List.filled(6000 * 3, u8(0))), Options {
    width: 2,
    auto_anchors: none,
  })

  tool.click(Point { x: 1, y: 1 })
  for i in 1..=1000 { tool.move_to(Point { x: 1 + i % 2 * 5997, y: 1 }) }
  tool.set_width(1)
  tool.click(center)
  check("a very long trail", frame_times(tool), usual)
}
