// Checks that a width keeps the route near the hand.

import lasso { Distance, Lasso, Options, Picture, Point, Window }
import random
import ../src/geometry { straight_line }
import ../src/helpers {
  at, draw, pixels_of, plain_band, plain_box, plain_cost, plain_least_costs, priced_for,
}
import ./hand { Action, Session, act, caught_up, close_and_mask, send, small_widths, with_widths }
import ./scenes { across_flat_ground, flat_ground }

// A faint edge at y = 30, and a glaring one at y = 42.
fn two_edges() -> Picture {
  draw(200, 60, (_, y) => if y < 30 { 100 } else if y < 42 { 115 } else { 255 })
}

fn along_faint_edge(width: Distance?) -> Lasso {
  var tool = Lasso.new(two_edges(), Options { auto_anchors: none, width })
  tool.click(at(10, 30))
  tool.move_to(at(190, 30))
  tool
}

test "a stronger edge only takes the route if it's within the width" {
  for (width, window) in [
    (5, Window { left: 5, top: 25, right: 195, bottom: 35 }),
    (10, Window { left: 0, top: 20, right: 199, bottom: 40 }),
  ] {
    tool = caught_up(along_faint_edge(width))
    expect tool.outline() == List.filled_by(181, i => at(10 + i, 30)) and tool.window() == window
  }

  expect caught_up(along_faint_edge(11)).outline().map(pixel => pixel.y).max() == 41
  expect caught_up(along_faint_edge(none)).outline().map(pixel => pixel.y).max() == 41
  expect caught_up(along_faint_edge(none)).trail().is_empty()
}

test "each new width gives the route and the window that it would have had from the start" {
  var tool = caught_up(along_faint_edge(11)), slow = along_faint_edge(11)
  widths: List<Distance?> = [5, none, 10]
  for width in widths {
    tool.set_width(width)
    tool.catch_up()
    direct = caught_up(along_faint_edge(width))
    expect tool.outline() == direct.outline() and tool.window() == direct.window()
    slow.set_width(width)
  }

  while not slow.is_caught_up() { slow.work(1) }
  expect slow.outline() == tool.outline() and slow.window() == tool.window()
  expect slow.trail() == tool.trail()
}

test "setting the width that will be in force does nothing" {
  var tool = caught_up(along_faint_edge(5))
  tool.set_width(5)
  expect tool.is_caught_up()

  tool.set_width(11)
  tool.set_width(5)
  expect caught_up(tool).window() == caught_up(along_faint_edge(5)).window()
}

fn on_flat_ground() -> Lasso {
  var tool = Lasso.new(flat_ground(100, 100), Options { auto_anchors: none, width: 2 })
  tool.click(at(10, 10))
  tool
}

test "the route goes around with the hand, until a straight move cuts the trail short" {
  var tool = on_flat_ground()
  for point in [at(10, 80), at(60, 80), at(60, 10)] { tool.move_to(point) }
  tool.catch_up()
  expect tool.trail().size == 191 and tool.outline().size == 181
  expect tool.outline().map(pixel => pixel.y).max() == 78

  tool.move_to(at(60, 10), :straight)
  tool.move_to(at(60, 10))
  tool.catch_up()
  expect tool.trail() == List.filled_by(51, i => at(10 + i, 10)) and tool.outline() == tool.trail()
}

test "a close keeps to the band, and backing up makes the trail straight" {
  var tool = on_flat_ground()
  tool.click(at(10, 80))
  for point in [at(60, 80), at(60, 10)] { tool.move_to(point) }
  mask = close_and_mask(edit tool)
  expect tool.outline().map(pixel => pixel.x).max() == 58 and tool.trail().is_empty()
  expect pixels_of(Window { left: 10, top: 13, right: 57, bottom: 77 })
    .all(pixel => mask.has(pixel))

  // The trail is that as soon as the anchor has gone, and doesn't wait for the new route.
  tool.back_up()
  if each(true, false) { tool.catch_up() } else { tool.work(1) }
  expect tool.trail().size == 71 and tool.trail() == straight_line(at(10, 80), at(60, 10))
}

test "a click that adds no anchor still starts the trail afresh" {
  var tool = on_flat_ground()
  tool.move_to(at(40, 10))
  tool.click(at(10, 10))
  tool.catch_up()
  expect tool.anchors().size == 1 and tool.trail() == [at(10, 10)]
  expect tool.window() == Window { left: 8, top: 8, right: 42, bottom: 12 }
}

test "an automatic anchor drops the part of the trail that it has left behind" {
  tool = across_flat_ground(Options { width: 3 })
  expect tool.anchors().last_items(2) == [at(59, 20), at(72, 20)]
  expect tool.trail() == straight_line(at(69, 20), at(100, 20))
}

test "a new width leads the trail in from the last anchor, and backing up doesn't undo it" {
  var tool = across_flat_ground(Options { width: 3 })
  tool.set_width(1)
  tool.catch_up()
  expect tool.trail().size == 35
  expect tool.trail()
    == [at(72, 20), at(71, 20), at(70, 20)] + straight_line(at(69, 20), at(100, 20))

  tool.back_up()
  tool.catch_up()
  expect tool.trail() == straight_line(at(59, 20), at(100, 20))
  expect tool.window() == Window { left: 58, top: 19, right: 101, bottom: 21 }
}

fn actions_of(session: Session) -> List<Action> {
  with_widths(session.actions(), small_widths, session.seed)
}

test "a route that clings is the cheapest that stays in the band" (session: Session) {
  picture = session.sample.picture()
  var width: Distance? = 1, aims = List<Point>()
  var tool = Lasso.new(picture, session.options(width))
  for action in actions_of(session) {
    (before, trail_before, earlier_aims) = (copy tool.anchored(), tool.trail(), copy aims)
    act(edit tool, edit aims, action)
    if action is :set_width(next) { width = next }

    if action is :click(_, :cling) | :close(:cling)
        and width is some(reach)
        and trail_before.last() is some(pointer) {
      stretch = tool.anchored()[before.size - 1..]
      end = stretch[stretch.size - 1]
      band = plain_band(picture.bounds, trail_before + straight_line(pointer, end), reach)
      expect_cheapest(priced_for(picture, stretch[0], earlier_aims + [end]), stretch, band)
    }

    if tool.window() is none or action is :click(_, _) { continue }
    band = plain_band(picture.bounds, tool.trail(), width else continue)
    route = tool.outline()[tool.anchored().size - 1..]
    expect_cheapest(priced_for(picture, route[0], aims), route, band)
    if tool.trail().size > 1 { expect tool.window() == plain_box(band) }
  }
}

fn expect_cheapest(picture: Picture, route: [Point], band: Set<Point>) {
  expect route.all(pixel => band.has(pixel))
  least = plain_least_costs(picture, picture.bounds, route[0], band)
  expect plain_cost(picture, route) == least.get(route[route.size - 1])
}

test "changing the width never changes what's anchored" (session: Session) {
  var tool = session.lasso()
  for action in actions_of(session) {
    (anchors, anchored) = (tool.anchors(), copy tool.anchored())
    send(edit tool, action)
    tool.catch_up()
    if action is :set_width(_) {
      expect tool.anchors() == anchors and tool.anchored() == anchored
    }
  }
}

test "however far behind the lasso is, its trail is the one after some event" (session: Session) {
  var quick = Lasso.new(session.sample.picture(), session.options(width: 1))
  var slow = copy quick, trails: List<List<Point>> = [[]], rng = random.new(session.seed)
  for action in actions_of(session) {
    send(edit quick, action)
    quick.catch_up()
    trails.push(quick.trail())
    send(edit slow, action)
  }

  while not slow.is_caught_up() {
    slow.work(1 + rng.below(10))
    trails.remove_range(0, trails.find(slow.trail()) else panic("no event left that trail"))
  }

  expect slow.trail() == quick.trail() and slow.outline() == quick.outline()
}

test "the search isn't started again for the same band, however that came about" {
  var tool = Lasso.new(two_edges(), Options { auto_anchors: none, width: 200 })
  tool.click(at(10, 5))
  tool.move_to(at(190, 5))
  first = tool.work(1_000_000)

  (first_action, second_action) = each<(Action, Action)>(
    (:set_width(1_000_000), :move(at(189, 5), :cling)),
    (:move(at(150, 5), :straight), :move(at(150, 6), :cling)),
    (:click(at(10, 5), :straight), :move(at(190, 5), :cling)),
  )

  send(edit tool, first_action)
  send(edit tool, second_action)

  // Making the band again, to see that it's the same, takes about 2,100 steps, and each route 181.
  // A new search would take 1,500 more just to prepare its window.
  expect first > 12_000 and tool.work(1_000_000) < 2600
}

test "going back over the trail only takes a few steps for each pixel" {
  var tool = caught_up(along_faint_edge(10))
  for x in [189, 190, 188, 190] {
    tool.move_to(at(x, 30))
    expect tool.work(1_000_000) <= tool.outline().size + 10
  }
}
