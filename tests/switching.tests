// Checks that the picture can be switched in the middle of an outline.

import lasso {
  AutoAnchors, DifferentSize, Distance, Lasso, Mask, Mode, Options, Picture, Point, Window,
}
import ../src/geometry { straight_line }
import ../src/helpers { at, draw, pixels_of, plain_band, plain_cost, plain_least_costs, priced_for }
import ./hand {
  Action, Session, act, close_and_mask, mask_of, send, small_widths, with_pictures, with_widths,
}
import ./scenes { clicks_only, flat_ground }

// Each has one level edge. A's is above the hand at y = 30, and B's is below it.
fn picture_a() -> Picture {
  draw(200, 60, (_, y) => if y < 20 { 50 } else { 200 })
}

fn picture_b() -> Picture {
  draw(200, 60, (_, y) => if y < 42 { 50 } else { 200 })
}

const start = Point { x: 10, y: 30 }
const end = Point { x: 190, y: 30 }

fn started(picture: Picture, width: Distance? = none) -> Lasso {
  var tool = Lasso.new(picture, Options { auto_anchors: none, width })
  tool.click(start)
  tool.catch_up()
  tool
}

fn across(picture: Picture, mode: Mode = :cling, width: Distance? = none) -> Lasso {
  var tool = started(picture, width)
  tool.move_to(end, mode)
  tool.catch_up()
  tool
}

fn switch(edit tool: Lasso, picture: Picture) {
  tool.set_picture(picture)
  tool.catch_up()
}

// The first and last rows that some pixels are in.
fn rows(pixels: [Point]) -> (Int?, Int?) {
  (pixels.map(pixel => pixel.y).min(), pixels.map(pixel => pixel.y).max())
}

test "the live route goes by the picture that was set last" {
  var tool = across(picture_a())
  first = tool.outline()
  expect first.size == 200 and rows(first) == (20, 30)

  switch(edit tool, picture_b())
  expect tool.outline().size == 202 and rows(tool.outline()) == (30, 41)

  for _ in 0..2 {
    switch(edit tool, picture_a())
    expect tool.outline() == first and tool.window() == across(picture_a()).window()
  }
}

test "a switch keeps what's anchored, and backing up doesn't undo it" {
  var tool = started(picture_a())
  tool.click(at(100, 30))
  tool.move_to(end)
  tool.catch_up()
  anchored = copy tool.anchored()
  expect anchored.size == 110 and rows(anchored) == (20, 30)

  switch(edit tool, picture_b())
  expect tool.anchored() == anchored
  expect tool.outline().size == 221 and rows(tool.outline()[110..]) == (30, 41)

  tool.back_up()
  tool.catch_up()
  expect tool.outline() == across(picture_b()).outline()
}

test "a straight route stays straight, and the next one that clings goes by the new picture" {
  var tool = across(picture_a(), :straight)
  switch(edit tool, picture_b())
  expect tool.outline() == List.filled_by(181, i => at(10 + i, 30)) and tool.window() is none

  tool.move_to(end)
  tool.catch_up()
  expect tool.outline() == across(picture_b()).outline()
}

test "an empty outline stays empty, and then starts on the new picture" {
  var tool = Lasso.new(picture_a(), clicks_only)
  switch(edit tool, picture_b())
  expect tool.outline().is_empty() and tool.window() is none

  tool.click(start)
  tool.move_to(end)
  tool.catch_up()
  expect tool.outline() == across(picture_b()).outline()
}

test "a closed outline keeps its mask, and goes by the new picture once it's opened" {
  var tool = started(picture_a())
  tool.click(end)
  tool.close(:straight)
  tool.catch_up()
  (outline, before) = (tool.outline(), mask_of(tool))
  expect before.count() == 1990

  tool.set_picture(picture_b())
  expect mask_of(tool).pixels == before.pixels
  tool.catch_up()
  expect tool.is_closed() and tool.outline() == outline and mask_of(tool).pixels == before.pixels

  tool.back_up()
  after = close_and_mask(edit tool)
  expect after.count() == 3980
  expect rows(pixels_of(after.bounds).filter(pixel => after.has(pixel))) == (20, 41)
}

test "a switch keeps the width and the trail" {
  var tool = across(picture_a(), width: 10)
  expect rows(tool.outline()) == (20, 30)

  switch(edit tool, picture_b())
  expect tool.outline() == straight_line(start, end) and tool.trail() == tool.outline()
  expect tool.window() == Window { left: 0, top: 20, right: 199, bottom: 40 }

  tool.set_width(11)
  tool.catch_up()
  expect tool.outline().size == 202 and rows(tool.outline()) == (30, 41)
}

test "a switch waits its turn, so an earlier click goes by the earlier picture" {
  var tool = started(picture_a())
  tool.click(end)
  tool.work(each(0, 1, 2000))
  switch(edit tool, picture_b())
  expect tool.anchored() == across(picture_a()).outline()
}

test "other lassos that share either picture aren't affected" {
  (a, b) = (picture_a(), picture_b())
  var tool = started(a), on_a = started(a), on_b = started(b)
  tool.move_to(end)
  tool.work(2000)
  var twin = copy tool
  tool.set_picture(b)
  on_a.move_to(end)
  on_b.move_to(end)
  while not [tool, twin, on_a, on_b].all(each => each.is_caught_up()) {
    tool.work(500)
    twin.work(500)
    on_a.work(500)
    on_b.work(500)
  }

  expect on_a.outline() == across(picture_a()).outline() and twin.outline() == on_a.outline()
  expect on_b.outline() == across(picture_b()).outline() and tool.outline() == on_b.outline()
}

test "letting go of a picture comes out of the budget, by its size" {
  var tool = Lasso.new(draw(128, 320, (_, _) => 0))
  tool.set_picture(draw(128, 320, (_, _) => 0))
  expect tool.work(100_000) == 10 + 2  // The switch and its move also take a step each.
}

test "a picture of another size is refused, and changes nothing" {
  (width, height) = each((199, 60), (200, 61), (60, 200))
  var tool = across(picture_a())
  tool.set_picture(draw(width, height, (_, _) => 0)) catch e {
    expect "{e}" == "a lasso on a 200 by 60 picture can't switch to a {width} by {height} one"
    expect tool.is_caught_up()
    tool.move_to(end)
    tool.catch_up()
    expect tool.outline() == across(picture_a()).outline()
    return
  }

  panic("it was accepted")
}

test "an empty or closed outline refuses another size too" {
  var tool = Lasso.new(flat_ground(100, 100), clicks_only)
  expect tool.set_picture(flat_ground(99, 100)) fails DifferentSize { .. }
  expect tool.outline().is_empty() and tool.is_caught_up()

  for point in [at(10, 10), at(50, 10), at(50, 50)] { tool.click(point, :straight) }
  tool.close(:straight)
  tool.catch_up()
  expect mask_of(tool).count() == 861
  expect tool.set_picture(flat_ground(99, 100)) fails DifferentSize { .. }
  expect tool.is_caught_up() and mask_of(tool).count() == 861
}

test "switches in a row each finish their own search" {
  (switches, steps) = each((1, 19_491), (3, 58_473))
  picture = flat_ground(100, 100)
  var tool = Lasso.new(picture, clicks_only)
  tool.click(at(10, 10))
  tool.move_to(at(90, 90))
  tool.catch_up()
  for _ in 0..switches { tool.set_picture(picture) }
  expect tool.work(1_000_000) == steps
}

test "a side that's an edge stays one, and a switch doesn't make it one for a hand inside" {
  (width, points_at_border) = (each<Distance?>(none, 40), each(true, false))
  var tool = started(picture_a(), width)
  tool.move_to(at(190, if points_at_border { 59 } else { 58 }))
  tool.move_to(end)
  tool.catch_up()
  window = tool.window()

  switch(edit tool, flat_ground(200, 60))
  expect tool.outline().any(pixel => pixel.y is 0 | 59) == points_at_border
  expect tool.window() == window
}

test "a switch keeps a window that an overshoot has grown" {
  var tool = across(picture_a())
  tool.move_to(at(20, 30))
  switch(edit tool, picture_b())
  expect tool.window() == picture_b().bounds
}

// The hand follows A's edge, and the lasso is given a picture after each move.
fn anchors_while_switching(pictures: [Picture]) -> List<Point> {
  var tool = Lasso.new(picture_a())
  tool.click(at(5, 20))
  for x in 6..=150 {
    tool.move_to(at(x, 20))
    for picture in pictures { tool.set_picture(picture) }
  }

  tool.catch_up()
  tool.anchors()
}

test "switching doesn't put an automatic anchor off, so long as the route comes back" {
  usual = anchors_while_switching([])
  expect usual.size > 10 and anchors_while_switching([picture_a()]) == usual

  // A fainter edge in the same place has other tolls, and gives the same route.
  expect anchors_while_switching([draw(200, 60, (_, y) => if y < 20 { 50 } else { 90 })]) == usual

  // This edge is near enough to take every route that's long enough to be anchored.
  rival = draw(200, 60, (_, y) => if y < 22 { 50 } else { 200 })
  expect anchors_while_switching([rival, picture_a()]) == usual
}

test "a switch lays no anchor, even if it brings back a route that the pointer has left behind" {
  var tool = Lasso.new(picture_a(), Options { auto_anchors: AutoAnchors { early: false } })
  tool.click(start)
  tool.move_to(at(100, 30))
  tool.move_to(start)
  tool.set_picture(picture_b())
  tool.move_to(end)
  switch(edit tool, picture_a())
  expect tool.anchors() == [start]

  tool.move_to(at(191, 30))
  tool.catch_up()
  expect tool.anchors().size == 2
}

fn is_within(radius: Int, pixel: Point) -> Bool {
  (pixel.x - 150).pow(2) + (pixel.y - 150).pow(2) <= radius * radius
}

fn beside_orange(degrees: Int) -> Point {
  angle = F64(degrees).to_radians()
  at(
    (150.0 + 103.0 * angle.cos()).round().to_int_clamped(0, 299),
    (150.0 + 103.0 * angle.sin()).round().to_int_clamped(0, 299),
  )
}

// Traces the lower half on one picture, and the upper half on a second if there is one.
fn orange_by(first: Picture, second: Picture?) -> Mask {
  var tool = Lasso.new(first)
  tool.click(at(250, 150))
  for degrees in 2..=178 by 2 { tool.move_to(beside_orange(degrees)) }
  tool.click(at(50, 150))
  if second is some(picture) { tool.set_picture(picture) }
  for degrees in 182..=358 by 2 { tool.move_to(beside_orange(degrees)) }
  close_and_mask(edit tool)
}

test "an orange that no one channel shows is selected by switching halfway around" {
  red = draw(300, 300, (x, y) => if is_within(100, at(x, y)) or y < 150 { 200 } else { 60 })
  green = draw(300, 300, (x, y) => if is_within(100, at(x, y)) or y >= 150 { 100 } else { 30 })
  orange = pixels_of(red.bounds).filter(pixel => is_within(100, pixel))
  expect orange.size == 31_417

  mask = orange_by(red, green)
  expect orange.all(pixel => mask.has(pixel))
  expect pixels_of(red.bounds).all(pixel => is_within(102, pixel) or not mask.has(pixel))

  for channel in [red, green] {
    partial = orange_by(channel, none)
    expect orange.count(pixel => not partial.has(pixel)) > 13_000
  }
}

fn actions_of(session: Session) -> List<Action> {
  actions = with_widths(session.actions(), small_widths, session.seed)
  with_pictures(actions, session.sample.picture().bounds, session.seed)
}

test "after a switch, the live route is the cheapest by the new picture" (session: Session) {
  var tool = session.lasso(), width: Distance? = none, aims = List<Point>()
  for action in actions_of(session) {
    act(edit tool, edit aims, action)
    if action is :set_width(next) { width = next }
    :set_picture(picture) = action else continue
    window = tool.window() else continue

    route = tool.outline()[tool.anchored().size - 1..]
    priced = priced_for(picture, route[0], aims)
    band = width.map(reach => plain_band(picture.bounds, tool.trail(), reach))
    least = plain_least_costs(priced, window, route[0], band)
    expect plain_cost(priced, route) == least.get(route[route.size - 1])
  }
}

test "a switch never changes what's anchored, the trail or the mask" (session: Session) {
  var tool = session.lasso()
  for action in actions_of(session) {
    before = copy tool
    send(edit tool, action)
    tool.catch_up()
    if action is :set_picture(_) {
      expect tool.anchors() == before.anchors() and tool.anchored() == before.anchored()
      expect tool.trail() == before.trail() and tool.mask()?.pixels == before.mask()?.pixels
    }
  }
}
