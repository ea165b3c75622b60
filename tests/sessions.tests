// Checks the rules that must always hold on generated sessions, through the calls that a user has.

import lasso { Lasso, Options, Picture, Point }
import random
import ../src/helpers {
  at, pixels_of, plain_cost, plain_is_selected, plain_least_costs, plain_window, priced_for,
}
import ./hand { Session, act, distance, send, starts_with }

fn expect_unbroken(tool: Lasso, picture: Picture) {
  outline = tool.outline()
  expect outline.all(point => picture.bounds.has(point))
  expect plain_cost(picture, outline) is not none
  expect starts_with(outline, tool.anchored())
}

test "whatever the budget, the outline is unbroken and ends up the same" (session: Session) {
  picture = session.sample.picture()
  var quick = session.lasso(), slow = session.lasso(), rng = random.new(session.seed)
  for i, action in session.actions() {
    send(edit quick, action)
    quick.catch_up()

    send(edit slow, action)
    expect_unbroken(slow, picture)
    budget = rng.below(200)
    taken = slow.work(budget)
    expect taken == budget or (taken < budget and slow.is_caught_up())
    expect_unbroken(slow, picture)

    if i % 20 == 19 {
      while not slow.is_caught_up() { expect slow.work(1) == 1 }
    }

    if slow.is_caught_up() {
      expect slow.outline() == quick.outline() and slow.anchors() == quick.anchors()
      expect slow.window() == quick.window() and slow.is_closed() == quick.is_closed()
    }
  }
}

test "the route to the pointer is the cheapest in a window with a margin" (session: Session) {
  picture = session.sample.picture()
  var tool = session.lasso(), aims = List<Point>()
  for action in session.actions() {
    act(edit tool, edit aims, action)
    :move(point, :cling) = action else continue
    anchor = tool.anchors().last() else continue
    if tool.is_closed() { continue }

    pointer = picture.bounds.nearest(point)
    window = tool.window() else panic("a route that clings has a window")
    for pixel in pixels_of(picture.bounds) {
      is_near = min(distance(pixel, anchor), distance(pixel, pointer)) <= session.margin
      expect window.has(pixel) or not is_near
    }

    route = tool.outline()[tool.anchored().size - 1..]
    expect route.first() == anchor and route.last() == pointer
    expect route.all(pixel => window.has(pixel))
    priced = priced_for(picture, anchor, aims)
    expect plain_cost(priced, route) == plain_least_costs(priced, window, anchor).get(pointer)
  }
}

test "a move only anchors what was shown before, with the pointer nearer" (session: Session) {
  var tool = session.lasso(), shown = List<List<Point>>()
  for action in session.actions() {
    size_before = tool.anchored().size
    send(edit tool, action)
    tool.catch_up()
    outline = tool.outline()
    anchored = tool.anchored()
    if action is :move(_, _) and anchored.size > size_before {
      expect anchored.size - size_before >= session.min_stretch

      anchor = anchored[anchored.size - 1]
      gap = distance(anchor, outline[outline.size - 1])
      expect shown.any(earlier => {
        starts_with(earlier, anchored)
          and gap - distance(anchor, earlier[earlier.size - 1]) >= session.steady_for
      })
    }

    shown.push(outline)
  }
}

test "there's a mask just when the outline is closed, and it's what that encloses" (
  session: Session,
) {
  picture = session.sample.picture()
  var tool = session.lasso(), is_closed = false
  for action in session.actions() {
    if action is :close(_) and not tool.anchors().is_empty() { is_closed = true }
    if action == :back_up { is_closed = false }
    send(edit tool, action)
    tool.catch_up()
    expect (tool.mask() is not none) == is_closed

    if action is :close(_) and tool.mask() is some(mask) {
      outline = tool.outline()
      expect outline.first() == outline.last()
      expect pixels_of(picture.bounds)
        .all(pixel => mask.has(pixel) == plain_is_selected(outline, pixel))
    }
  }
}

test "a click where the pointer is anchors just what was on show" (session: Session) {
  var tool = session.lasso()
  for action in session.actions() {
    :click(point, mode) = action else {
      send(edit tool, action)
      continue
    }

    tool.move_to(point, mode)
    tool.catch_up()
    shown = tool.outline()
    tool.click(point, mode)
    tool.catch_up()
    if not shown.is_empty() { expect tool.anchored() == shown }
  }
}

test "a click or a close that clings anchors a cheapest stretch" (session: Session) {
  picture = session.sample.picture()
  var tool = session.lasso(), aims = List<Point>()
  for action in session.actions() {
    (before, was_closed, earlier) = (copy tool.anchored(), tool.is_closed(), tool.window())
    earlier_aims = aims
    act(edit tool, edit aims, action)
    from = before.last() else continue
    to = match action {
      :click(point, :cling) if not was_closed => picture.bounds.nearest(point)
      :close(:cling) if not was_closed => before[0]
      else => continue
    }

    // An anchored stretch has no window on show, so it's worked out here.
    window = plain_window(picture.bounds, session.margin, from, to, earlier)
    stretch = tool.anchored()[before.size - 1..]
    expect stretch.first() == from and stretch.last() == to
    expect stretch.all(pixel => window.has(pixel))
    priced = priced_for(picture, from, earlier_aims + [to])
    expect plain_cost(priced, stretch) == plain_least_costs(priced, window, from).get(to)
  }
}

test "going back over the same ground takes no more searching" (session: Session) {
  options = Options { margin: session.margin, auto_anchors: none }
  var tool = Lasso.new(session.sample.picture(), options)
  track =
    session.actions().filter_map(action => if action is :move(point, _) { point } else { none })
  tool.click(track.first() else return)

  // The first pass may outgrow some windows, and the second lets the last search take in all of it.
  for point in track + track { tool.move_to(point) }
  tool.catch_up()
  for point in track {
    tool.move_to(point)
    expect tool.work(100_000) == tool.outline().size  // That's just a step to read each pixel out.
  }
}
