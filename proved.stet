// Claims about several calls of a lasso. Each function makes the calls that a user would, and is
// proved for all of its arguments. Nothing runs them.

import ./lasso { Distance, Lasso, Mode, Options, Picture, Point, Rules, Steps }
import ./src/band { Band }
import ./src/geometry {
  Sides, Window, distance, is_chain, is_on_border, joins, sides_of, stays_in, straight_line,
}
import ./src/outline { Scope }
import ./src/router { band_route_is_cheapest, has_margin, is_cheapest_in_band, scope_for, task_for }
import ./src/task { route_is_cheapest, window_has_routes }

// With `nothing`, there can be any number of frames between two events.
pub type Input =
  | move(Point, Mode)
  | click(Point, Mode)
  | close(Mode)
  | back_up
  | set_width(Distance?)
  | set_picture(Picture)
  | nothing

// A budget may be 0, so there can be any number of events between frames.
pub data Frame { input: Input, budget: Steps }

// The same frame on two machines.
pub data TwinFrame { input: Input, budget_of_a: Steps, budget_of_b: Steps }

// Two lassos that get the same events show the same once they've caught up, whatever their budgets.
pub fn budgets_change_nothing(picture: Picture, options: Options, frames: [TwinFrame]) -> Bool {
  claim result

  var a = Lasso.new(picture, options), b = Lasso.new(picture, options)
  for frame in frames {
    invariant a.is_in_step_with(b)

    send(edit a, frame.input)
    send(edit b, frame.input)
    a.work(frame.budget_of_a)
    b.work(frame.budget_of_b)
  }

  if not a.is_caught_up() or not b.is_caught_up() { return true }
  a.outline() == b.outline()
    and a.anchored() == b.anchored()
    and a.anchors() == b.anchors()
    and a.trail() == b.trail()
    and a.window() == b.window()
    and a.is_closed() == b.is_closed()
    and a.mask()?.pixels == b.mask()?.pixels
}

// The lasso catches up in the end, on any budget but 0.
pub fn catches_up(edit tool: Lasso, budget: Steps) {
  require budget > 0
  claim terminates
  claim tool.is_caught_up()

  tool.work_until_caught_up(budget)
}

// A click that clings anchors a cheapest route from the last anchor, however far behind the lasso
// is.
pub fn click_anchors_cheapest(take tool: Lasso, point: Point) -> ProofOnly<Bool> {
  claim result

  before = caught_up(tool)
  if before.anchored().is_empty() or before.is_closed() { return proof_only(true) }
  tool.click(point)
  tool.catch_up()

  spec target = tool.rules().bounds.nearest(point)
  trail = trail_to(before, tool.anchored()[tool.anchored().size - 1])
  proof stretch_is_cheapest(before, trail, target)
  proof_only(adds_cheapest_stretch(before, tool, trail, target))
}

// So does a `close` that clings, to the first anchor.
pub fn close_anchors_cheapest(take tool: Lasso) -> ProofOnly<Bool> {
  claim result

  before = caught_up(tool)
  if before.anchored().is_empty() or before.is_closed() { return proof_only(true) }
  tool.close()
  tool.catch_up()

  target = before.anchored()[0]
  trail = trail_to(before, target)
  proof stretch_is_cheapest(before, trail, target)
  proof_only(tool.is_closed() and adds_cheapest_stretch(before, tool, trail, target))
}

// Neither a change of width nor a switch of pictures changes what's anchored or the mask, whatever
// came before and however far behind the lasso is.
pub fn settings_leave_anchors_alone(
  picture: Picture,
  options: Options,
  frames: [Frame],
  setting: Input,
) -> Bool {
  proved require setting is :set_width(_) | :set_picture(_)
  claim result

  var tool = Lasso.new(picture, options)
  for frame in frames {
    invariant tool.has_no_anchor_due()

    send(edit tool, frame.input)
    tool.work(frame.budget)
  }

  before = caught_up(tool)
  send(edit tool, setting)
  tool.catch_up()
  prove tool.state().has_anchors_of(before.state())
  tool.anchored() == before.anchored()
    and tool.anchors() == before.anchors()
    and tool.is_closed() == before.is_closed()
    and tool.mask()?.pixels == before.mask()?.pixels
}

// While the pointer stays less than half of `steady_for` from where it was at a `back_up`, no
// anchor comes back by itself.
pub fn removed_anchors_stay_away(take tool: Lasso, frames: [Frame]) -> Bool {
  proved require every frame in frames { stays_near(frame.input, tool.pointed_at(), tool.rules()) }
  claim result

  spec center = tool.pointed_at()
  tool.back_up()
  before = caught_up(tool)
  for frame in frames {
    invariant tool.is_held_at(center) and tool.outcome().has_anchors_of(before.state())
    invariant identical(tool.rules(), (old tool).rules())

    send(edit tool, frame.input)
    tool.work(frame.budget)
  }

  tool.catch_up()
  tool.anchored() == before.anchored() and tool.anchors() == before.anchors()
}

spec fn stays_near(input: Input, center: Point, rules: Rules) -> Bool {
  match input {
    :move(point, _) => if rules.auto_anchors is some(rule) {
      2 * distance(rules.bounds.nearest(point), center) < rule.steady_for
    }
    :set_width(_) | :set_picture(_) | :nothing => true
    :click(_, _) | :close(_) | :back_up => false
  }
}

// A live route that clings is the cheapest by the picture that was set last, whatever has happened
// before or since. Only a picture of another size doesn't count.
pub fn route_goes_by_last_picture(
  first: Picture,
  options: Options,
  frames: [Frame],
) -> ProofOnly<Bool> {
  claim result

  var tool = Lasso.new(first, options), last = first
  for frame in frames {
    invariant identical(tool.outcome().picture, last) and tool.rules().bounds == first.bounds

    if frame.input is :set_picture(next) and next.bounds == first.bounds { last = next }
    send(edit tool, frame.input)
    tool.work(frame.budget)
  }

  tool.catch_up()
  outline = tool.outline()
  if tool.is_closed() or outline.size <= tool.anchored().size { return proof_only(true) }
  route = outline[tool.anchored().size - 1..]
  proof_only(if tool.is_clinging() { is_cheapest_by(last, route, tool) })
}

// Whether route is the cheapest by picture, in the tool's band or else its window.
spec fn is_cheapest_by(picture: Picture, route: [Point], tool: Lasso) -> Bool {
  scope = tool.state().scope else return false
  if route.is_empty() or tool.window() != scope.window { return false }
  match tool.state().band() {
    some(band) => is_cheapest_in_band(picture, scope.border, route, band)
    none => task_for(picture, scope, route[0], none).picture.is_cheapest(route, scope.window)
  }
}

// No side pulls on a hand that keeps off the border, even if an automatic anchor lands there. The
// next claim doesn't say that, since it allows the last anchor's sides.
pub fn border_waits_to_be_pointed_at(picture: Picture, options: Options, frames: [Frame]) -> Lasso {
  require frames.all(frame => keeps_off_border(frame.input, picture.bounds))
  claim result.has_kept_off_border()

  var tool = Lasso.new(picture, options)
  for frame in frames {
    send(edit tool, frame.input)
    tool.work(frame.budget)
  }

  tool
}

fn keeps_off_border(input: Input, bounds: Window) -> Bool {
  not (input is :move(point, _) | :click(point, _) and is_on_border(bounds.nearest(point), bounds))
}

// A side never pulls unless it has been pointed at, or the last anchor is on it.
pub fn sides_wait_to_be_pointed_at(
  picture: Picture,
  options: Options,
  frames: [Frame],
  sides: Sides,
) -> Lasso {
  proved require every frame in frames { only_points_at(sides, frame.input, picture.bounds) }
  claim result.has_only_pointed_at(sides)

  var tool = Lasso.new(picture, options)
  for frame in frames {
    send(edit tool, frame.input)
    tool.work(frame.budget)
  }

  tool
}

spec fn only_points_at(sides: Sides, input: Input, bounds: Window) -> Bool {
  if input is :move(point, _) | :click(point, _) {
    sides.covers(sides_of(bounds.nearest(point), bounds))
  }
}

fn send(edit tool: Lasso, input: Input) {
  claim every center: Point {
    if (old tool).is_held_at(center) and stays_near(input, center, tool.rules()) {
      tool.is_held_at(center) and tool.outcome().has_anchors_of((old tool).outcome())
    }
  }

  claim every sides: Sides {
    if (old tool).has_only_pointed_at(sides) and only_points_at(sides, input, tool.rules().bounds) {
      tool.has_only_pointed_at(sides)
    }
  }

  claim if (old tool).has_kept_off_border() and keeps_off_border(input, tool.rules().bounds) {
    tool.has_kept_off_border()
  }

  match input {
    :move(point, mode) => tool.move_to(point, mode)
    :click(point, mode) => tool.click(point, mode)
    :close(mode) => tool.close(mode)
    :back_up => tool.back_up()
    :set_width(width) => tool.set_width(width)
    :set_picture(picture) => tool.set_picture(picture) catch _ {}  // A refusal changes nothing.
    :nothing => {}
  }
}

fn caught_up(take tool: Lasso) -> Lasso {
  tool.catch_up()
  tool
}

// The trail, if there is one, and then the straight segment from its end to target.
fn trail_to(tool: Lasso, target: Point) -> List<Point> {
  trail = tool.trail()
  last = trail.last() else return []
  trail + straight_line(last, target)[1..]
}

// Whether after has anchored a route from before's last anchor to target, and that's the cheapest
// in a window that leaves the margin around both. With a width, it's the cheapest in the band of
// trail. A side is an edge just if it was one for the live route, or target is on the border and
// either end is on that side.
spec fn adds_cheapest_stretch(before: Lasso, after: Lasso, trail: [Point], target: Point) -> Bool {
  from = before.anchored().last() else return false
  if not before.anchored().is_prefix_of(after.anchored()) { return false }
  stretch = after.anchored()[before.anchored().size - 1..]
  (rules, picture) = (before.rules(), before.state().picture)
  earlier = before.state().scope?.border else Sides {}
  border = if is_on_border(target, rules.bounds) {
    earlier.joined_with(sides_of(from, rules.bounds)).joined_with(sides_of(target, rules.bounds))
  } else {
    earlier
  }

  if before.state().width is some(width) {
    return joins(stretch, from, target)
      and is_cheapest_in_band(picture, border, stretch, Band { trail, width })
  }

  joins(stretch, from, target) and any window: Window {
    task_for(picture, Scope { window, border }, from, none).picture.is_cheapest(stretch, window)
      and has_margin(window, from, rules.margin, rules.bounds)
      and has_margin(window, target, rules.margin, rules.bounds)
  }
}

proof fn stretch_is_cheapest(tool: Lasso, trail: [Point], target: Point) {
  spec (rules, picture) = (tool.rules(), tool.state().picture)
  spec start = tool.anchored()[tool.anchored().size - 1]

  require tool.anchored().size > 0, rules.bounds.has(target)
  require if tool.state().width is some(width) {
    trail.last() == target
      and trail.size <= 1 << 50
      and is_chain(trail)
      and stays_in(trail, rules.bounds)
      and distance(trail[0], start) <= width
  }

  spec band = if tool.state().width is some(width) { some(Band { trail, width }) } else { none }
  spec bounds = rules.bounds
  spec scope = scope_for(bounds, rules.margin, start, target, tool.state().scope, band?.box(bounds))
  spec task = task_for(picture, scope, start, band)
  spec route = task.route_to(target)
  claim joins(route, start, target) and match band {
    some(near) => is_cheapest_in_band(picture, scope.border, route, near)
    none => task.picture.is_cheapest(route, scope.window)
  }

  if band is some(near) {
    band_route_is_cheapest(picture, scope, near, start, target)
  } else {
    window_has_routes(task, target)
    route_is_cheapest(task, target)
  }
}
