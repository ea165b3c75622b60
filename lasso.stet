// A selection outline that clings to the edges in a picture as the pointer moves.
//
// Tell a Lasso about each pointer event as it comes. Then, once a frame, call `work` with a budget
// and draw `outline()`. Events wait in a queue and none that matters is skipped, so the budget
// decides only how soon the outline is ready, and never what it is.
//
// This file has the public calls. Their options are in src/options.stet, and the code that handles
// each event is in src/events.stet.

pub module

part src/catching_up, src/events, src/lasso_proof, src/options, src/resting, src/rules

import ./src/band { Band }
import ./src/budget as budgets { draw_line, moves_skipped_per_step, pixels_freed_per_step, spend }
import ./src/geometry {
  Sides, distance, is_chain, is_on_border, joins, sides_of, stays_in, steps_between, straight_line,
}
import ./src/mask
import ./src/outline { Outline, Route, Scope }
import ./src/picture
import ./src/router { Router, scope_for, task_for }
import ./src/steadiness { Steadiness }
import ./src/trail { Trail, extended, led_in, trimmed }
import ./src/watch { Watch, rested_at, resting_makes_nothing_steady }
import ./src/work_left { RouteWork, WorkLeft }

pub type Point = geometry.Point
pub type Distance = geometry.Distance
pub type Window = geometry.Window
pub type Picture = picture.Picture
pub type BadPicture = picture.BadPicture
pub type Mask = mask.Mask

// A lasso was given a picture that isn't the size of its own.
pub data DifferentSize { expected: Window, given: Window }

pub DifferentSize is Shown {
  fn text(self) -> Text {
    "a lasso on a {@expected.width()} by {@expected.height()} picture can't switch to a "
      + "{@given.width()} by {@given.height()} one"
  }
}

// An amount of work. One step is about what it takes to visit one pixel.
pub type Steps = budgets.Steps

// How the outline gets from the last anchor to a point.
pub type Mode = cling | straight

pub type Lasso {
  router: Router,
  auto_anchors: AutoAnchors?,
  traced: Outline,  // This is as of the events that have been handled.
  trail: Trail,     // So is this.
  steadiness: Steadiness = Steadiness.new(),

  // Where the pointer was at the last `back_up`, until it has left there or clicked. No anchor is
  // laid by itself meanwhile.
  held_at: Point? = none,

  events: Deque<Event> = Deque(),
  events_done: Int = 0,        // How many have left the queue.
  runs: Deque<Run> = Deque(),  // The moves before each `back_up` that's waiting.

  // Where the newest event left the pointer, whether or not that has been handled.
  pointer: Aim = Aim { point: Point { x: 0, y: 0 }, mode: :cling },

  // The newest width, whether or not that has been handled.
  width: Distance?,
}
  claim @traced.bounds == @router.picture.bounds and @traced.bounds.has(@pointer.point)
  claim every event in @events {
    match event {
      :move(aim) | :click(aim) => @traced.bounds.has(aim.point)
      :back_up(pointer) => @traced.bounds.has(pointer)
      :set_picture(next) => next.bounds == @traced.bounds
      :close(_) | :set_width(_) => true
    }
  }

  claim @width == width_after(@trail.width, @events.items())

  claim @trail.mapper.bounds == @traced.bounds
  claim @trail.anchor
    == if @trail.width is none or @traced.is_closed { none } else { @traced.anchored.last() }
  claim @router.keeps_to(@trail.mapper.stencil)

  claim are_waiting(@runs.items(), @events.items(), @events_done)
  claim if @traced.live.scope is some(scope) { @traced.bounds.covers(scope.window) }
  claim match @events.last() {
    some(:move(aim)) | some(:click(aim)) => aim == @pointer
    some(:close(_)) => true
    some(:back_up(_)) | some(:set_width(_)) | some(:set_picture(_)) => false
    none => has_arrived(@traced, @trail, @router, @pointer)
  }

  // Each `back_up` can take away one anchor, and nothing else touches what's anchored.
  claim every pub method { @traced.keeps(old @traced, (old self).lasting_anchors()) }
  claim every pub method except [back_up] { @lasting_anchors() >= (old self).lasting_anchors() }
  claim every pub method { identical(@rules(), (old self).rules()) }
  claim every pub method except [set_picture] {
    identical(@outcome().picture, (old self).outcome().picture)
  }

  claim every pub method {
    if (old self).has_no_anchor_due() { @has_no_anchor_due() }
  }

pub fn Lasso.new(picture: Picture, options: Options = Options {}) -> Lasso {
  claim identical(result.rules(), Rules {
    bounds: picture.bounds,
    margin: options.margin,
    auto_anchors: options.auto_anchors,
  })

  claim result.outcome() == State { picture, width: options.width }
    and result.is_caught_up()
    and result.has_no_anchor_due()

  Lasso {
    router: Router.new(picture, options.margin),
    auto_anchors: options.auto_anchors,
    traced: Outline.new(picture.bounds),
    trail: Trail.new(picture.bounds, options.width),
    width: options.width,
  }
}

// The pointer has moved. Here and in `click`, a point outside the picture means its nearest pixel.
pub fn Lasso.move_to(edit self, point: Point, mode: Mode = :cling) {
  claim @pointer == Aim { point: @router.picture.bounds.nearest(point), mode }
  claim @outcome() == @rules().after((old self).outcome(), :move(@pointer))

  @pointer = Aim { point: @traced.bounds.nearest(point), mode }
  @events.push_back(:move(@pointer))
}

// Anchors the route to point. The first click starts the outline.
pub fn Lasso.click(edit self, point: Point, mode: Mode = :cling) {
  claim @pointer == Aim { point: @router.picture.bounds.nearest(point), mode }
  claim @outcome() == @rules().after((old self).outcome(), :click(@pointer))

  @pointer = Aim { point: @traced.bounds.nearest(point), mode }
  @events.push_back(:click(@pointer))
}

// Joins the last anchor to the first. Moves and clicks then leave the outline alone, until
// `back_up` opens it again. To keep the route to the pointer, click first.
pub fn Lasso.close(edit self, mode: Mode = :cling) {
  claim @outcome() == @rules().after((old self).outcome(), :close(mode))
    and @pointer == old @pointer

  @events.push_back(:close(mode))
}

// Removes the last anchor and the stretch that led to it. The route to the pointer then starts from
// the anchor before. Without its first anchor, the outline is empty again.
//
// No anchor is then laid by itself until there's a click, or the pointer has been half of
// `steady_for` from where it is now.
pub fn Lasso.back_up(edit self) {
  claim @lasting_anchors() == (old self).lasting_anchors() - 1
  claim @pointer == old @pointer
  claim @outcome() == @rules()
    .after(@rules().after((old self).outcome(), :back_up(@pointer.point)), :move(@pointer))

  @runs.push_back(@last_run())
  @events.push_back(:back_up(@pointer.point))
  @events.push_back(:move(@pointer))
}

// Sets how near to the pointer's trail a route has to stay, or with none lets it use the window.
// The route to the pointer is then found again, unless that's the width already.
pub fn Lasso.set_width(edit self, width: Distance?) {
  spec before = (old self).outcome()
  claim @pointer == old @pointer and @outcome().width == width
  claim @outcome()
    == if width == before.width {
      before
    } else {
      @rules().after(@rules().after(before, :set_width(width)), :move(@pointer))
    }

  claim if (old self).has_no_anchor_due() { @outcome().has_anchors_of(before) }

  proof only_set_width_changes_it(@rules(), @state(), @events.items())
  proof if (old self).has_no_anchor_due() {
    aiming_again_anchors_nothing(@rules(), @rules().after(before, :set_width(width)), @pointer)
  }

  if width == @width { return }
  @width = width
  @events.push_back(:set_width(width))
  @events.push_back(:move(@pointer))
}

// Makes every later route go by another picture of the same size, and finds the route to the
// pointer again.
pub fn Lasso.set_picture(edit self, picture: Picture) fails DifferentSize {
  spec before = (old self).outcome()
  claim fails == (picture.bounds != @rules().bounds) and @pointer == old @pointer
  claim if fails {
    identical(self, old self)
  } else {
    identical(@outcome().picture, picture)
      and @outcome() == @rules().after(State { ..before, picture }, :move(@pointer))
  }

  claim if (old self).has_no_anchor_due() { @outcome().has_anchors_of(before) }

  proof if @has_no_anchor_due() {
    aiming_again_anchors_nothing(@rules(), State { ..before, picture }, @pointer)
  }

  if picture.bounds != @traced.bounds {
    fail DifferentSize { expected: @traced.bounds, given: picture.bounds }
  }

  @events.push_back(:set_picture(Frozen.of(picture)))
  @events.push_back(:move(@pointer))
}

// Works on the waiting events for at most budget steps, and returns how many it took.
pub fn Lasso.work(edit self, budget: Steps) -> ignorable Steps {
  claim result == budget or (result < budget and @is_caught_up())

  // Any work brings the outcome nearer, and never changes it.
  claim if budget > 0 and not (old self).is_caught_up() {
    @work_left().is_less_than((old self).work_left())
  }

  claim @outcome() == (old self).outcome() and @pointer == old @pointer

  var left: Steps = budget
  while left > 0 and not @is_caught_up() {
    invariant @lasting_anchors() >= (old self).lasting_anchors()
    invariant @traced.keeps(old @traced, (old self).lasting_anchors())
    invariant if left == budget {
      identical(self, old self)
    } else {
      @work_left().is_less_than((old self).work_left())
    }

    // Wherever the budget runs out, the events that are left still lead to the same outcome.
    invariant @outcome() == (old self).outcome()
    decreases left

    spec before = self
    if not @skip_needless_moves() {
      left -= 1
    } else if @handle(@events[0], edit left) == :finished {
      finish_event(edit @events, edit @events_done, edit @runs)
    }

    // Skipping moves or finishing an event shortens the queue, and `handle` accounts for the rest.
    prove @work_left().is_less_than(before.work_left())
  }

  budget - left
}

// Handles all the waiting events, however long that takes.
pub fn Lasso.catch_up(edit self) {
  claim @is_caught_up() and @state() == (old self).outcome() and @pointer == old @pointer
  claim terminates

  @work_until_caught_up(Int.max_value())
}

// Whether every event has been handled, so that the search has finished.
pub fn Lasso.is_caught_up(self) -> Bool { @events.is_empty() }

// The whole chain of pixels from the first anchor to the pointer. Until the lasso has caught up, a
// straight line stands in for the part that it hasn't found yet.
pub fn Lasso.outline(self) -> List<Point> {
  claim is_chain(result) and stays_in(result, @router.picture.bounds)
  claim @anchored().is_prefix_of(result)

  // So a closed outline is the very chain that the mask is made from.
  claim if @state().is_closed or @anchored().is_empty() { result == @anchored() }
  claim if not @state().is_closed and result.size > 0 { result.last() == @pointer.point }
  claim if @is_caught_up() and not @is_closed() and result.size > 0 {
    result == @state().anchored + @state().live[1..]
  }

  // A finished search gives a cheapest route from the last anchor to the pointer.
  claim if @is_caught_up() and not @is_closed() and @pointer.mode == :cling and result.size > 0 {
    route = result[@anchored().size - 1..]
    route.last() == @pointer.point
      and (route.size == 1
        or @state().scope is some(scope)
          and @window() == scope.window
          and if @state().band() is some(band) {
            @router.is_best_in(route, scope, band)
          } else {
            @router.is_best(route, scope)
          })
  }

  @traced.points_to(@pointer.point)
}

// The part of the outline that's fixed, from the first anchor to the last.
pub fn Lasso.anchored(self) -> [Point] { @traced.anchored }

pub fn Lasso.anchors(self) -> List<Point> { @traced.anchors() }

// The pixels that the pointer has passed through, whose band the route has to stay in. This is as
// of the events that have been handled, and is empty unless there's a width and an open outline.
pub fn Lasso.trail(self) -> List<Point> {
  claim result == @state().trail and is_chain(result) and stays_in(result, @router.picture.bounds)
  claim result.is_empty()
    == (@state().width is none or @state().is_closed or @anchored().is_empty())
  claim if @is_caught_up() and result.size > 0 { result.last() == @pointer.point }
  claim if result.first() is some(first)
      and @anchored().last() is some(anchor)
      and @state().width is some(width) {
    distance(first, anchor) <= width
  }

  @trail.points()
}

// The window that the route from the last anchor was chosen in, or none if it took no search. With
// a width, it's the smallest box around the band.
pub fn Lasso.window(self) -> Window? { @traced.live.scope?.window }

// Whether the outline has been closed, and no `back_up` is waiting to open it.
pub fn Lasso.is_closed(self) -> Bool {
  claim if @is_caught_up() { result == @state().is_closed }

  // So a mask is never one that the waiting events would change.
  claim if result { @outcome().is_closed and @outcome().anchored == @anchored() } by {
    stays_closed(@rules(), @state(), @events.items())
  }

  @traced.is_closed and not @events.any(event => event is :back_up(_))
}

// The outline and all that it encloses, or none if it isn't closed yet.
pub fn Lasso.mask(self) -> Mask? {
  claim (result is not none) == @is_closed()
  claim if result is some(selection) {
    selection.is_selection_of(@anchored(), @router.picture.bounds)
  }

  if @is_closed() { mask.fill(@traced.bounds, @traced.anchored) } else { none }
}
