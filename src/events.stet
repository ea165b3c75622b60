// Handles the event at the front of the queue, as far as the budget goes. rules.stet says what each
// event has to do.

part of lasso

data Aim { point: Point, mode: Mode }

type Event =
  | move(Aim)
  | click(Aim)
  | close(Mode)
  | back_up(pointer: Point)
  | set_width(Distance?)
  | set_picture(Frozen<Picture>)  // A whole Picture here would make every event larger.

// How far a call has got with an event. One that isn't finished has to be handled again.
type Progress =
  | finished
  | out_of_budget
  | anchor_laid  // A new anchor has its own window, so the rest of the route needs a new search.

fn Lasso.handle(edit self, event: Event, edit budget: Steps) -> Progress {
  proved require budget > 0 and @events.first() == event
  claim budget < old budget and identical(@events, old @events) and @pointer == old @pointer
  claim identical(@rules(), (old self).rules())
  claim @traced.keeps(old @traced, old @traced.ends.size - Int(event is :back_up(_)))
  claim if result == :finished {
    match event {
      :move(aim) | :click(aim) => has_arrived(@traced, @trail, @router, aim)
      :close(_) => @traced.is_closed or @traced.anchored.is_empty()
      :back_up(_) | :set_width(_) | :set_picture(_) => true
    }
  } else {
    event is not :back_up(_)
  }

  claim @rules().after((old self).state(), event)
    == if result == :finished { @state() } else { @rules().after(@state(), event) }
  claim result == :finished or @work_left().is_less_than((old self).work_left())

  progress = match event {
    :move(aim) => @handle_move(aim, edit budget)
    :click(aim) => @handle_click(aim, edit budget)
    :close(mode) => @handle_close(mode, edit budget)
    :back_up(pointer) => @handle_back_up(pointer, edit budget)
    :set_width(width) => @handle_set_width(width, edit budget)
    :set_picture(next) => @handle_set_picture(next.value, edit budget)
  }

  if progress == :finished and @restarts_watch(event) { @steadiness = Steadiness.new() }
  progress
}

// Only a run of moves that cling can show that a route is steady. A new width or picture doesn't
// break the run.
fn Lasso.restarts_watch(self, event: Event) -> Bool {
  match event {
    :move(aim) => aim.mode == :straight or not @is_tracing()
    :click(_) | :close(_) | :back_up(_) => true
    :set_width(_) | :set_picture(_) => false
  }
}

// Whether the outline has been started and is still open, so that there's a route to aim.
fn Lasso.is_tracing(self) -> Bool { not @traced.anchored.is_empty() and not @traced.is_closed }

// An event that has nothing to do still takes a step.
fn ignore_event(edit budget: Steps) -> Progress {
  proved require budget > 0

  budget -= 1
  :finished
}

fn Lasso.handle_move(edit self, aim: Aim, edit budget: Steps) -> Progress {
  proved require budget > 0 and @events.first() == :move(aim)

  if not @is_tracing() { return ignore_event(edit budget) }
  has_moved = @traced.live.points.last() != aim.point
  if not @route_to(aim, edit budget) { return :out_of_budget }
  if @ends_hold(aim.point) { @held_at = none }
  if aim.mode == :straight { return :finished }

  if has_moved and @anchor_steady_stretch() { return :anchor_laid }
  if @auto_anchors is not none { @steadiness.observe(@traced.live.points) }
  :finished
}

// Whether the pointer is far enough from the last `back_up` for anchors to be laid again.
fn Lasso.ends_hold(self, pointer: Point) -> Bool {
  @held_at is some(center)
    and @auto_anchors is some(rule)
    and 2 * steps_between(pointer, center) >= rule.steady_for
}

fn Lasso.handle_click(edit self, aim: Aim, edit budget: Steps) -> Progress {
  proved require budget > 0 and @events.first() == :click(aim)

  if @traced.is_closed { return ignore_event(edit budget) }
  if @traced.anchored.is_empty() {
    budget -= 1
    @traced.start(aim.point)
  } else {
    if not @route_to(aim, edit budget) { return :out_of_budget }

    // A second click in the same place adds no anchor.
    if @traced.live.points.size > 1 { @traced.anchor(@traced.live.points.size - 1) }
  }

  @held_at = none
  @trail.restart(aim.point, aim.point)
  :finished
}

fn Lasso.handle_close(edit self, mode: Mode, edit budget: Steps) -> Progress {
  proved require budget > 0 and not @is_caught_up()

  if not @is_tracing() { return ignore_event(edit budget) }
  if not @route_to(Aim { point: @traced.anchored[0], mode }, edit budget) { return :out_of_budget }
  @traced.close()
  @trail.restart(none, @pointer.point)
  :finished
}

fn Lasso.handle_back_up(edit self, pointer: Point, edit budget: Steps) -> Progress {
  proved require budget > 0 and @events.first() == :back_up(pointer)

  budget -= 1
  @traced.back_up()
  @held_at = pointer
  @trail.restart(@traced.anchored.last(), pointer)
  :finished
}

fn Lasso.handle_set_width(edit self, width: Distance?, edit budget: Steps) -> Progress {
  proved require @events.first() == :set_width(width)

  @trail.tidy(edit budget)
  if budget == 0 { return :out_of_budget }
  budget -= 1
  anchor = if @traced.is_closed { none } else { @traced.anchored.last() }
  @trail.set_width(width, anchor, @traced.live.points.last() else @pointer.point, edit budget)
  :finished
}

fn Lasso.handle_set_picture(edit self, next: Picture, edit budget: Steps) -> Progress {
  proved require not @is_caught_up() and next.bounds == @traced.bounds

  // This may be the last use of the earlier picture, which then has to be freed.
  spend(edit budget, 1 + @traced.bounds.area() / pixels_freed_per_step)
  @router = Router.new(next, @router.margin)
  :finished
}

// Makes the live route end at aim, or returns false if the budget runs out first.
fn Lasso.route_to(edit self, aim: Aim, edit budget: Steps) -> Bool {
  proved require budget > 0 and not @is_caught_up()
  proved require @is_tracing() and @traced.bounds.has(aim.point)
  claim budget < old budget and identical(@events, old @events) and @pointer == old @pointer
  claim @router.has_setup_of(old @router)
  claim @traced.anchored == old @traced.anchored and @traced.ends == old @traced.ends
  claim @traced.is_closed == old @traced.is_closed
  claim if result { has_arrived(@traced, @trail, @router, aim) }
  claim if result and aim.mode == :cling { @can_anchor_anywhere() }
  claim result or @route_work_left(aim.point).is_less_than((old self).route_work_left(aim.point))
  claim @state()
    == if result { @rules().aimed((old self).state(), aim) } else { (old self).state() }

  // Every route is paid for by its length. Only the last straight one of a frame can get off for
  // less.
  claim if result {
    (size, spent) = (@traced.live.points.size, old budget - budget)
    match aim.mode {
      :cling => size + @router.pixels_read() <= spent + (old @router).pixels_read()
      :straight => size <= 8 * spent or budget == 0
    }
  }

  anchor = @traced.anchored[@traced.anchored.size - 1]
  route = match aim.mode {
    :cling if @trail.width is none => {
      @router.route(anchor, aim.point, @traced.live.scope, edit budget) else return false
    }
    :cling => {
      @router.route_in_band(edit @trail, aim.point, @traced.live.scope, edit budget)
        else return false
    }
    :straight => {
      points = draw_line(anchor, aim.point, edit budget)
      @trail.restart(anchor, aim.point)
      Route { points }
    }
  }

  @traced.follow(route)
  true
}

// Anchors as much of the live route as is steady, and returns whether there was any.
fn Lasso.anchor_steady_stretch(edit self) -> Bool {
  proved require not @is_caught_up() and @is_tracing()
  proved require @can_anchor_anywhere()
  spec before = (old self).state()
  claim match @rules().steady_end(before) {
    some(end) => result and @state() == before.auto_anchored_at(end)
    none => not result and @state() == before
  }

  rule = @auto_anchors?.at_size(@traced.anchored.size) else return false
  if @held_at is not none or @traced.live.points.size <= rule.min_stretch { return false }
  end = @steadiness.last_steady(@traced.live.points, rule.steady_for) else return false
  if end < rule.min_stretch { return false }

  @trail.trim(@traced.live.points[end])
  @steadiness.start_after(@traced.live.points[..end])
  @traced.anchor(end)
  true
}
