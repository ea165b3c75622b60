// Skips the moves that a `back_up` would leave no trace of. Holding a key down would otherwise take
// a search for each anchor, only to throw its route away.
//
// `back_up` measures the run of moves before it. Whether those could lay an anchor is decided when
// their turn comes, since that depends on what the events before them have done.

part of lasso

// The moves from event number start up to a `back_up` at number end, which are all within radius of
// center. Events are numbered from the lasso's first.
data Run { start: Int, end: Int, center: Point, radius: Int }

// The moves at the end of the queue, of which there may be none.
fn Lasso.last_run(self) -> Run {
  claim @events_done <= result.start <= result.end and result.end == @events_done + @events.size
  claim are_moves_near(@events.items()[result.start - @events_done..], result.center, result.radius)

  var start = @events.size, radius = 0
  while start > 0 and @events[start - 1] is :move(aim) {
    radius = max(radius, steps_between(aim.point, @pointer.point))
    start -= 1
  }

  Run {
    start: @events_done + start,
    end: @events_done + @events.size,
    center: @pointer.point,
    radius,
  }
}

// Skips at most a step's worth of moves, and returns false if there are more to skip.
fn Lasso.skip_needless_moves(edit self) -> Bool {
  proved require not @is_caught_up()
  claim not @is_caught_up() and @outcome() == (old self).outcome()
  claim @lasting_anchors() == (old self).lasting_anchors()
  claim @events.size < old @events.size or (result and identical(self, old self))

  needless = @needless_moves()
  count = min(needless, moves_skipped_per_step)
  for i in 0..count {
    invariant @events.items() == (old @events).items()[i..]
    invariant @events.items().count(event => event is :back_up(_))
      == (old @events).items().count(event => event is :back_up(_))

    @events.pop_front()
  }

  @events_done += count
  count == needless
}

// How many moves at the front of the queue can be skipped, because they're too close together to
// lay an anchor before their `back_up`.
fn Lasso.needless_moves(self) -> Size {
  claim result == 0 or result < @events.size
  claim every i in 0..result { @events[i] is :move(_) }
  claim every count in 0..=result {
    @rules().after_all(@state(), @events.items()[count..]) == @outcome()
  }

  run = @runs.first() else return 0

  // The run may follow on from moves that have been watched already.
  if run.start > @events_done or not @steadiness.is_new() { return 0 }
  if @auto_anchors?.at_size(@traced.anchored.size) is some(rule)
      and 2 * run.radius >= rule.steady_for {
    return 0
  }

  size = run.end - @events_done
  prove every count in 0..=size {
    @rules().after_all(@state(), @events.items()[count..]) == @outcome()
  } by {
    rest_leaves_no_trace(@rules(), @state(), @events.items()[count..], size - count, run)
  }

  size
}

// Takes the first event off the queue, along with its run if it's a `back_up`.
fn finish_event(edit events: Deque<Event>, edit events_done: Int, edit runs: Deque<Run>) {
  proved require events.size > 0 and are_waiting(runs.items(), events.items(), events_done)
  claim are_waiting(runs.items(), events.items(), events_done)
  claim events.items() == (old events).items()[1..]

  if runs.first()?.end == events_done { runs.pop_front() }
  events.pop_front()
  events_done += 1
}

spec fn are_moves_near(events: [Event], center: Point, radius: Int) -> Bool {
  every event in events {
    event is :move(aim) and distance(aim.point, center) <= radius
  }
}

// Whether the runs are in order, and what's left of each is in a queue that begins at number first.
spec fn are_waiting(runs: [Run], events: [Event], first: Int) -> Bool {
  every i, run in runs {
    (start, end) = (max(run.start - first, 0), run.end - first)
    start <= end < events.size
      and events[end] is :back_up(_)
      and are_moves_near(events[start..end], run.center, run.radius)
      and every earlier in runs[..i] { earlier.end < run.end }
  }
}

// Whether the run and the routes that were watched before it are too close together to be steady.
spec fn Rules.is_resting(self, state: State, run: Run) -> Bool {
  rule = @auto_anchors else return true
  steady_for = rule.counted(rule.steady_for, state.anchored.size)
  2 * run.radius < steady_for and rested_at(state.watch.seen, run.center, steady_for)
}

proof fn rest_leaves_no_trace(rules: Rules, state: State, events: [Event], size: Int, run: Run) {
  require 0 <= size < events.size, events[size] is :back_up(_)
  require are_moves_near(events[..size], run.center, run.radius), rules.is_resting(state, run)
  claim rules.after_all(state, events)
    == rules.after_all(rules.after(state, events[size]), events[size + 1..])

  if size > 0 and events[0] is :move(aim) {
    rest_anchors_nothing(rules, state, aim, run)
    rest_leaves_no_trace(rules, rules.after(state, events[0]), events[1..], size - 1, run)
  }
}

proof fn rest_anchors_nothing(rules: Rules, state: State, aim: Aim, run: Run) {
  require rules.is_resting(state, run), distance(aim.point, run.center) <= run.radius

  spec after = rules.after(state, :move(aim))
  claim rules.is_resting(after, run)
  claim after.anchored == state.anchored and after.ends == state.ends and after.width == state.width
  claim identical(after.picture, state.picture)

  if aim.mode == :cling and state.anchored.size > 0 and rules.auto_anchors is some(rule) {
    resting_makes_nothing_steady(
      state.watch,
      rules.aimed(state, aim).live,
      run.center,
      rule.counted(rule.steady_for, state.anchored.size),
    )
  }
}
