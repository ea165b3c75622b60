// Defines what each event does to a lasso, with no queue, no search and no budget. lasso.stet is
// proved to follow these rules. None of this is compiled.

part of lasso

internal spec data Rules { bounds: Window, margin: Distance, auto_anchors: AutoAnchors? }

// ends says how many anchored points each anchor holds in place, and live begins at the last
// anchor.
internal spec data State {
  picture: Picture,
  anchored: List<Point> = [],
  ends: List<Int> = [],
  live: List<Point> = [],
  scope: Scope? = none,
  is_closed: Bool = false,
  watch: Watch = Watch {},
  held_at: Point? = none,
  width: Distance? = none,
  trail: List<Point> = [],
}

internal spec fn Lasso.rules(self) -> Rules {
  Rules { bounds: @router.picture.bounds, margin: @router.margin, auto_anchors: @auto_anchors }
}

// This is as of the events that have been handled.
internal spec fn Lasso.state(self) -> State {
  State {
    picture: @router.picture,
    anchored: @traced.anchored,
    ends: @traced.ends,
    live: @traced.live.points,
    scope: @traced.live.scope,
    is_closed: @traced.is_closed,
    watch: @steadiness.watch,
    held_at: @held_at,
    width: @trail.width,
    trail: @trail.items(),
  }
}

// What the state will be once the lasso has caught up.
internal spec fn Lasso.outcome(self) -> State { @rules().after_all(@state(), @events.items()) }

// Whether the newest move or click was one that clings.
internal spec fn Lasso.is_clinging(self) -> Bool { @pointer.mode == :cling }

// Where the newest move or click left the pointer.
internal spec fn Lasso.pointed_at(self) -> Point { @pointer.point }

// Whether a `back_up` at center will still be holding anchors off, once the lasso has caught up.
internal spec fn Lasso.is_held_at(self, center: Point) -> Bool {
  @outcome().held_at == center and @rules().is_near(@pointer.point, center)
}

// Whether a point is less than half of steady_for from center, whatever early says.
internal spec fn Rules.is_near(self, point: Point, center: Point) -> Bool {
  if @auto_anchors is some(rule) { 2 * distance(point, center) < rule.steady_for }
}

// Whether two lassos will come to the same, though one may be further behind.
internal spec fn Lasso.is_in_step_with(self, other: Lasso) -> Bool {
  identical(@rules(), other.rules()) and @outcome() == other.outcome() and @pointer == other.pointer
}

// Whether no side will be an edge once the lasso has caught up, and neither a `back_up` nor a
// `close` would then make one.
internal spec fn Lasso.has_kept_off_border(self) -> Bool {
  bounds = @router.picture.bounds
  (@outcome().scope?.border else Sides {}) == Sides {}
    and if @outcome().anchored.first() is some(first) {
      not is_on_border(first, bounds) and not is_on_border(@pointer.point, bounds)
    }
}

// Whether, once the lasso has caught up, no side will be an edge but these and the last anchor's,
// and neither a `back_up` nor a `close` would then be aimed at another.
internal spec fn Lasso.has_only_pointed_at(self, sides: Sides) -> Bool {
  (state, bounds) = (@outcome(), @router.picture.bounds)
  border = state.scope?.border else Sides {}
  last = state.anchored.last() else return border == Sides {}
  sides.joined_with(sides_of(last, bounds)).covers(border)
    and sides.covers(sides_of(state.anchored[0], bounds))
    and sides.covers(sides_of(@pointer.point, bounds))
}

// Whether, once the lasso has caught up, it will have anchored all that it can until the pointer
// moves.
internal spec fn Lasso.has_no_anchor_due(self) -> Bool {
  @rules().has_no_anchor_due(@outcome(), @pointer.point)
}

spec fn Rules.has_no_anchor_due(self, state: State, pointer: Point) -> Bool {
  opaque
  state.watch.seen.is_empty() or state.live.last() == pointer
}

spec fn Rules.after_all(self, state: State, events: [Event]) -> State {
  first = events.first() else return state
  @after_all(@after(state, first), events[1..])
}

spec fn Rules.after(self, state: State, event: Event) -> State {
  opaque

  // Only a move that clings, a new width or a new picture keeps the watch.
  unwatched = State { ..state, watch: Watch {} }
  match event {
    :back_up(pointer) =>
      State { ..state.backed_up(), held_at: pointer }.with_straight_trail(pointer)
    :set_width(width) => state.with_width(width)
    :set_picture(next) => State { ..state, picture: next.value }
    :click(aim) if state.anchored.is_empty() => {
      State {
        picture: state.picture,
        anchored: [aim.point],
        ends: [1],
        live: [aim.point],
        width: state.width,
      }.with_straight_trail(aim.point)
    }
    _ if state.anchored.is_empty() or state.is_closed => unwatched
    :move(aim) if aim.mode == :cling => @followed(state, aim)
    :move(aim) => @moved(unwatched, aim)
    :click(aim) => {
      aimed = @aimed(unwatched, aim)
      clicked = if aimed.live.size > 1 { aimed.anchored_at(aimed.live.size - 1) } else { aimed }
      State { ..clicked, held_at: none }.with_straight_trail(aim.point)
    }
    :close(mode) => {
      aimed = @aimed(unwatched, Aim { point: state.anchored[0], mode })
      State { ..aimed.anchored_at(aimed.live.size - 1), is_closed: true, trail: [] }
    }
  }
}

// The live route goes from the last anchor to aim.
spec fn Rules.aimed(self, state: State, aim: Aim) -> State {
  from = state.anchored.last() else return state

  // No lasso has a point outside its picture. This only gives the definition a value there.
  if not (@bounds.has(from) and @bounds.has(aim.point)) {
    return State { ..state, live: [aim.point] }
  }

  match aim.mode {
    :straight => {
      State {
        ..state.with_straight_trail(aim.point),
        live: straight_line(from, aim.point),
        scope: none,
      }
    }
    :cling => {
      longer = State { ..state, trail: extended(state.trail, aim.point) }
      band_box = longer.band()?.box(@bounds)
      scope = scope_for(@bounds, @margin, from, aim.point, state.scope, band_box)
      live = task_for(state.picture, scope, from, longer.band()).route_to(aim.point)
      State { ..longer, live, scope }
    }
  }
}

// A move that gets far enough from a `back_up` ends its hold.
spec fn Rules.moved(self, state: State, aim: Aim) -> State {
  has_left = state.held_at is some(center) and not @is_near(aim.point, center)
  State { ..@aimed(state, aim), held_at: if has_left { none } else { state.held_at } }
}

// A move that clings anchors all that's steady, and then goes on from the new anchor.
spec fn Rules.followed(self, state: State, aim: Aim) -> State {
  moved = @moved(state, aim)
  end = @due_end(state, aim) else return @watched(moved)
  @watched(@aimed(moved.auto_anchored_at(end), aim))
}

// Where in its route a move lays an anchor. One to where the pointer is already lays none, so
// neither does a new width or picture that brings an earlier route back.
spec fn Rules.due_end(self, state: State, aim: Aim) -> Int? {
  if state.live.last() == aim.point { none } else { @steady_end(@moved(state, aim)) }
}

spec fn Rules.watched(self, state: State) -> State {
  if @auto_anchors is none {
    state
  } else {
    State { ..state, watch: state.watch.observe(state.live) }
  }
}

// The position in the live route at which an automatic anchor is due, if one is.
spec fn Rules.steady_end(self, state: State) -> Int? {
  rule = try @auto_anchors
  if state.held_at is not none { return none }
  end = try state.watch.last_steady(state.live, rule.counted(rule.steady_for, state.anchored.size))
  if end >= rule.counted(rule.min_stretch, state.anchored.size) { end } else { none }
}

// What steady_for or min_stretch counts as, when the anchored part has this many pixels.
spec fn AutoAnchors.counted(self, option: Int, anchored_size: Int) -> Int {
  if @early { min(option, 4 + anchored_size / 6) } else { option }
}

spec fn State.auto_anchored_at(self, position: Int) -> State {
  trail = if @width is some(width) and @live.get(position) is some(anchor) {
    trimmed(@trail, anchor, width)
  } else {
    @trail
  }

  watch = @watch.start_after(@live[..min(max(position, 0), @live.size)])
  State { ..@anchored_at(position), watch, trail }
}

// With a width and an anchor, the trail is the straight segment from the last anchor to pointer.
spec fn State.with_straight_trail(self, pointer: Point) -> State {
  if @width is not none and @anchored.last() is some(anchor) {
    State { ..self, trail: straight_line(anchor, pointer) }
  } else {
    State { ..self, trail: [] }
  }
}

// The move that follows this aims the route again.
spec fn State.with_width(self, width: Distance?) -> State {
  anchor = @anchored.last() else return State { ..self, width, trail: [] }
  if width is none or @is_closed { return State { ..self, width, trail: [] } }
  if @width is not none {
    return State { ..self, width, trail: led_in(@trail, anchor) }
  }

  State { ..self, width }.with_straight_trail(@live.last() else anchor)
}

// The width that these events leave in force.
spec fn width_after(width: Distance?, events: [Event]) -> Distance? {
  first = events.first() else return width
  width_after(if first is :set_width(next) { next } else { width }, events[1..])
}

internal spec fn State.band(self) -> Band? { Band { trail: @trail, width: try @width } }

internal spec fn State.has_anchors_of(self, other: State) -> Bool {
  @anchored == other.anchored and @ends == other.ends and @is_closed == other.is_closed
}

spec fn State.anchored_at(self, position: Int) -> State {
  if not (0 <= position < @live.size) { return self }
  anchored = @anchored + @live[1..=position]
  State { ..self, anchored, ends: @ends + [anchored.size], live: @live[position..], scope: none }
}

spec fn State.backed_up(self) -> State {
  ends = @ends[..max(@ends.size - 1, 0)]
  anchored = @anchored[..min(max(ends.last() else 0, 0), @anchored.size)]
  State {
    picture: @picture,
    anchored,
    ends,
    live: anchored[max(anchored.size - 1, 0)..],
    width: @width,
  }
}

proof fn one_more_event(rules: Rules, state: State, events: [Event], last: Event) {
  about rules.after_all(state, events + [last])
  claim rules.after_all(state, events + [last]) == rules.after(rules.after_all(state, events), last)

  if events.first() is some(first) {
    one_more_event(rules, rules.after(state, first), events[1..], last)
  }
}

proof fn one_more_width(width: Distance?, events: [Event], last: Event) {
  about width_after(width, events + [last])
  claim width_after(width, events + [last])
    == if last is :set_width(next) { next } else { width_after(width, events) }

  if events.first() is some(first) {
    one_more_width(if first is :set_width(next) { next } else { width }, events[1..], last)
  }
}

proof fn only_set_width_changes_it(rules: Rules, state: State, events: [Event]) {
  claim rules.after_all(state, events).width == width_after(state.width, events)

  if events.first() is some(first) {
    only_set_width_changes_it(rules, rules.after(state, first), events[1..])
  }
}

proof fn stays_closed(rules: Rules, state: State, events: [Event]) {
  require state.is_closed, state.anchored.size > 0, not events.any(event => event is :back_up(_))

  spec after = rules.after_all(state, events)
  claim after.is_closed and after.anchored == state.anchored

  if events.first() is some(first) { stays_closed(rules, rules.after(state, first), events[1..]) }
}

// A move leaves the live route at the pointer, and a click or a close starts the watch again.
proof fn leaves_no_anchor_due(rules: Rules, state: State, event: Event, pointer: Point) {
  about rules.has_no_anchor_due(rules.after(state, event), pointer)

  require event is :click(_) | :close(_) or (event is :move(aim) and aim.point == pointer)

  claim rules.has_no_anchor_due(rules.after(state, event), pointer)
}

// Aiming at the pointer again lays no anchor, whatever a new width or picture does to the route.
proof fn aiming_again_anchors_nothing(rules: Rules, state: State, aim: Aim) {
  require rules.has_no_anchor_due(state, aim.point)
  claim rules.after(state, :move(aim)).has_anchors_of(state)
}
