// Compares the lasso with a plain one, which has no queue, no budget and no search to reuse. It
// keeps every outline that it has seen, and works out from those what's steady.

import lasso { AutoAnchors, Distance, Lasso, Mode, Options, Picture, Point, Steps, Window }
import random
import ../src/geometry { straight_line }
import ../src/helpers { Texture, at, plain_band, plain_box, plain_window, priced_for, stencil_of }
import ../src/search { Search }
import ./hand {
  Action, Session, distance, long_walk, send, small_widths, starts_with, with_pictures, with_widths,
}

type PlainLasso {
  picture: Picture,
  options: Options,
  outline: List<Point> = [],
  anchor_positions: List<Int> = [],
  window: Window? = none,
  aims: List<Point> = [],  // Where each route has gone since the window was opened.
  is_closed: Bool = false,
  pointer: Point = at(0, 0),
  mode: Mode = :cling,
  trail: List<Point> = [],  // This is kept even with no width, and only shown with one.

  // Where the pointer has been since the last back_up, unless there's been a click since.
  since_back_up: List<Point> = [],

  // The outlines that the latest run of moves that cling has shown, oldest first.
  seen: List<List<Point>> = [],
}

fn PlainLasso.apply(edit self, action: Action) {
  if action is :move(point, mode) | :click(point, mode) {
    @pointer = @picture.bounds.nearest(point)
    @mode = mode
  }

  if action is not :move(_, :cling) | :set_width(_) | :set_picture(_) { @seen.clear() }
  if action is :click(_, _) | :back_up { @since_back_up.clear() }
  if action == :back_up or not @since_back_up.is_empty() { @since_back_up.push(@pointer) }

  is_tracing = not @outline.is_empty() and not @is_closed
  match action {
    :move(_, _) => if is_tracing { @follow_pointer() }
    :click(_, _) if @outline.is_empty() => {
      @outline = [@pointer]
      @anchor_positions = [0]
      @trail = [@pointer]
    }
    :click(_, mode) => if is_tracing {
      @route_to(@pointer, mode)
      if @outline.size > @anchored_size() { @anchor(@outline.size - 1) }
      @trail = [@pointer]
    }
    :close(mode) => if is_tracing {
      @route_to(@outline[0], mode)
      @anchor(@outline.size - 1)
      @is_closed = true
      @trail = []
    }
    :back_up => {
      _ = @anchor_positions.pop()
      @outline.truncate(@anchored_size())
      @window = none
      @is_closed = false
      @trail = if @outline.last() is some(anchor) { straight_line(anchor, @pointer) } else { [] }
      if not @outline.is_empty() { @follow_pointer() }
    }
    :set_width(width) => if width != @options.width {
      had_width = replace(edit @options.width, width) is not none
      if is_tracing { @aim_again(had_width) }
    }
    :set_picture(picture) => {
      @picture = picture

      // The new route is watched, and nothing here could lay an anchor.
      if is_tracing { @route_to(@pointer, @mode) }
      if is_tracing and @mode == :cling { @seen.push(@outline) }
    }
  }
}

fn PlainLasso.aim_again(edit self, had_width: Bool) {
  anchor = @outline[@anchored_size() - 1]
  @trail = if had_width {
    straight_line(anchor, @trail[0]) + @trail[1..]
  } else {
    straight_line(anchor, @pointer)
  }

  // This forgets the window's size, and not where routes have been aimed while it lasted.
  if @window is not none { @window = plain_box(Set.of([anchor])) }
  @follow_pointer()
}

fn PlainLasso.anchored_size(self) -> Int { (@anchor_positions.last() else -1) + 1 }

fn PlainLasso.anchor(edit self, position: Int) {
  @anchor_positions.push(position)
  @window = none
}

fn PlainLasso.route_to(edit self, to: Point, mode: Mode) {
  last = @anchored_size() - 1
  from = @outline[last]
  if mode == :straight {
    @outline = @outline[..last] + straight_line(from, to)
    @window = none
    @trail = straight_line(from, to)
    return
  }

  @trail += straight_line(@trail[@trail.size - 1], to)[1..]
  stencil = @options.width.map(width => stencil_of(@picture.bounds, @trail, width))
  window = match @options.width {
    some(width) => plain_box(plain_band(@picture.bounds, @trail, width))
    none => plain_window(@picture.bounds, @options.margin, from, to, @window)
  }

  if @window is none { @aims.clear() }
  @aims.push(to)
  var search = Search.new(priced_for(@picture, from, @aims), window, from, stencil)
  var budget: Steps = Int.max_value()
  _ = search.advance(to, budget)
  @outline = @outline[..last] + (search.read_route(to, edit budget) else panic("it has no limit"))
  @window = window
}

fn PlainLasso.follow_pointer(edit self) {
  has_moved = @outline.last() != @pointer
  @route_to(@pointer, @mode)
  if @mode == :straight { return }
  if has_moved { @anchor_by_itself() }
  @seen.push(@outline)
}

fn PlainLasso.anchor_by_itself(edit self) {
  rule = @options.auto_anchors else return
  if @since_back_up.first() is some(center)
      and @since_back_up.all(pointer => 2 * distance(pointer, center) < rule.steady_for) {
    return
  }

  at_most = if rule.early { 4 + @anchored_size() / 6 } else { Int.max_value() }
  for position in reverse @anchored_size() - 1 + min(rule.min_stretch, at_most)..@outline.size {
    if @has_been_left_by(min(rule.steady_for, at_most), position) {
      @anchor(position)
      while @options.width is some(width) and distance(@trail[0], @outline[position]) > width {
        @trail.remove(0)
      }

      @route_to(@pointer, :cling)
      return
    }
  }
}

// Whether the pointer has drawn this far away from a pixel, since a time when the outline up to it
// was on show. It mustn't have been away while 64 different outlines were shown.
fn PlainLasso.has_been_left_by(self, gain: Int, position: Int) -> Bool {
  pixel = @outline[position]
  var others = List<List<Point>>()
  for _, earlier in reverse @seen {
    if not starts_with(earlier, @outline[..=position]) {
      others.push_unique(earlier)
      if others.size == 64 { return false }
      continue
    }

    others.clear()
    if distance(pixel, @pointer) - distance(pixel, earlier[earlier.size - 1]) >= gain {
      return true
    }
  }

  false
}

fn expect_same(tool: Lasso, plain: PlainLasso) {
  expect tool.anchors() == plain.anchor_positions.map(position => plain.outline[position])
  expect tool.anchored() == plain.outline[..plain.anchored_size()]
  expect tool.outline() == plain.outline
  expect tool.window() == plain.window and tool.is_closed() == plain.is_closed
  expect tool.trail() == if plain.options.width is none { [] } else { plain.trail }
}

test "the lasso does just what a plain one does, after every event" (session: Session) {
  var tool = session.lasso()
  var plain = PlainLasso { picture: session.sample.picture(), options: session.options() }
  for action in session.actions() {
    send(edit tool, action)
    tool.catch_up()
    plain.apply(action)
    expect_same(tool, plain)
  }
}

fn expect_same_at_any_speed(picture: Picture, options: Options, actions: [Action], seed: Int) {
  var plain = PlainLasso { picture, options }, rng = random.new(seed)
  var quick = Lasso.new(picture, options), slow = Lasso.new(picture, options)
  for i, action in actions {
    plain.apply(action)
    send(edit quick, action)
    quick.catch_up()
    expect_same(quick, plain)

    send(edit slow, action)
    slow.work(rng.below(20))
    if i % 20 == 19 {
      slow.catch_up()
      expect_same(slow, plain)
    }
  }
}

type Medium = Int where 1 <= it <= 12

// A session's own options are too small for early to lower them.
test "with options that early can lower, it does the same however far behind it is" (
  session: Session,
  steady_for: Medium,
  min_stretch: Medium,
  early: Bool,
) {
  roomy = session.roomy()
  picture = roomy.sample.picture()
  options = Options {
    margin: session.margin,
    auto_anchors: AutoAnchors { steady_for, min_stretch, early },
  }

  expect_same_at_any_speed(picture, options, roomy.actions(), session.seed)
}

test "with a width, it does the same however far behind it is" (session: Session) {
  roomy = session.roomy()
  (picture, options) = (roomy.sample.picture(), roomy.options(width: each(1, 2, Int.max_value())))
  expect_same_at_any_speed(picture, options, roomy.actions(), session.seed)
}

test "it does the same however the width is changed" (session: Session) {
  roomy = session.roomy()
  actions = with_widths(roomy.actions(), small_widths, session.seed)
  expect_same_at_any_speed(roomy.sample.picture(), roomy.options(width: 1), actions, session.seed)
}

test "it does the same however the picture is switched" (session: Session, has_widths: Bool) {
  roomy = session.roomy()
  picture = roomy.sample.picture()
  var actions = with_pictures(roomy.actions(), picture.bounds, session.seed)
  if has_widths { actions = with_widths(actions, small_widths, session.seed) }
  expect_same_at_any_speed(picture, roomy.options(), actions, session.seed)
}

test "it does the same when larger pictures are switched, with the default anchors" {
  set_time_limit(120s)
  picture = Texture.noise.picture(300, 200, seed: 1)
  actions = with_pictures(long_walk(seed: 1), picture.bounds, seed: 1)
  expect_same_at_any_speed(picture, Options { width: each(none, 6) }, actions, seed: 2)
}

test "it does the same on a larger picture, with widths that a person would use" {
  set_time_limit(120s)
  texture = each(Texture.all)
  widths: List<Distance?> = [none, 2, 4, 10, 25]
  actions = with_widths(long_walk(seed: Int(texture)), widths, seed: Int(texture))
  expect_same_at_any_speed(
    texture.picture(300, 200, seed: 1),
    Options { width: 6 },
    actions,
    seed: 2,
  )
}

test "on a larger picture with the default options, it does the same on any budget" {
  set_time_limit(120s)
  texture = each(Texture.all)
  picture = texture.picture(300, 200, seed: 1)
  var plain = PlainLasso { picture, options: Options {} }, rng = random.new(2)
  var quick = Lasso.new(picture), slow = Lasso.new(picture)
  for i, action in long_walk(seed: Int(texture)) {
    plain.apply(action)
    send(edit quick, action)
    quick.catch_up()
    expect_same(quick, plain)

    // This one falls many events behind, and is stopped in every part of its work.
    send(edit slow, action)
    slow.work(rng.below(500))
    if i % 25 == 0 {
      while not slow.is_caught_up() { slow.work(1 + rng.below(40)) }
      expect_same(slow, plain)
    }
  }

  // The walk's clicks and close lay 4 anchors, so any more are automatic.
  expect plain.is_closed and plain.anchor_positions.size > 4
}
