// Generates what a person might do with a lasso, and does it to one.

import lasso { AutoAnchors, Distance, Lasso, Mask, Mode, Options, Picture, Point, Window }
import math { tau }
import random
import ../src/geometry { straight_line }
import ../src/helpers { Sample, Side, Texture, at, pixels_of }

pub type Small = Int where 1 <= it <= 3

pub type Action =
  | move(Point, Mode)
  | click(Point, Mode)
  | close(Mode)
  | back_up
  | set_width(Distance?)
  | set_picture(Picture)

pub data Session { sample: Sample, margin: Small, steady_for: Small, min_stretch: Small, seed: u32 }

pub fn Session.options(self, width: Distance? = none) -> Options {
  auto_anchors = AutoAnchors { steady_for: @steady_for, min_stretch: @min_stretch }
  Options { margin: @margin, auto_anchors, width }
}

// The same session on a picture that's as wide as a sample can be, and maybe of another height.
pub fn Session.roomy(self, height: Side? = none) -> Session {
  Session { ..self, sample: Sample { ..@sample, width: 12, height: height else @sample.height } }
}

pub fn Session.lasso(self) -> Lasso { Lasso.new(@sample.picture(), @options()) }

// These are mostly moves, as a hand's are, since it takes a run of them to lay an anchor. The
// pointer wanders a little outside the picture too.
pub fn Session.actions(self) -> List<Action> {
  var rng = random.new(@seed), pointer = at(0, 0)
  List.filled_by(60, i => {
    pointer = at(
      (pointer.x + rng.below(9) - 4).clamp(-1, @sample.width),
      (pointer.y + rng.below(9) - 4).clamp(-1, @sample.height),
    )

    mode = if rng.below(8) == 0 { Mode.straight } else { Mode.cling }
    match if i == 0 { 0 } else { rng.below(30) } {
      0..=2 => Action.click(pointer, mode)
      3 => Action.close(mode)
      4..=7 => Action.back_up
      else => Action.move(pointer, mode)
    }
  })
}

// The same actions, with changes of width among them. Some of those come in a row, and some set the
// width that's in force.
pub fn with_widths(actions: [Action], widths: [Distance?], seed: Int) -> List<Action> {
  var rng = random.new(seed + 1), mixed = List<Action>()
  for action in actions {
    while rng.below(6) == 0 { mixed.push(:set_width(widths[rng.below(widths.size)])) }
    mixed.push(action)
  }

  mixed
}

pub const small_widths: List<Distance?> = [none, 1, 1, 2, 3, Int.max_value()]

// The same actions, with switches among a picture of each texture. Some of those come in a row, and
// some set the picture that's in use.
pub fn with_pictures(actions: [Action], bounds: Window, seed: Int) -> List<Action> {
  pictures = Texture.all.map(texture => texture.picture(bounds.width(), bounds.height(), seed))
  var rng = random.new(seed + 2), mixed = List<Action>()
  for action in actions {
    while rng.below(6) == 0 { mixed.push(:set_picture(pictures[rng.below(pictures.size)])) }
    mixed.push(action)
  }

  mixed
}

// A hand that goes once around a picture of 300 by 200, in long runs of moves.
pub fn long_walk(seed: Int) -> List<Action> {
  var rng = random.new(seed)
  List.filled_by(101, i => {
    angle = tau * F64(i) / 100.0
    pointer = at(
      (145.0 + 140.0 * angle.cos()).to_int_clamped(0, 300) + rng.below(11),
      (95.0 + 90.0 * angle.sin()).to_int_clamped(0, 200) + rng.below(11),
    )

    match i {
      0 | 30 => Action.click(pointer, :cling)
      50 | 51 | 72 => Action.back_up
      70 | 71 => Action.move(pointer, :straight)
      73 => Action.click(pointer, :straight)
      100 => Action.close(:cling)
      else => Action.move(pointer, :cling)
    }
  })
}

// Every pixel on the way from each corner to the next.
pub fn track_through(corners: [Point]) -> List<Point> {
  var track: List<Point> = [corners[0]]
  for i in 1..corners.size { track.extend(straight_line(corners[i - 1], corners[i])[1..]) }
  track
}

// A straight course through the center of a square picture.
pub data Course { side: Int, angle: F64 }

// The pixel that's this far along the course from the center, and this far to one side.
pub fn Course.pixel(self, along: F64, across: F64) -> Point {
  (x, y) =
    (along * @angle.cos() - across * @angle.sin(), along * @angle.sin() + across * @angle.cos())
  at(
    @side / 2 + x.round().to_int_clamped(-@side, @side),
    @side / 2 + y.round().to_int_clamped(-@side, @side),
  )
}

pub fn send(edit tool: Lasso, action: Action) {
  match action {
    :move(point, mode) => tool.move_to(point, mode)
    :click(point, mode) => tool.click(point, mode)
    :close(mode) => tool.close(mode)
    :back_up => tool.back_up()
    :set_width(width) => tool.set_width(width)
    :set_picture(picture) => tool.set_picture(picture)
  }
}

// Handles an action, and keeps in aims where each live route has gone since the window was opened.
pub fn act(edit tool: Lasso, edit aims: List<Point>, action: Action) {
  anchors = tool.anchors()
  send(edit tool, action)
  tool.catch_up()
  if tool.anchors() != anchors or tool.window() is none { aims.clear() }
  if tool.window() is not none { aims.extend(tool.outline().last_items(1)) }
}

pub fn caught_up(take tool: Lasso) -> Lasso {
  tool.catch_up()
  tool
}

pub fn close_and_mask(edit tool: Lasso) -> Mask {
  tool.close()
  tool.catch_up()
  mask_of(tool)
}

pub fn mask_of(tool: Lasso) -> Mask { tool.mask() else panic("it's closed") }

pub fn selected_pixels(mask: Mask) -> Set<Point> {
  Set.of(pixels_of(mask.bounds).filter(pixel => mask.has(pixel)))
}

// The pixels that are selected by a click at the track's start, moves along it and a close.
pub fn traced(picture: Picture, track: [Point], options: Options = Options {}) -> Set<Point> {
  var tool = Lasso.new(picture, options)
  tool.click(track[0])
  for point in track[1..] { tool.move_to(point) }
  selected_pixels(close_and_mask(edit tool))
}

// A new lasso that has found this one route, and nothing else.
pub fn route_between(picture: Picture, margin: Int, from: Point, to: Point, mode: Mode) -> Lasso {
  var tool = Lasso.new(picture, Options { margin, auto_anchors: none })
  tool.click(from)
  tool.move_to(to, mode)
  tool.catch_up()
  tool
}

pub fn starts_with(points: [Point], prefix: [Point]) -> Bool {
  points.first_items(prefix.size) == prefix
}

pub fn distance(a: Point, b: Point) -> Int { max((a.x - b.x).abs(), (a.y - b.y).abs()) }
