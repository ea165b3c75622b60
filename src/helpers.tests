// Sample pictures, and slow, plain versions of the package's rules.

import random
import ./geometry { Point, Sides, Window }
import ./picture { Picture }
import ./stencil { Draft, Stencil }
import ./track { Track }

pub type Side = Int where 1 <= it <= 12

// Blocks give many routes of the same cost, and noise gives few.
pub type Texture = flat | blocks | faint_noise | noise
pub data Sample { width: Side, height: Side, texture: Texture, seed: u16 }

pub fn Sample.picture(self) -> Picture { @texture.picture(@width, @height, @seed) }

// Whatever its size, a picture of blocks has at most 4 by 4 of them.
pub fn Texture.picture(self, width: Int, height: Int, seed: Int) -> Picture {
  var rng = random.new(seed)
  blocks = List.filled_by(16, _ => 100 * rng.below(3))
  side = max(max(width, height).ceil_div(4), 3)
  draw(width, height, (x, y) => match self {
    :flat => 90
    :blocks => blocks[y / side * 4 + x / side]
    :faint_noise => rng.below(8)
    :noise => rng.below(256)
  })
}

pub fn draw(width: Int, height: Int, level: fn(Int, Int) -> Int) -> Picture {
  brightness = List.filled_by(width * height, i => u8(level(i % width, i / width)))
  Picture.new(width, height, brightness) catch e { panic("{e}") }
}

pub fn at(x: Int, y: Int) -> Point { Point { x, y } }

pub fn pixels_of(window: Window) -> List<Point> {
  var pixels = List<Point>()
  for y in window.top..=window.bottom {
    for x in window.left..=window.right { pixels.push(at(x, y)) }
  }

  pixels
}

// 5 for a step to the side, 7 for a diagonal one, and none if the pixels aren't neighbors.
fn step_length(a: Point, b: Point) -> Int? {
  match ((a.x - b.x).abs(), (a.y - b.y).abs()) {
    (0, 1) | (1, 0) => 5
    (1, 1) => 7
    else => none
  }
}

// The picture with the tolls that apply once routes from an anchor, in one window, have been aimed
// at these pixels.
pub fn priced_for(picture: Picture, anchor: Point, aims: [Point]) -> Picture {
  Window { right, bottom, .. } = picture.bounds
  if aims.all(aim => 0 < aim.x < right and 0 < aim.y < bottom) { return picture }
  ends = aims + [anchor]
  picture.with_border(Sides {
    left: ends.any(end => end.x == 0),
    top: ends.any(end => end.y == 0),
    right: ends.any(end => end.x == right),
    bottom: ends.any(end => end.y == bottom),
  })
}

// The window that NOTES.md describes. earlier is the one on show, which it has to keep.
pub fn plain_window(
  bounds: Window,
  margin: Int,
  from: Point,
  to: Point,
  earlier: Window?,
) -> Window {
  var left = 2 * margin, top = 2 * margin, right = 2 * margin, bottom = 2 * margin
  while from.x - left > to.x - margin { left *= 2 }
  while from.y - top > to.y - margin { top *= 2 }
  while from.x + right < to.x + margin { right *= 2 }
  while from.y + bottom < to.y + margin { bottom *= 2 }
  Window {
    left: (from.x - left).clamp(0, earlier?.left else from.x),
    top: (from.y - top).clamp(0, earlier?.top else from.y),
    right: (from.x + right).clamp(earlier?.right else from.x, bounds.right),
    bottom: (from.y + bottom).clamp(earlier?.bottom else from.y, bounds.bottom),
  }
}

// This is none if the route has a gap.
pub fn plain_cost(picture: Picture, route: [Point]) -> Int? {
  var total = 0
  for i in 1..route.size {
    total += Int(picture.toll(route[i - 1])) * try step_length(route[i - 1], route[i])
  }

  total
}

// The least cost from start to each pixel, found by trying every step until none helps.
pub fn plain_least_costs(
  picture: Picture,
  window: Window,
  start: Point,
  band: Set<Point>? = none,
) -> Map<Point, Int> {
  var least = Map.of_pairs([(start, 0)]), has_changed = true
  while has_changed {
    has_changed = false
    for from in least.keys() {
      for y in max(from.y - 1, window.top)..=min(from.y + 1, window.bottom) {
        for x in max(from.x - 1, window.left)..=min(from.x + 1, window.right) {
          if band?.has(at(x, y)) == false { continue }
          length = step_length(from, at(x, y)) else continue
          cost = (least.get(from) else panic("it's a key")) + Int(picture.toll(from)) * length
          if least.get(at(x, y)) is some(known) and known <= cost { continue }
          least[at(x, y)] = cost
          has_changed = true
        }
      }
    }
  }

  least
}

// Whether a point is on a closed outline, or sees it go all the way around. This adds up angles, so
// that it has nothing in common with filling by rows.
pub fn plain_is_selected(outline: [Point], point: Point) -> Bool {
  if outline.has(point) { return true }
  var angle = 0.0
  for i in 1..outline.size {
    a = at(outline[i - 1].x - point.x, outline[i - 1].y - point.y)
    b = at(outline[i].x - point.x, outline[i].y - point.y)
    angle += F64(a.x * b.y - a.y * b.x).atan2(F64(a.x * b.x + a.y * b.y))
  }

  angle.abs() > 3.0  // It's either 0 or at least a whole turn.
}

// Every pixel of bounds that's at most width across and down from one of the trail's.
pub fn plain_band(bounds: Window, trail: [Point], width: Int) -> Set<Point> {
  var band = Set<Point>()
  for center in Set.of(trail) {
    reach = min(width, bounds.area())
    for y in max(center.y - reach, bounds.top)..=min(center.y + reach, bounds.bottom) {
      for x in max(center.x - reach, bounds.left)..=min(center.x + reach, bounds.right) {
        band.add(at(x, y))
      }
    }
  }

  band
}

// The smallest box around some pixels, of which there's at least one.
pub fn plain_box(pixels: Set<Point>) -> Window {
  (xs, ys) =
    (pixels.keys().map(pixel => pixel.x).sorted(), pixels.keys().map(pixel => pixel.y).sorted())
  Window { left: xs[0], top: ys[0], right: xs[xs.size - 1], bottom: ys[ys.size - 1] }
}

// Picks a pixel of the window, as evenly as the number was picked.
pub fn pick(window: Window, number: u16) -> Point { pixels_of(window)[Int(number) % window.area()] }

// The band around a trail, made in one go.
pub fn stencil_of(bounds: Window, trail: [Point], width: Int) -> Stencil {
  var track = Track.new()
  track.extend(trail)
  var draft = Draft.new(track, width, plain_box(plain_band(bounds, trail, width)), none)
  while not draft.is_finished() { draft.step(track) }
  draft.finish()
}
