// Works out which pixels are in a band, a few steps at a time.
//
// For each pixel of the band's box, it counts the trail's pixels that are near it. Each of those
// marks just the corners of its square, and one sweep then adds the marks up. So the work goes with
// the trail's length plus the box's area, however large the width and however tangled the trail.

import ./band { Band, square_around }
import ./budget { cells_cleared_per_step, cells_read_per_step }
import ./geometry { Distance, Point, Window, distance, stays_in }
import ./grid { Grid }
import ./track { Track }

// Its blank is 0, which is what the sweep takes for a pixel outside the window.
type Tally = Grid<i32>

// The pixels of a band that are in a window. Copies share their memory.
pub type Stencil { counts: Frozen<Tally>, pub readonly band: ProofOnly<Band> }
  claim @counts.is_ready() and @counts.blank == 0
  claim every point: Point {
    (@counts.at(point) > 0) == (@counts.window.has(point) and @band.has(point))
  }

pub fn Stencil.window(self) -> Window { @counts.window }

pub fn Stencil.has(self, point: Point) -> Bool {
  claim result == (@window().has(point) and @band.has(point))

  count_at(@counts, point) > 0
}

// Whether this has just band's pixels, though it may have been made from another trail or width.
pub spec fn Stencil.shows(self, band: Band, window: Window) -> Bool {
  @window() == window and every point: Point {
    if window.has(point) { @band.has(point) == band.has(point) }
  }
}

// A stencil that's being made, from the first few pixels of a track.
pub type Draft {
  pub readonly band: ProofOnly<Band>,
  width: Distance,
  pixels: Size,
  marked: Size = 0,  // How many of the pixels have left their marks.
  tally: Tally,
  next: Point,  // The sweep has added up every cell before this one.

  // An earlier stencil, for as long as the sweep has found no difference from it.
  pub readonly twin: Stencil?,
}
  claim @band.width == @width and @band.trail.size == @pixels and @marked <= @pixels
  claim stays_in(@band.trail, @tally.window) and @tally.blank == 0
  claim @tally.window.has(@next) or @next == end_of(@tally.window)
  claim @tally.is_ready() or @marked == 0
  claim @next == start_of(@tally.window) or (@marked == @pixels and @tally.is_ready())
  claim is_summed_up_to(@tally, @band.first(@marked), @next)
  claim if @twin is some(twin) {
    twin.window() == @tally.window and every point: Point {
      if @tally.window.has(point) and is_before(point, @next) {
        twin.band.has(point) == @band.has(point)
      }
    }
  }

pub fn Draft.new(track: Track, width: Distance, window: Window, earlier: Stencil?) -> Draft {
  proved require stays_in(track.items(), window)
  claim result.band == Band { trail: track.items(), width } and result.window() == window
  claim result.twin is none or identical(result.twin, earlier)

  Draft {
    band: proof_only(Band { trail: track.items(), width }),
    width,
    pixels: track.size(),
    tally: Tally.new(window, 0),
    next: start_of(window),
    twin: if earlier?.window() == window { earlier } else { none },
  }
}

pub fn Draft.window(self) -> Window { @tally.window }

pub fn Draft.is_finished(self) -> Bool { @next == end_of(@tally.window) }

// One unit of the budget.
pub fn Draft.step(edit self, track: Track) {
  proved require not @is_finished() and @band.trail.is_prefix_of(track.items())
  claim @band == old @band and @window() == (old self).window()
  claim @twin is none or identical(@twin, old @twin)
  claim @work_left() < (old self).work_left()

  if not @tally.is_ready() {
    @tally.prepare(cells_cleared_per_step, 0)
  } else if @marked < @pixels {
    @mark_next(track)
  } else {
    for _ in 0..cells_read_per_step {
      @sum_next()
      if @is_finished() { return }
    }
  }
}

// The stencil that has been made. If that's the same as the earlier one, it's the earlier one.
pub fn Draft.finish(take self) -> Stencil {
  proved require @is_finished()
  claim result.shows(old @band, (old self).window())
  claim old @twin is none or identical(old @twin, some(result))

  if @twin is some(twin) { return twin }
  Stencil { counts: Frozen.of(@tally), band: @band }
}

fn Draft.mark_next(edit self, track: Track) {
  proved require @tally.is_ready() and @marked < @pixels and @band.trail.is_prefix_of(track.items())
  claim identical(self, Draft { ..old self, tally: @tally, marked: old @marked + 1 })
  claim @tally.is_ready() and @window() == (old self).window()

  Window { left, top, right, bottom } = square_around(track.at(@marked), @width, @tally.window)
  add_at(edit @tally, Point { x: left, y: top }, 1)
  add_at(edit @tally, Point { x: right + 1, y: top }, -1)
  add_at(edit @tally, Point { x: left, y: bottom + 1 }, -1)
  add_at(edit @tally, Point { x: right + 1, y: bottom + 1 }, 1)
  @marked += 1
}

fn Draft.sum_next(edit self) {
  proved require @tally.is_ready() and @marked == @pixels and not @is_finished()
  claim @band == old @band and @marked == @pixels
  claim @tally.is_ready() and @window() == (old self).window()
  claim @twin is none or identical(@twin, old @twin)
  claim @work_left() < (old self).work_left()

  Point { x, y } = @next
  above = count_at(@tally, Point { x, y: y - 1 }) - count_at(@tally, Point { x: x - 1, y: y - 1 })
  add_at(edit @tally, @next, above + count_at(@tally, Point { x: x - 1, y }))
  if @twin is some(twin) and twin.has(@next) != (count_at(@tally, @next) > 0) { @twin = none }
  @next = if x < @tally.window.right {
    Point { x: x + 1, y }
  } else {
    Point { x: @tally.window.left, y: y + 1 }
  }
}

fn count_at(tally: Tally, point: Point) -> i32 {
  proved require tally.is_ready() and tally.blank == 0
  claim result == tally.at(point)

  if tally.window.has(point) { tally.get(point) } else { 0 }
}

// A mark outside the window is dropped, since the sweep never gets there.
fn add_at(edit tally: Tally, point: Point, amount: i32) {
  proved require tally.is_ready()
  claim tally.window == old tally.window and tally.is_ready()
  claim every other: Point {
    tally.at(other)
      == (old tally).at(other) + if other == point and tally.window.has(point) { amount } else { 0 }
  }

  if tally.window.has(point) { tally.set(point, tally.get(point) + amount) }
}

// Where the sweep begins, and where it is once it has left the last row.
fn start_of(window: Window) -> Point { Point { x: window.left, y: window.top } }
fn end_of(window: Window) -> Point { Point { x: window.left, y: window.bottom + 1 } }

// The cells to clear, the pixels to mark and the cells to sum.
pub spec fn Draft.work_left(self) -> Int {
  opaque

  claim result >= 0

  Window { left, right, bottom, .. } = @tally.window
  unsummed = (bottom + 1 - @next.y) * (right - left + 1) - (@next.x - left)
  @tally.cells_left() + @pixels - @marked + unsummed
}

spec fn is_before(a: Point, b: Point) -> Bool { a.y < b.y or (a.y == b.y and a.x < b.x) }

// How many of the trail's pixels are near a pixel of the window.
spec fn near_count(band: Band, window: Window, x: Int, y: Int) -> Int {
  if not (window.left <= x <= window.right and window.top <= y <= window.bottom) { return 0 }
  band.trail.count(pixel => (pixel.x - x).abs() <= band.width and (pixel.y - y).abs() <= band.width)
}

// Each cell before next has its count. Each other one has what the sweep will need to work that out
// from the three cells above it and to its left.
spec fn is_summed_up_to(tally: Tally, band: Band, next: Point) -> Bool {
  window = tally.window
  every point: Point {
    Point { x, y } = point
    if window.has(point) {
      tally.at(point)
        == near_count(band, window, x, y)
          - if is_before(point, next) {
            0
          } else {
            near_count(band, window, x - 1, y)
              + near_count(band, window, x, y - 1)
              - near_count(band, window, x - 1, y - 1)
          }
    }
  }
}
