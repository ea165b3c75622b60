// Keeps a stencil up to date with the band around a track, and says when its pixels have changed.
//
// A pixel that's added to the track often adds nothing to the band, so that's checked first. If it
// does add something, or the track has changed in any other way, a new stencil is made.

import ./band { Band, box_has_band, one_more_pixel, square_around }
import ./budget { Steps, cells_read_per_step, spend, trail_pixels_read_per_step }
import ./geometry { Distance, Point, Window, are_neighbors, is_chain, stays_in }
import ./stencil { Draft, Stencil }
import ./track { Track }
import ./work_left { BandWork }

pub type Mapper {
  pub readonly bounds: Window,
  pub readonly stencil: Stencil? = none,  // The newest one that was finished.
  known: Size = 0,                        // How many of the track's pixels the stage is about.
  stage: Stage = :measuring(none),
}

// Those pixels have given a box, or their stencil is being made, or the newest stencil is theirs.
type Stage = measuring(Window?) | drafting(Draft) | checking

pub fn Mapper.new(bounds: Window) -> Mapper { Mapper { bounds } }

// This is for when the width has changed, or the track has done anything but grow at its end.
pub fn Mapper.start_over(edit self) {
  claim @bounds == old @bounds and identical(@stencil, old @stencil) and @is_fresh()

  @known = 0
  @stage = :measuring(none)
}

// Whether the stencil is that of the whole track.
pub fn Mapper.is_done(self, track: Track) -> Bool { @stage is :checking and @known == track.size() }

// Works until it's done or the budget is spent, and returns whether the stencil was replaced.
pub fn Mapper.advance(edit self, track: Track, width: Distance, edit budget: Steps) -> Bool {
  spec band = Band { trail: track.items(), width }

  proved require is_chain(band.trail) and stays_in(band.trail, @bounds) and band.trail.size > 0
  proved require @follows(band)
  claim @follows(band) and @bounds == old @bounds and (@is_done(track) or budget == 0)
  claim if @is_done(track) {
    @stencil is some(stencil) and stencil.shows(band, band.box(@bounds))
  }

  claim result or identical(@stencil, old @stencil)
  claim if budget == old budget {
    identical(self, old self) and not result
  } else {
    budget < old budget and @work_left(band).is_less_than((old self).work_left(band))
  }

  var is_replaced = false
  while budget > 0 and not @is_done(track) {
    decreases budget

    budget -= 1
    match @stage {
      :measuring(box) => @measure(track, width, box)
      :drafting(_) => if @draft(track, proof_only(band)) { is_replaced = true }
      :checking => spend(edit budget, @check_next(track, width) / cells_read_per_step)
    }
  }

  is_replaced
}

// Widens the box for a few more pixels, or begins a draft if there are no more.
fn Mapper.measure(edit self, track: Track, width: Distance, so_far: Window?) {
  spec band = Band { trail: track.items(), width }

  proved require stays_in(band.trail, @bounds) and band.trail.size > 0
  proved require @follows(band) and @stage is :measuring(box) and box == so_far
  claim @follows(band) and @bounds == old @bounds and identical(@stencil, old @stencil)
  claim @work_left(band).is_less_than((old self).work_left(band))

  if @known == track.size() and so_far is some(window) {
    proof box_has_band(band, @bounds)
    @stage = :drafting(Draft.new(track, width, window, @stencil))
    return
  }

  var box = so_far
  end = min(@known + trail_pixels_read_per_step, track.size())
  for position in @known..end {
    invariant box == box_of_first(band, position, @bounds)

    square = square_around(track.at(position), width, @bounds)
    box = square.joined_with(box else square)
  }

  @known = end
  @stage = :measuring(box)
}

// Takes one step of the draft, and returns whether that has replaced the stencil.
fn Mapper.draft(edit self, track: Track, band: ProofOnly<Band>) -> Bool {
  proved require band.trail == track.items() and @follows(band) and @stage is :drafting(_)
  claim @follows(band) and @bounds == old @bounds and (result or identical(@stencil, old @stencil))
  claim @work_left(band).is_less_than((old self).work_left(band))

  if edit @stage is :drafting(draft) and not draft.is_finished() {
    draft.step(track)
    return false
  }

  :drafting(finished) = replace(edit @stage, :checking) else panic("it's drafting")
  is_new = finished.twin is none
  @stencil = finished.finish()
  is_new
}

// Finds out whether the next pixel adds anything to the band, and returns how many cells that may
// have read.
fn Mapper.check_next(edit self, track: Track, width: Distance) -> Size {
  spec band = Band { trail: track.items(), width }

  proved require is_chain(band.trail) and stays_in(band.trail, @bounds)
  proved require @follows(band) and @stage is :checking and @known < band.trail.size
  claim @follows(band) and @bounds == old @bounds and identical(@stencil, old @stencil)
  claim @work_left(band).is_less_than((old self).work_left(band))

  stencil = @stencil else panic("it's only checked once there's a stencil")
  before = square_around(track.at(@known - 1), width, @bounds)
  square = square_around(track.at(@known), width, @bounds)
  (column, row) = leading_sides(before, square)
  proof one_more_pixel(band, @known, @bounds)
  if has_all(stencil, column) and has_all(stencil, row) {
    proof box_has_band(band.first(@known), @bounds)
    prove every point: Point {
      if square.has(point) { stencil.has(point) }
    }

    prove stencil.has(Point { x: square.left, y: square.top })
    prove stencil.has(Point { x: square.right, y: square.bottom })
  } else {
    @stage = :measuring(square.joined_with(stencil.window()))
  }

  @known += 1
  (column?.height() else 0) + (row?.width() else 0)
}

// The column and the row that a square gains when its center moves to a neighboring pixel.
fn leading_sides(before: Window, after: Window) -> (Window?, Window?) {
  column = if after.left < before.left {
    some(Window { ..after, right: after.left })
  } else if after.right > before.right {
    some(Window { ..after, left: after.right })
  } else {
    none
  }

  row = if after.top < before.top {
    some(Window { ..after, bottom: after.top })
  } else if after.bottom > before.bottom {
    some(Window { ..after, top: after.bottom })
  } else {
    none
  }

  (column, row)
}

fn has_all(stencil: Stencil, side: Window?) -> Bool {
  claim if result and side is some(pixels) {
    every point: Point {
      if pixels.has(point) { stencil.window().has(point) and stencil.band.has(point) }
    }
  }

  Window { left, top, right, bottom } = side else return true
  for y in top..bottom + 1 {
    for x in left..right + 1 {
      if not stencil.has(Point { x, y }) { return false }
    }
  }

  true
}

// Whether all that it has worked out so far is true of band.
pub spec fn Mapper.follows(self, band: Band) -> Bool {
  (part, box) = (band.first(@known), box_of_first(band, @known, @bounds))
  @known <= band.trail.size and match @stage {
    :measuring(so_far) => so_far == box
    :drafting(draft) => {
      draft.band == part
        and draft.window() == box
        and (draft.twin is none or identical(draft.twin, @stencil))
    }
    :checking => @stencil is some(stencil) and box is some(window) and stencil.shows(part, window)
  }
}

pub spec fn Mapper.is_fresh(self) -> Bool { @known == 0 and @stage is :measuring(none) }

// The mapper's share of the work on a band.
pub spec fn Mapper.work_left(self, band: Band) -> BandWork {
  mapping_left = 2 * max(band.trail.size - @known, 0)
  match @stage {
    :measuring(_) => BandWork { mapping_left: mapping_left + 1 }
    :drafting(draft) => BandWork { mapping_left, draft_left: draft.work_left() + 1 }
    :checking => BandWork { mapping_left }
  }
}

spec fn box_of_first(band: Band, count: Int, bounds: Window) -> Window? {
  if count > 0 { band.first(count).box(bounds) } else { none }
}
