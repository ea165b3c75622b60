// The trail that the pointer has left since the last anchor, and the band around it.
//
// A trail can be of any length, so a change to it only takes note of what's to be done. The pixels
// are drawn or dropped later, out of the budget, when a route needs their band.

import ./band { Band }
import ./budget { Steps, draw_line, trail_pixels_read_per_step }
import ./geometry {
  Distance, Point, Window, distance, is_chain, stays_in, steps_between, straight_line,
}
import ./mapper { Mapper }
import ./stencil { Stencil }
import ./track { Track }
import ./work_left { BandWork }

pub type Trail {
  pub readonly width: Distance?,
  pub readonly anchor: Point? = none,  // The last anchor, or none if there's no trail.
  pub readonly pointer: Point = Point { x: 0, y: 0 },

  // If this is empty, the trail is the straight segment from the anchor to the pointer. Otherwise
  // it may begin with pixels that the anchor has left behind.
  drawn: Track = Track.new(),

  // How many of the last pixels go on past the pointer, to the end of a route that isn't found yet.
  ahead: Size = 0,
  pub readonly mapper: Mapper,
}
  claim is_chain(@drawn.items()) and stays_in(@drawn.items(), @mapper.bounds)
  claim if @anchor is some(anchor) {
    @width is some(width)
      and @mapper.bounds.has(anchor)
      and @mapper.bounds.has(@pointer)
      and @mapper.follows(Band { trail: @drawn.items(), width })
      and is_drawn(@drawn.items(), @ahead, anchor, @pointer, width)
  }

pub fn Trail.new(bounds: Window, width: Distance?) -> Trail {
  Trail { width, mapper: Mapper.new(bounds) }
}

// The trail's pixels, for claims.
pub spec fn Trail.items(self) -> [Point] {
  opaque
  anchor = @anchor else return []
  width = @width else return []
  drawn = @drawn.items()
  if drawn.is_empty() { return straight_line(anchor, @pointer) }
  trimmed(drawn[..drawn.size - @ahead], anchor, width)
}

// A trail that has gone on to another pixel, as a straight segment would.
pub spec fn extended(trail: [Point], to: Point) -> [Point] {
  last = trail.last() else return []
  line = straight_line(last, to)
  trail + line[min(1, line.size)..]
}

// A trail without the part before its first pixel that's within width of an anchor.
pub spec fn trimmed(trail: [Point], anchor: Point, width: Int) -> [Point] {
  trail[trail.find_where(pixel => distance(pixel, anchor) <= width) else 0..]
}

// A trail with the straight segment from an anchor to its first pixel put in front.
pub spec fn led_in(trail: [Point], anchor: Point) -> [Point] {
  first = trail.first() else return []
  straight_line(anchor, first) + trail[1..]
}

pub fn Trail.points(self) -> List<Point> {
  claim result == @items()
  claim is_chain(result) and stays_in(result, @mapper.bounds)
  claim result.last() == if @anchor is none { none } else { some(@pointer) }
  claim if @anchor is some(anchor) and @width is some(width) {
    distance(result[0], anchor) <= width
  }

  anchor = @anchor else return []
  if @drawn.size() == 0 { return straight_line(anchor, @pointer) }
  var points = List.filled_by(@drawn.size() - @ahead, position => @drawn.at(position))
  points.remove_range(0, points.find_where(pixel => @is_near_anchor(pixel)) else 0)
  points
}

// The band that was last worked out, if there's a width.
pub fn Trail.stencil(self) -> Stencil? {
  if @width is none { none } else { @mapper.stencil }
}

// Makes it the straight segment from anchor to pointer. With no anchor or no width, it's empty.
pub fn Trail.restart(edit self, anchor: Point?, pointer: Point) {
  proved require @mapper.bounds.has(anchor else pointer) and @mapper.bounds.has(pointer)
  claim @has_setup_of(old self) and @anchor == if @width is none { none } else { anchor }
  claim @items() == if @anchor is some(from) { straight_line(from, pointer) } else { [] }
  claim @width is none or @pointer == pointer

  if @width is none { return }
  @anchor = anchor
  @pointer = pointer
  @drawn = Track.new()
  @ahead = 0
  @mapper.start_over()
}

// Works out the band that the trail will have once it's extended to aim. That's ready if any budget
// is left. Returns whether the stencil has been replaced.
pub fn Trail.aim_at(edit self, aim: Point, edit budget: Steps) -> Bool {
  proved require @anchor is not none and @mapper.bounds.has(aim)
  claim @width == old @width and @anchor == old @anchor and @mapper.bounds == old @mapper.bounds
  claim @items() == (old self).items() and (budget == 0 or @is_ready_for(aim))
  claim result or identical(@mapper.stencil, old @mapper.stencil)
  claim if budget == old budget {
    identical(self, old self) and not result
  } else {
    budget < old budget and @work_left(aim).is_less_than((old self).work_left(aim))
  }

  @tidy(edit budget)
  if budget > 0 and @drawn.at(@drawn.size() - 1) != aim { @draw_ahead(aim, edit budget) }
  if budget == 0 { return false }
  @mapper.advance(@drawn, @width else panic("a trail has a width"), edit budget)
}

// Extends the trail to where it was aimed.
pub fn Trail.arrive(edit self, aim: Point) {
  proved require @is_ready_for(aim)
  claim @has_setup_of(old self) and @anchor == old @anchor and @pointer == aim and @is_settled()
  claim @items() == extended((old self).items(), aim)
  claim @items() == (old self).drawn_band().trail

  @pointer = aim
  @ahead = 0
}

// An automatic anchor has been laid, somewhere in the band.
pub fn Trail.trim(edit self, anchor: Point) {
  proved require @mapper.bounds.has(anchor) and @is_settled()
  proved require if @anchor is not none and @width is some(width) {
    Band { trail: @items(), width }.has(anchor)
  }

  claim @has_setup_of(old self) and @anchor == if old @anchor is none { none } else { some(anchor) }
  claim @items()
    == if @width is some(width) { trimmed((old self).items(), anchor, width) } else { [] }

  if @anchor is not none { @anchor = anchor }
}

// From one width to another, the trail is kept, and is led in from the anchor so that the band
// still reaches that. Otherwise it starts again, from anchor to pointer.
pub fn Trail.set_width(
  edit self,
  width: Distance?,
  anchor: Point?,
  pointer: Point,
  edit budget: Steps,
) {
  proved require @is_tidy() and (@width is none or @anchor == anchor)
  proved require @mapper.bounds.has(anchor else pointer) and @mapper.bounds.has(pointer)
  claim @width == width and @anchor == if width is none { none } else { anchor }
  claim @mapper.bounds == old @mapper.bounds and identical(@mapper.stencil, old @mapper.stencil)
  claim budget <= old budget
  claim @items() == match @anchor {
    some(from) if old @width is none => straight_line(from, pointer)
    some(from) => led_in((old self).items(), from)
    none => []
  }

  if width is not none and @anchor is some(from) {
    line = draw_line(from, @drawn.at(0), edit budget)
    @drawn.prepend(line[..line.size - 1])
    @width = width
    @mapper.start_over()
  } else {
    @restart(none, pointer)
    @width = width
    @restart(anchor, pointer)
  }
}

// Draws the trail if it's a straight segment, or drops what the anchor has left behind. That's done
// if any budget is left.
pub fn Trail.tidy(edit self, edit budget: Steps) {
  claim @has_setup_of(old self) and @anchor == old @anchor and @items() == (old self).items()
  claim budget == 0 or @is_tidy()
  claim if budget == old budget {
    identical(self, old self)
  } else {
    budget < old budget and @tidying_left().is_less_than((old self).tidying_left())
  }

  anchor = @anchor else return
  if budget > 0 and @drawn.size() == 0 {
    @drawn.extend(draw_line(anchor, @pointer, edit budget))
    return
  }

  while budget > 0 and not @is_near_anchor(@drawn.at(0)) {
    invariant @has_setup_of(old self) and @anchor == anchor and @items() == (old self).items()
    invariant if budget == old budget {
      identical(self, old self)
    } else {
      budget < old budget and @tidying_left().is_less_than((old self).tidying_left())
    }

    decreases budget

    budget -= 1
    @drop_first()
    for _ in 1..trail_pixels_read_per_step {
      if not @is_near_anchor(@drawn.at(0)) { @drop_first() }
    }
  }
}

fn Trail.drop_first(edit self) {
  proved require @anchor is not none and @drawn.items().size > 0 and not @is_tidy()
  claim @has_setup_of(old self) and @anchor == old @anchor and @items() == (old self).items()
  claim 0 < @drawn.items().size < old @drawn.items().size

  @drawn.drop_first()
  @mapper.start_over()
}

// Draws on from the pointer to aim, in place of whatever was ahead of it.
fn Trail.draw_ahead(edit self, aim: Point, edit budget: Steps) {
  proved require @anchor is not none and @is_tidy() and @mapper.bounds.has(aim) and budget > 0
  claim @has_setup_of(old self) and @anchor == old @anchor and @items() == (old self).items()
  claim @is_tidy() and @drawn.items().last() == aim and budget < old budget

  if @ahead > 0 {
    @drawn.truncate(@drawn.size() - @ahead)
    @mapper.start_over()
  }

  line = draw_line(@pointer, aim, edit budget)
  @drawn.extend(line[1..])
  @ahead = line.size - 1
}

fn Trail.is_near_anchor(self, pixel: Point) -> Bool {
  @anchor is some(anchor) and @width is some(width) and steps_between(pixel, anchor) <= width
}

// What drawn has to be, for a trail that has an anchor.
spec fn is_drawn(drawn: [Point], ahead: Int, anchor: Point, pointer: Point, width: Int) -> Bool {
  if drawn.is_empty() { return ahead == 0 }
  last = drawn.size - ahead - 1
  0 <= last < drawn.size
    and drawn[last] == pointer
    and if ahead == 0 {
      any pixel in drawn { distance(pixel, anchor) <= width }
    } else {
      distance(drawn[0], anchor) <= width
        and drawn[last..] == straight_line(pointer, drawn[drawn.size - 1])
    }
}

pub spec fn Trail.has_setup_of(self, other: Trail) -> Bool {
  @width == other.width
    and @mapper.bounds == other.mapper.bounds
    and identical(@mapper.stencil, other.mapper.stencil)
}

// Whether there's nothing to draw or to drop.
pub spec fn Trail.is_tidy(self) -> Bool { @tidying_left() == BandWork {} }

// Whether just the trail is drawn.
pub spec fn Trail.is_settled(self) -> Bool { @is_tidy() and (@anchor is none or @ahead == 0) }

// The band that the mapper is working out. With no width, there's no trail and it means nothing.
pub spec fn Trail.drawn_band(self) -> Band { Band { trail: @drawn.items(), width: @width else 1 } }

// Whether the stencil is the band that the trail will have once it's extended to aim.
pub spec fn Trail.is_ready_for(self, aim: Point) -> Bool {
  band = @drawn_band()
  @anchor is not none
    and @is_tidy()
    and band.trail.last() == aim
    and @mapper.stencil is some(stencil)
    and stencil.shows(band, band.box(@mapper.bounds))
}

// The share of the work on a band that `tidy` does.
pub spec fn Trail.tidying_left(self) -> BandWork {
  if @anchor is none { return BandWork {} }
  first = @drawn.items().first() else return BandWork { segments_to_draw: 1 }
  is_near = @anchor is some(anchor) and @width is some(width) and distance(first, anchor) <= width
  BandWork { pixels_to_drop: if is_near { 0 } else { @drawn.items().size } }
}

// What's left to do before the band is ready for aim.
pub spec fn Trail.work_left(self, aim: Point) -> BandWork {
  mapping = @mapper.work_left(@drawn_band())
  BandWork {
    ..@tidying_left(),
    segments_to_aim: Int(@drawn.items().last() != aim),
    mapping_left: mapping.mapping_left,
    draft_left: mapping.draft_left,
  }
}

// What a search needs to know of a band that's ready.
pub proof fn ready_band(trail: Trail, aim: Point) {
  require trail.is_ready_for(aim)

  spec band = trail.drawn_band()
  claim trail.stencil() is some(stencil) and stencil.shows(band, band.box(trail.mapper.bounds))
  claim band.trail.last() == aim and band.trail.size <= 1 << 50
  claim is_chain(band.trail) and stays_in(band.trail, trail.mapper.bounds)
  claim trail.anchor is some(anchor) and distance(band.trail[0], anchor) <= band.width
}
