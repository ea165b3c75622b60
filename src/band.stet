// The band around a trail: every pixel that's within a width of one of the trail's.

import ./geometry { Distance, Point, Window, distance, stays_in }

pub spec data Band { trail: List<Point>, width: Distance }

pub spec fn Band.has(self, point: Point) -> Bool {
  opaque
  any pixel in @trail { distance(pixel, point) <= @width }
}

// The smallest box around the part of the band that's inside bounds.
pub spec fn Band.box(self, bounds: Window) -> Window {
  claim bounds.covers(result)
  decreases @trail.size

  last = @trail.last() else return bounds
  square = square_around(bounds.nearest(last), @width, bounds)
  if @trail.size == 1 { return square }
  square.joined_with(@first(@trail.size - 1).box(bounds))
}

// The band around the trail's first few pixels.
pub spec fn Band.first(self, count: Int) -> Band {
  Band { ..self, trail: @trail[..min(max(count, 0), @trail.size)] }
}

// Where a route may go: anywhere in a window, or just in the part of a band that's inside it.
pub spec data Region { window: Window, band: Band? = none }

pub spec fn Region.has(self, point: Point) -> Bool {
  @window.has(point) and if @band is some(band) { band.has(point) }
}

pub spec fn Region.has_all(self, points: [Point]) -> Bool {
  every point in points { @has(point) }
}

// The pixels of bounds that are within width of center.
pub fn square_around(center: Point, width: Distance, bounds: Window) -> Window {
  require bounds.has(center)
  claim never panics
  claim every point: Point {
    result.has(point) == (bounds.has(point) and distance(center, point) <= width)
  }

  Window {
    left: center.x - min(width, center.x - bounds.left),
    top: center.y - min(width, center.y - bounds.top),
    right: center.x + min(width, bounds.right - center.x),
    bottom: center.y + min(width, bounds.bottom - center.y),
  }
}

// The box is around all of the band.
pub proof fn box_has_band(band: Band, bounds: Window) {
  require stays_in(band.trail, bounds)
  claim every point: Point {
    if bounds.has(point) and band.has(point) { band.box(bounds).has(point) }
  }

  claim stays_in(band.trail, band.box(bounds))
  decreases band.trail.size

  if band.trail.size > 1 { box_has_band(band.first(band.trail.size - 1), bounds) }
}

// Each pixel of the trail adds its square to the band, and widens the box to fit.
pub proof fn one_more_pixel(band: Band, count: Int, bounds: Window) {
  require 0 < count < band.trail.size, bounds.has(band.trail[count])

  spec (before, after) = (band.first(count), band.first(count + 1))
  spec square = square_around(band.trail[count], band.width, bounds)
  claim after.box(bounds) == square.joined_with(before.box(bounds))
  claim every point: Point {
    if bounds.has(point) { after.has(point) == (before.has(point) or square.has(point)) }
  }
}
