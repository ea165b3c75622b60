// Defines what's steady, from every route that has been seen. Steadiness keeps only a summary of
// those, and is proved to give the same answers. None of this is compiled.

import ./geometry { Point, distance }

pub spec data Watch {
  // Each route since the watch began, oldest first, from where it began to the pointer.
  seen: List<List<Point>> = [],

  // What has been anchored of the newest route, up to but not including the last anchor.
  fixed: List<Point> = [],
}

// route goes from the last anchor to the pointer.
pub spec fn Watch.observe(self, route: [Point]) -> Watch {
  Watch { ..self, seen: @seen + [@fixed + route] }
}

// An anchor has been laid at this position in the live route.
pub spec fn Watch.start_at(self, position: Int) -> Watch {
  Watch { ..self, fixed: @newest()[..min(@fixed.size + max(position, 0), @newest().size)] }
}

pub spec fn Watch.newest(self) -> [Point] { @seen.last() else [] }

pub spec fn Watch.live_size(self) -> Int { max(@newest().size - @fixed.size, 0) }

// The position in the live route of its last steady pixel.
pub spec fn Watch.last_steady(self, steady_for: Int) -> Int? {
  opaque

  claim if result is some(position) { @is_steady(position, steady_for) }
  claim every later in (result else -1) + 1..@live_size() { not @is_steady(later, steady_for) }

  range_list(0, @live_size()).find_last_where(position => @is_steady(position, steady_for))
}

// Whether the pointer has drawn this much further from a pixel of the live route, while the route
// up to that pixel stayed the same.
pub spec fn Watch.is_steady(self, position: Int, steady_for: Int) -> Bool {
  if not (0 <= position < @live_size()) { return false }
  part = @newest()[..=@fixed.size + position]
  gap(part, @newest()) - least_gap(part, @seen) >= steady_for
}

// The closest that the pointer has been to the end of part, since part last changed.
pub spec fn least_gap(part: [Point], seen: [List<Point>]) -> Int {
  newest = seen.last() else return 0
  earlier = seen[..seen.size - 1]
  if earlier.last() is some(previous) and part.is_prefix_of(previous) {
    min(gap(part, newest), least_gap(part, earlier))
  } else {
    gap(part, newest)
  }
}

// How far the pointer, at the end of route, is from the end of part.
pub spec fn gap(part: [Point], route: [Point]) -> Int {
  if part.last() is some(pixel) and route.last() is some(pointer) {
    distance(pixel, pointer)
  } else {
    0
  }
}

// Once the last steady pixel has been anchored, nothing past it is steady until the pointer moves.
pub proof fn nothing_steady_is_left(watch: Watch, steady_for: Int, end: Int, route: [Point]) {
  require steady_for >= 1,
    watch.last_steady(steady_for) == end,
    route.last() == watch.newest().last()

  spec after = watch.start_at(end).observe(route)
  claim (after.last_steady(steady_for) else 0) == 0

  if after.last_steady(steady_for) is some(position) and position > 0 {
    part = after.newest()[..=after.fixed.size + position]
    prove part.is_prefix_of(watch.newest())
  }
}

// A new route to the same pointer makes nothing steady that wasn't already.
pub proof fn same_pointer_steadies_nothing(watch: Watch, steady_for: Int, route: [Point]) {
  require steady_for >= 1, route.size > 0
  require watch.seen.is_empty() or route.last() == watch.newest().last()

  spec after = watch.observe(route)
  claim if after.last_steady(steady_for) is some(position) {
    watch.last_steady(steady_for) is some(earlier) and position <= earlier
  }
}

// Whether each route ended less than half of steady_for from center.
pub spec fn rested_at(seen: [List<Point>], center: Point, steady_for: Int) -> Bool {
  every route in seen {
    route.last() is some(pointer) and 2 * distance(pointer, center) < steady_for
  }
}

pub proof fn resting_makes_nothing_steady(watch: Watch, center: Point, steady_for: Int) {
  require rested_at(watch.seen, center, steady_for)
  claim watch.last_steady(steady_for) is none

  if watch.last_steady(steady_for) is some(position) {
    gap_stays_wide(watch.newest()[..=watch.fixed.size + position], watch.seen, center, steady_for)
  }
}

proof fn gap_stays_wide(part: [Point], seen: [List<Point>], center: Point, steady_for: Int) {
  require part.size > 0, seen.size > 0, rested_at(seen, center, steady_for)
  claim 2 * least_gap(part, seen) > 2 * distance(part[part.size - 1], center) - steady_for

  if seen.size > 1 {
    gap_stays_wide(part, seen[..seen.size - 1], center, steady_for)
  }
}
