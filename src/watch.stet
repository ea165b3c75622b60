// Defines what's steady, from every route that has been shown. Steadiness keeps only a summary of
// those, and is proved to give the same answers. None of this is compiled.

import ./geometry { Point, distance }

pub spec data Watch {
  // Each route since the watch began, oldest first, from where it began to the pointer.
  seen: List<List<Point>> = [],

  // What has been anchored since it began, up to but not including the last anchor.
  fixed: List<Point> = [],
}

// Here and below, route goes from the last anchor to the pointer.
pub spec fn Watch.observe(self, route: [Point]) -> Watch {
  Watch { ..self, seen: @seen + [@fixed + route] }
}

// An anchor has been laid just past these pixels.
pub spec fn Watch.start_after(self, pixels: [Point]) -> Watch {
  Watch { ..self, fixed: @fixed + pixels }
}

// The position of the last steady pixel in a route that's about to be shown.
pub spec fn Watch.last_steady(self, route: [Point], steady_for: Int) -> Int? {
  opaque

  claim if result is some(position) { @is_steady(route, position, steady_for) }
  claim every later in (result else -1) + 1..route.size { not @is_steady(route, later, steady_for) }

  range_list(0, route.size).find_last_where(position => @is_steady(route, position, steady_for))
}

// Whether the route up to a pixel has been shown before, with the pointer this much nearer to it.
pub spec fn Watch.is_steady(self, route: [Point], position: Int, steady_for: Int) -> Bool {
  if not (0 <= position < route.size) { return false }
  part = @fixed + route[..=position]
  least_gap(part, @seen) is some(least) and gap(part, route) - least >= steady_for
}

// The closest that the pointer has been to the end of part, while part was on show. That's
// forgotten once none of the recent routes has it.
pub spec fn least_gap(part: [Point], seen: [List<Point>]) -> Int? {
  opaque

  // The gap is a real one, from a time when part was on show.
  claim if result is some(least) {
    any route in seen { part.is_prefix_of(route) and gap(part, route) == least }
  }

  newest = try seen.last()
  if not any route in recent(seen) { part.is_prefix_of(route) } { return none }
  earlier = least_gap(part, seen[..seen.size - 1])
  if not part.is_prefix_of(newest) { return earlier }
  min(gap(part, newest), earlier else gap(part, newest))
}

// The last 64 different routes, in the order that they were last shown.
pub spec fn recent(seen: [List<Point>]) -> [List<Point>] {
  opaque

  newest = seen.last() else return []
  earlier = recent(seen[..seen.size - 1])
  if earlier.find(newest) is some(at) { return earlier[..at] + earlier[at + 1..] + [newest] }
  earlier[Int(earlier.size == 64)..] + [newest]
}

// How far the pointer, at the end of route, is from the end of part.
pub spec fn gap(part: [Point], route: [Point]) -> Int {
  if part.last() is some(pixel) and route.last() is some(pointer) {
    distance(pixel, pointer)
  } else {
    0
  }
}

// Nothing is steady that hasn't been shown before, with the pointer that much nearer.
pub proof fn steady_was_shown(watch: Watch, route: [Point], position: Int, steady_for: Int) {
  require watch.is_steady(route, position, steady_for)

  spec part = watch.fixed + route[..=position]
  claim any earlier in watch.seen {
    part.is_prefix_of(earlier) and gap(part, route) - gap(part, earlier) >= steady_for
  }
}

// Whether each route ended less than half of steady_for from center.
pub spec fn rested_at(seen: [List<Point>], center: Point, steady_for: Int) -> Bool {
  every route in seen {
    route.last() is some(pointer) and 2 * distance(pointer, center) < steady_for
  }
}

pub proof fn resting_makes_nothing_steady(
  watch: Watch,
  route: [Point],
  center: Point,
  steady_for: Int,
) {
  require rested_at(watch.seen + [route], center, steady_for)
  claim watch.last_steady(route, steady_for) is none
}
