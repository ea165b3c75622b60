// Watches the route to the pointer, to see how much of it has stopped changing.
//
// A pixel is steady once the route up to it has stayed the same while the pointer drew a set
// distance further away from it. That's measured in pixels, and not in time or events, so a hand
// that rests, trembles or goes back over its track doesn't make anything steady.

import ./geometry { Point, distance, steps_between }
import ./watch { Watch, least_gap }

// nearest is the closest that the pointer has been since the route up to here last changed.
data Watched { point: Point, nearest: Int }

pub type Steadiness {
  route: List<Watched>,
  pub readonly watch: ProofOnly<Watch> = proof_only(Watch {}),
}
  claim @watch.fixed.is_prefix_of(@watch.newest()) and @route.size == @watch.live_size()
  claim every i in 0..@route.size { sums_up(@route[i], @watch, i) }
  claim if @route.is_empty() { @watch == Watch {} }

pub fn Steadiness.new() -> Steadiness {
  claim result.watch == Watch {}

  Steadiness { route: [] }
}

// Whether it has yet to see a route.
pub fn Steadiness.is_new(self) -> Bool {
  claim if result { @watch == Watch {} }

  @route.is_empty()
}

pub spec fn Steadiness.size(self) -> Int { @route.size }

// Takes note of the newest route, which ends at the pointer.
pub fn Steadiness.observe(edit self, route: [Point]) {
  require route.size > 0
  claim @size() == route.size and @watch == (old @watch).observe(route)

  var unchanged = 0
  while unchanged < min(route.size, @route.size) and @route[unchanged].point == route[unchanged] {
    unchanged += 1
  }

  @route.truncate(unchanged)
  pointer = route[route.size - 1]
  for edit watched in @route {
    watched.nearest = min(watched.nearest, steps_between(watched.point, pointer))
  }

  for point in route[unchanged..] {
    @route.push(Watched { point, nearest: steps_between(point, pointer) })
  }

  @watch = proof_only(@watch.observe(route))

  // Each pixel's record still sums up the routes that have been seen.
  prove every i in 0..@route.size { sums_up(@route[i], @watch, i) } by {
    // A pixel before the first change keeps its least gap so far, and one after it starts afresh.
    observing(old self, route, unchanged, i)
  }
}

// The position in the newest route of its last steady pixel.
pub fn Steadiness.last_steady(self, steady_for: Int) -> Size? {
  claim if result is some(position) { position < @size() }
  claim result == @watch.last_steady(steady_for)

  prove every i in 0..@route.size {
    @watch.is_steady(i, steady_for)
      == (distance(@route[i].point, @route[@route.size - 1].point) - @route[i].nearest
        >= steady_for)
  }

  pointer = (try @route.last()).point
  @route.find_last_where(
    watched => steps_between(watched.point, pointer) - watched.nearest >= steady_for
  )
}

// Forgets the pixels before a new anchor. The rest keep their record.
pub fn Steadiness.start_at(edit self, position: Size) {
  proved require position < @size()
  claim @watch == (old @watch).start_at(position)

  @route.remove_range(0, position)
  @watch = proof_only(@watch.start_at(position))
}

spec fn sums_up(watched: Watched, watch: Watch, position: Int) -> Bool {
  at = watch.fixed.size + position
  0 <= at < watch.newest().size
    and watched.point == watch.newest()[at]
    and watched.nearest == least_gap(watch.newest()[..=at], watch.seen)
}

// What a new route does to one pixel's record, if its first pixels are unchanged.
proof fn observing(before: Steadiness, route: [Point], unchanged: Int, position: Int) {
  require 0 <= position < route.size, 0 <= unchanged <= min(route.size, before.route.size)
  require every i in 0..unchanged { before.route[i].point == route[i] }
  require unchanged == min(route.size, before.route.size)
    or before.route[unchanged].point != route[unchanged]

  spec after = before.watch.observe(route)
  spec gap = distance(route[position], route[route.size - 1])
  claim least_gap(after.newest()[..=after.fixed.size + position], after.seen)
    == if position < unchanged { min(before.route[position].nearest, gap) } else { gap }
}
