// Watches the route to the pointer, to see how much of it has settled.
//
// A stretch is steady once it's shown again with the pointer a set distance further from its end.
// The route may have gone other ways in between, as it does when a shaky hand flips it between the
// two sides of a pen line. The distance is in pixels, and not in time or events, so a hand that
// rests, trembles or goes back over its track doesn't make anything steady.

import ./geometry { Point, distance, steps_between }
import ./watch { Watch, least_gap }

// A route across flat ground is new with nearly every move, so keeping them all would take memory
// without end.
const routes_kept = 64

// nearest is the closest that the pointer had been, while the route up to here was on show.
data Watched { point: Point, nearest: Int }

pub type Steadiness {
  // The latest different routes, oldest first. Each begins at the last anchor, or is empty if it
  // came another way.
  shown: List<List<Watched>>,
  pub readonly watch: ProofOnly<Watch> = proof_only(Watch {}),
}

pub fn Steadiness.new() -> Steadiness {
  claim result.watch == Watch {}

  Steadiness { shown: [] }
}

// Whether it has yet to see a route.
pub fn Steadiness.is_new(self) -> Bool {
  claim if result { @watch.seen.is_empty() }

  @shown.is_empty()
}

// Takes note of the route that's now on show, which ends at the pointer.
pub fn Steadiness.observe(edit self, route: [Point]) {
  require route.size > 0
  claim @watch == (old @watch).observe(route)

  earlier = @recall(route)
  watched = List.filled_by(route.size, i => {
    gap = steps_between(route[i], route[route.size - 1])
    Watched { point: route[i], nearest: min(gap, earlier.get(i) else gap) }
  })

  if @shown.find_where(other => is_same(other, route)) is some(position) {
    _ = @shown.remove(position)
  } else if @shown.size == routes_kept {
    _ = @shown.remove(0)
  }

  @shown.push(watched)
  @watch = proof_only(@watch.observe(route))
}

// The position of the last steady pixel in a route that's about to be shown.
pub fn Steadiness.last_steady(self, route: [Point], steady_for: Int) -> Size? {
  require route.size > 0
  claim result == @watch.last_steady(route, steady_for)

  nearest = @recall(route)
  for i in reverse 0..nearest.size {
    if steps_between(route[i], route[route.size - 1]) - nearest[i] >= steady_for { return i }
  }

  none
}

// Forgets these pixels, which come before a new anchor. The rest keep their record.
pub fn Steadiness.start_after(edit self, pixels: [Point]) {
  claim @watch == (old @watch).start_after(pixels)

  for edit route in @shown {
    if shared_size(route, pixels) == pixels.size {
      route.remove_range(0, pixels.size)
    } else {
      route.clear()
    }
  }

  @watch = proof_only(@watch.start_after(pixels))
}

// For as much of route as has been shown, the closest that the pointer has been to each pixel.
fn Steadiness.recall(self, route: [Point]) -> List<Int> {
  var nearest = List<Int>()
  for _, earlier in reverse @shown {
    // Each record takes in those before it, so an older route only matters if it goes further.
    known = nearest.size
    if known == route.size { break }
    if known >= earlier.size or earlier[known].point != route[known] { continue }
    for i in known..shared_size(earlier, route) { nearest.push(earlier[i].nearest) }
  }

  nearest
}

fn is_same(earlier: [Watched], route: [Point]) -> Bool {
  // Routes that differ nearly always end differently, which is quick to see.
  earlier.size == route.size
    and earlier.last()?.point == route.last()
    and shared_size(earlier, route) == route.size
}

// How many pixels two routes have in common before they part.
fn shared_size(earlier: [Watched], route: [Point]) -> Size {
  var size = 0
  while size < min(earlier.size, route.size) and earlier[size].point == route[size] { size += 1 }
  size
}
