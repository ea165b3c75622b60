// Watches the route to the pointer, to see how much of it has settled.
//
// A stretch is steady once it's shown again with the pointer a set distance further from its end.
// The route may have gone other ways in between, as it does when a shaky hand flips it between the
// two sides of a pen line. The distance is in pixels, and not in time or events, so a hand that
// rests, trembles or goes back over its track doesn't make anything steady.

part steadiness_proof

import ./geometry { Point, distance, steps_between }
import ./watch { Watch, gap, least_gap, recent }

// A route across flat ground is new with nearly every move, so keeping them all would take memory
// without end.
const routes_kept = 64

// For each pixel, nearest is the closest that the pointer had been while the route up to there was
// on show.
data Record { route: List<Point>, nearest: List<Int> } where route.size == nearest.size

pub type Steadiness {
  // The latest different routes, oldest first. Each begins at the last anchor, or is empty if it
  // came another way.
  records: List<Record>,
  pub readonly watch: ProofOnly<Watch> = proof_only(Watch {}),
}
  claim has_routes(@records, @watch) and has_gaps(@records, @watch)
  claim if @records.is_empty() { @watch.seen.is_empty() }

pub fn Steadiness.new() -> Steadiness {
  claim result.watch == Watch {}

  Steadiness { records: [] }
}

// Whether it has yet to see a route.
pub fn Steadiness.is_new(self) -> Bool {
  claim if result { @watch.seen.is_empty() }

  @records.is_empty()
}

// Takes note of the route that's now on show, which ends at the pointer.
pub fn Steadiness.observe(edit self, route: [Point]) {
  require route.size > 0
  claim @watch == (old @watch).observe(route)

  earlier = @recall(route)
  nearest = List.filled_by(route.size, i => {
    now = steps_between(route[i], route[route.size - 1])
    min(now, earlier.get(i) else now)
  })

  // Routes that differ nearly always end differently, which is quick to see.
  same = @records.find_where(other => other.route.last() == route.last() and other.route == route)
  if same is some(position) {
    _ = @records.remove(position)
  } else if @records.size == routes_kept {
    _ = @records.remove(0)
  }

  @records.push(Record { route, nearest })
  @watch = proof_only(@watch.observe(route))
  proof observing(old self, route, @records[@records.size - 1].nearest, same, @records)
}

// The position of the last steady pixel in a route that's about to be shown.
pub fn Steadiness.last_steady(self, route: [Point], steady_for: Int) -> Size? {
  require route.size > 0
  claim result == @watch.last_steady(route, steady_for)

  nearest = @recall(route)
  prove every i in 0..route.size {
    @watch.is_steady(route, i, steady_for)
      == (i < nearest.size and distance(route[i], route[route.size - 1]) - nearest[i] >= steady_for)
  }

  for i in reverse 0..nearest.size {
    if steps_between(route[i], route[route.size - 1]) - nearest[i] >= steady_for { return i }
  }

  none
}

// Forgets these pixels, which come before a new anchor. The rest keep their record.
pub fn Steadiness.start_after(edit self, pixels: [Point]) {
  claim @watch == (old @watch).start_after(pixels)

  for edit record in @records { record.start_after(pixels) }
  @watch = proof_only(@watch.start_after(pixels))
  proof anchoring(old self, pixels, @records)
}

fn Record.start_after(edit self, pixels: [Point]) {
  claim is_remainder_of(self, old self, pixels)

  dropped = if shared_size(@route, pixels) == pixels.size { pixels.size } else { @route.size }
  @route.remove_range(0, dropped)
  @nearest.remove_range(0, dropped)
}

// For as much of route as has been shown, the closest that the pointer has been to each pixel.
fn Steadiness.recall(self, route: [Point]) -> List<Int> {
  claim result.size <= route.size
  claim every i in 0..route.size {
    least_gap(@watch.fixed + route[..=i], @watch.seen) == result.get(i)
  }

  var nearest = List<Int>()
  for k, record in reverse @records {
    invariant every i in 0..nearest.size {
      least_gap(@watch.fixed + route[..=i], @watch.seen) == nearest[i]
    }

    invariant every later in k..@records.size {
      nearest.size == route.size or not route[..=nearest.size].is_prefix_of(@records[later].route)
    }

    // Each record takes in those before it, so an older route only matters if it goes further.
    known = nearest.size
    if known == route.size { return nearest }
    if record.route.get(known) != route[known] { continue }
    shared = shared_size(record.route, route)
    if shared > known { nearest.extend(record.nearest[known..shared]) }
  }

  nearest
}

// How many pixels two routes have in common before they part.
fn shared_size(a: [Point], b: [Point]) -> Size {
  claim result <= min(a.size, b.size) and a[..result] == b[..result]
  claim result == min(a.size, b.size) or a[result] != b[result]

  var size = 0
  while size < min(a.size, b.size) and a[size] == b[size] { size += 1 }
  size
}
