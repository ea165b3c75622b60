// The terms and lemmas that show that the records sum up the watch. None of this is compiled.

part of steadiness

// There's a record for each recent route, from the last anchor on.
spec fn has_routes(records: [Record], watch: Watch) -> Bool {
  opaque
  records.size == recent(watch.seen).size and every k in 0..records.size {
    records[k].route == remainder_of(recent(watch.seen)[k], watch.fixed)
  }
}

// The latest record that has a stretch has its least gap.
spec fn has_gaps(records: [Record], watch: Watch) -> Bool {
  opaque
  every k: Int, stretch: List<Point> {
    if is_latest(records, k, stretch) {
      least_gap(watch.fixed + stretch, watch.seen) == records[k].nearest[stretch.size - 1]
    }
  }
}

spec fn is_latest(records: [Record], k: Int, stretch: [Point]) -> Bool {
  0 <= k < records.size
    and stretch.size > 0
    and stretch.is_prefix_of(records[k].route)
    and every later in k + 1..records.size { not stretch.is_prefix_of(records[later].route) }
}

// What comes after these pixels in a route, or nothing if it doesn't begin with them.
spec fn remainder_of(route: [Point], pixels: [Point]) -> [Point] {
  if pixels.is_prefix_of(route) { route[pixels.size..] } else { [] }
}

spec fn is_remainder_of(record: Record, whole: Record, pixels: [Point]) -> Bool {
  record.route == remainder_of(whole.route, pixels)
    and record.nearest == whole.nearest[whole.nearest.size - record.route.size..]
}

proof fn remainder_begins_with(route: [Point], pixels: [Point], stretch: [Point]) {
  require stretch.size > 0
  claim stretch.is_prefix_of(remainder_of(route, pixels)) == (pixels + stretch).is_prefix_of(route)
  claim (stretch == remainder_of(route, pixels)) == (pixels + stretch == route)
}

proof fn latest_has_gap(steadiness: Steadiness, k: Int, stretch: [Point]) {
  require is_latest(steadiness.records, k, stretch)
  claim least_gap(steadiness.watch.fixed + stretch, steadiness.watch.seen)
    == steadiness.records[k].nearest[stretch.size - 1]
}

// Cutting each record at a new anchor keeps them true to the watch.
proof fn anchoring(before: Steadiness, pixels: [Point], records: [Record]) {
  require records.size == before.records.size
  require every k in 0..records.size { is_remainder_of(records[k], before.records[k], pixels) }

  spec watch = before.watch.start_after(pixels)
  claim has_routes(records, watch) and has_gaps(records, watch)

  prove every k: Int, stretch: List<Point> {
    if is_latest(records, k, stretch) {
      least_gap(watch.fixed + stretch, watch.seen) == records[k].nearest[stretch.size - 1]
    }
  } by {
    prove every j in 0..records.size {
      stretch.is_prefix_of(records[j].route)
        == (pixels + stretch).is_prefix_of(before.records[j].route)
    }
  }
}

// The list without the record that makes room for a new one, if one has to.
spec fn with_room(records: [Record], same: Int?) -> [Record] {
  if same is some(k) and 0 <= k < records.size { return records[..k] + records[k + 1..] }
  records[Int(records.size == routes_kept)..]
}

// So does adding a record for a new route. same is where that route was already, if it was.
proof fn observing(
  before: Steadiness,
  route: [Point],
  nearest: [Int],
  same: Int?,
  records: [Record],
) {
  spec watch = before.watch.observe(route)

  require route.size > 0,
    nearest.size == route.size,
    same == before.records.find_where(other => other.route == route)
  require records.size > 0, records[..records.size - 1] == with_room(before.records, same)
  require records[records.size - 1].route == route, records[records.size - 1].nearest == nearest
  require every i in 0..route.size {
    now = distance(route[i], route[route.size - 1])
    nearest[i] == min(now, least_gap(watch.fixed + route[..=i], before.watch.seen) else now)
  }

  claim has_routes(records, watch) and has_gaps(records, watch)

  whole = watch.fixed + route
  routes = recent(before.watch.seen)
  prove every k in 0..routes.size { (before.records[k].route == route) == (routes[k] == whole) }

  prove routes.find(whole) == same
  prove has_routes(records, watch)

  prove every k: Int, stretch: List<Point> {
    if is_latest(records, k, stretch) {
      least_gap(watch.fixed + stretch, watch.seen) == records[k].nearest[stretch.size - 1]
    }
  } by {
    part = watch.fixed + stretch
    prove records[k].route == remainder_of(recent(watch.seen)[k], watch.fixed)
    remainder_begins_with(recent(watch.seen)[k], watch.fixed, stretch)

    // An older record is only the latest for a stretch that the new route doesn't have.
    if k < records.size - 1 {
      was_at =
        k + Int(if same is some(position) { k >= position } else { routes.size == routes_kept })
      prove not stretch.is_prefix_of(route)
      latest_has_gap(before, was_at, stretch)
    }
  }
}
