// Measures what's left to do before a lasso has caught up. Any work makes this less, which is the
// proof that it catches up in the end. None of this is compiled.
//
// Two measures are compared by the first field in which they differ. So a field may grow whenever
// an earlier one shrinks, as when the next event needs a whole new search.

pub spec data WorkLeft {
  events: Int = 0,

  // This is 1 if the first event has an automatic anchor still to lay.
  anchors_due: Int = 0,

  // This is for the route that the first event waits for.
  route: RouteWork = RouteWork {},
}

pub spec fn WorkLeft.is_less_than(self, other: WorkLeft) -> Bool {
  (ours, theirs) = (@route, other.route)
  (@events, @anchors_due, ours.band.in_order(), ours.search.in_order())
    < (other.events, other.anchors_due, theirs.band.in_order(), theirs.search.in_order())
}

pub spec data RouteWork { band: BandWork = BandWork {}, search: SearchWork = SearchWork {} }

pub spec fn RouteWork.is_less_than(self, other: RouteWork) -> Bool {
  (@band.in_order(), @search.in_order()) < (other.band.in_order(), other.search.in_order())
}

// A trail is tidied, then extended to where it's aimed, and then its band is mapped.
pub spec data BandWork {
  // This is 1 if the trail is a straight segment that hasn't been drawn yet.
  segments_to_draw: Int = 0,

  // If the anchor has left any of the trail behind, all of its pixels count here.
  pixels_to_drop: Int = 0,

  // This is 1 if the trail hasn't been drawn on to where it's aimed.
  segments_to_aim: Int = 0,

  // Each pixel that the mapper hasn't looked at counts as 2, and a draft that it has to begin as 1.
  // So this falls even when a pixel turns out to need a new draft.
  mapping_left: Int = 0,

  // This is what's left of the stencil that's being made.
  draft_left: Int = 0,
}
  where segments_to_draw >= 0,
    pixels_to_drop >= 0,
    segments_to_aim >= 0,
    mapping_left >= 0,
    draft_left >= 0

pub spec fn BandWork.is_less_than(self, other: BandWork) -> Bool { @in_order() < other.in_order() }

spec fn BandWork.in_order(self) -> (Int, Int, Int, Int, Int) {
  (@segments_to_draw, @pixels_to_drop, @segments_to_aim, @mapping_left, @draft_left)
}

pub spec data SearchWork {
  searches_to_start: Int = 0,
  cells_to_prepare: Int = 0,
  levels_to_visit: Int = 0,  // These are the costs from the search's level up to the goal's.
  pixels_to_visit: Int = 0,  // These are waiting at the search's level.
  pixels_to_read: Int = 0,
}
  where searches_to_start >= 0,
    cells_to_prepare >= 0,
    levels_to_visit >= 0,
    pixels_to_visit >= 0,
    pixels_to_read >= 0

pub spec fn SearchWork.is_less_than(self, other: SearchWork) -> Bool {
  @in_order() < other.in_order()
}

spec fn SearchWork.in_order(self) -> (Int, Int, Int, Int, Int) {
  (@searches_to_start, @cells_to_prepare, @levels_to_visit, @pixels_to_visit, @pixels_to_read)
}
