// The loop that catches a lasso up, and the reason that it ends.

part of lasso

// Runs frames on this budget until there's nothing left to do, as a caller's own loop would.
internal fn Lasso.work_until_caught_up(edit self, budget: Steps) {
  proved require budget > 0
  claim @is_caught_up() and @state() == (old self).outcome() and @pointer == old @pointer
  claim terminates

  while not @is_caught_up() {
    spec left = @work_left()
    spec band = left.route.band
    spec search = left.route.search

    invariant @lasting_anchors() >= (old self).lasting_anchors()
    invariant @traced.keeps(old @traced, (old self).lasting_anchors())
    invariant @outcome() == (old self).outcome()

    // This is all of left, in order. A `decreases` can't take a record.
    decreases (
      left.events,
      left.anchors_due,
      band.segments_to_draw,
      band.pixels_to_drop,
      band.segments_to_aim,
      band.mapping_left,
      band.draft_left,
      search.searches_to_start,
      search.cells_to_prepare,
      search.levels_to_visit,
      search.pixels_to_visit,
      search.pixels_to_read,
    )

    @work(budget)
  }
}

spec fn Lasso.work_left(self) -> WorkLeft {
  opaque

  claim result.events == @events.items().size

  event = @events.items().first() else return WorkLeft {}
  if @traced.anchored.is_empty() { return WorkLeft { events: @events.size } }
  to = if event is :move(aim) | :click(aim) { aim.point } else { @traced.anchored[0] }
  is_due = event is :move(aim) and @rules().due_end(@state(), aim) is not none
  WorkLeft { events: @events.size, anchors_due: Int(is_due), route: @route_work_left(to) }
}

spec fn Lasso.route_work_left(self, to: Point) -> RouteWork {
  from = @traced.anchored.last() else return RouteWork {}
  @router.route_work_left(@trail, from, to, @traced.live.scope)
}
