// The terms of the claims in lasso.stet and events.stet. None of this is compiled.

part of lasso

// The number of anchors that the waiting events can't remove.
spec fn Lasso.lasting_anchors(self) -> Int {
  @traced.ends.size - @events.items().count(event => event is :back_up(_))
}

// Whether the trail could be trimmed for an anchor at any pixel of the live route.
spec fn Lasso.can_anchor_anywhere(self) -> Bool {
  band = @state().band() else return true
  @trail.is_settled() and every point in @traced.live.points { band.has(point) }
}

// Whether the live route, if one is on show, ends at aim and was searched for if it had to be.
spec fn has_arrived(traced: Outline, trail: Trail, router: Router, aim: Aim) -> Bool {
  live = traced.live
  if traced.is_closed or live.points.is_empty() { return true }
  if live.points.last() != aim.point { return false }
  if trail.width is not none and trail.pointer != aim.point { return false }
  if aim.mode == :straight or live.points.size == 1 { return true }
  scope = live.scope else return false
  width = trail.width else return not scope.is_band and router.is_best(live.points, scope)
  router.is_best_in(live.points, scope, Band { trail: trail.items(), width })
}
