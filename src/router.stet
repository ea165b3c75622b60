// Chooses the window and the tolls for each route, and keeps the search going between calls.

import ./band { Band, Region, box_has_band }
import ./budget { Steps, spend, steps_to_start_search }
import ./geometry {
  Distance, Point, Sides, Window, distance, is_chain, is_on_border, joins, sides_of, stays_in,
}
import ./outline { Route, Scope }
import ./picture { Picture, is_cheapest_in }
import ./search { Search, region_of }
import ./stencil { Stencil }
import ./task { Task, band_has_route, route_is_cheapest, same_pixels_same_route, window_has_routes }
import ./trail { Trail, extended, ready_band }
import ./work_left { RouteWork, SearchWork }

pub type Router { pub readonly picture: Picture, pub readonly margin: Distance, search: Search? }
  claim if @search is some(search) {
    identical(search.picture, @picture.with_border(search.picture.border_edges()))
  }

pub fn Router.new(picture: Picture, margin: Distance) -> Router {
  Router { picture, margin, search: none }
}

// A route that's aimed at the border makes an edge of each side that either of its ends is on. That
// lasts as long as the window does, or a hand that trembles on and off the border would start a new
// search with every move.
//
// If there's a band, band_box is the box around it, which takes the window's place.
pub fn scope_for(
  bounds: Window,
  margin: Distance,
  from: Point,
  to: Point,
  earlier: Scope?,
  band_box: Window?,
) -> Scope {
  require bounds.has(from), bounds.has(to)

  kept = if earlier?.is_band == true { none } else { earlier?.window }
  aimed_at = if is_on_border(to, bounds) {
    sides_of(to, bounds).joined_with(sides_of(from, bounds))
  } else {
    Sides {}
  }

  Scope {
    window: band_box else window_for(bounds, margin, from, to, kept),
    is_band: band_box is not none,
    border: aimed_at.joined_with(earlier?.border else Sides {}),
  }
}

fn scope_of(search: Search) -> Scope {
  Scope {
    window: search.window(),
    border: search.picture.border_edges(),
    is_band: search.stencil is not none,
  }
}

// The window that's searched for a route. earlier is that of the route before, if it was from the
// same anchor. If a window could shrink, a trembling hand could start a new search with every move.
pub fn window_for(
  bounds: Window,
  margin: Distance,
  from: Point,
  to: Point,
  earlier: Window? = none,
) -> Window {
  require bounds.has(from), bounds.has(to)
  claim never panics
  claim terminates
  claim result.has(from) and result.has(to)
  claim if bounds.covers(earlier else bounds) { bounds.covers(result) }
  claim if earlier is some(window) { result.covers(window) }
  claim has_margin(result, from, margin, bounds) and has_margin(result, to, margin, bounds)

  needed = Window {
    left: from.x - reach(from.x - to.x, margin, from.x - bounds.left),
    top: from.y - reach(from.y - to.y, margin, from.y - bounds.top),
    right: from.x + reach(to.x - from.x, margin, bounds.right - from.x),
    bottom: from.y + reach(to.y - from.y, margin, bounds.bottom - from.y),
  }

  needed.joined_with(earlier else needed)
}

// How far a window extends to one side, to leave a margin beyond a goal that's this far away. A new
// window means a new search, so it grows by doubling, and most moves of the pointer leave it alone.
fn reach(distance: Int, margin: Distance, room: Size) -> Size {
  claim min(max(distance, 0) + margin, room) <= result <= room

  var reach: Int = margin
  while reach < room and reach - margin < max(distance, 1) { reach *= 2 }
  min(reach, room)
}

// Returns the cheapest route, and takes the steps that it needed out of budget. If that runs out it
// returns none, and a call for the same route carries on from there. With a stencil, the route
// keeps to its pixels.
pub fn Router.route(
  edit self,
  from: Point,
  to: Point,
  earlier: Scope?,
  edit budget: Steps,
  stencil: Stencil? = none,
) -> Route? {
  require @picture.bounds.has(from), @picture.bounds.has(to)
  proved require budget > 0 and @picture.bounds.covers(earlier?.window else @picture.bounds)
  proved require if stencil is some(band) {
    @picture.bounds.covers(band.window()) and band.has(from) and band.has(to)
  }

  proved require stencil is none or @keeps_to(stencil)
  spec wanted =
    scope_for((old self).picture.bounds, (old self).margin, from, to, earlier, stencil?.window())
  spec task = task_for((old self).picture, wanted, from, region_of(wanted.window, stencil).band)
  proved require stencil is none or task.has_route_to(to)
  claim @has_setup_of(old self) and @keeps_to(stencil)
  claim budget < old budget and (result is not none or budget == 0)
  claim if result is some(route) {
    joins(route.points, from, to)
      and stays_in(route.points, @picture.bounds)
      and route.scope is some(scope)
      and (scope.is_band or @is_best(route.points, scope))
      and scope == wanted
      and route.points == task.route_to(to)
  }

  claim if result is none {
    @work_left(from, to, earlier, stencil?.window())
      .is_less_than((old self).work_left(from, to, earlier, stencil?.window()))
  }

  // Each pixel of a route is paid for, by this call or an earlier one.
  claim @pixels_read() + (if result is some(route) { route.points.size } else { 0 })
    <= (old self).pixels_read() + old budget - budget

  scope = scope_for(@picture.bounds, @margin, from, to, earlier, stencil?.window())
  if not (@search is some(last) and last.start == from and scope_of(last) == scope) {
    @search = Search.new(@picture.with_border(scope.border), scope.window, from, stencil)
    spend(edit budget, steps_to_start_search)
  }

  edit search = @search else panic("there's a search by now")
  proof if stencil is none { window_has_routes(search.task(), to) }
  budget -= search.advance(to, budget)
  if budget == 0 { return none }

  Route { points: try search.read_route(to, edit budget), scope }
}

// The same, from the trail's anchor and inside the band that it has once it's extended to `to`. The
// trail is only extended when the route has been found.
pub fn Router.route_in_band(
  edit self,
  edit trail: Trail,
  to: Point,
  earlier: Scope?,
  edit budget: Steps,
) -> Route? {
  proved require trail.anchor is not none and trail.mapper.bounds == @picture.bounds
  proved require budget > 0 and @picture.bounds.covers(earlier?.window else @picture.bounds)
  proved require @picture.bounds.has(to) and @keeps_to(trail.mapper.stencil)
  claim @has_setup_of(old self) and @keeps_to(trail.mapper.stencil)
  claim trail.width == old trail.width and trail.anchor == old trail.anchor
  claim trail.mapper.bounds == @picture.bounds
  claim budget < old budget and (result is not none or budget == 0)
  claim trail.items()
    == if result is none { (old trail).items() } else { extended((old trail).items(), to) }

  spec from = old trail.anchor else to
  claim if result is some(route) and trail.width is some(width) {
    band = Band { trail: trail.items(), width }
    joins(route.points, from, to)
      and stays_in(route.points, @picture.bounds)
      and trail.is_settled()
      and trail.pointer == to
      and route.scope is some(scope)
      and @is_best_in(route.points, scope, band)
      and scope == scope_for(@picture.bounds, @margin, from, to, earlier, band.box(@picture.bounds))
      and route.points == task_for(@picture, scope, from, band).route_to(to)
  }

  claim if result is none {
    @route_work_left(trail, from, to, earlier)
      .is_less_than((old self).route_work_left(old trail, from, to, earlier))
  }

  claim @pixels_read() + (if result is some(route) { route.points.size } else { 0 })
    <= (old self).pixels_read() + old budget - budget

  // A new band may have the same box as the old one, so the search's scope wouldn't show it.
  if trail.aim_at(to, edit budget) { @search = none }
  if budget == 0 { return none }

  proof stencil_stands_for_band(self, trail, to, earlier)
  anchor = trail.anchor else panic("there's a trail")
  route = try @route(anchor, to, earlier, edit budget, trail.stencil())
  trail.arrive(to)
  route
}

// Whether the search, if it has a stencil, has this one.
pub spec fn Router.keeps_to(self, stencil: Stencil?) -> Bool {
  if @search is some(search) { search.stencil is none or identical(search.stencil, stencil) }
}

pub spec fn task_for(picture: Picture, scope: Scope, start: Point, band: Band?) -> Task {
  Task {
    picture: picture.with_border(scope.border),
    region: Region { window: scope.window, band },
    start,
  }
}

pub spec fn Router.route_work_left(
  self,
  trail: Trail,
  from: Point,
  to: Point,
  earlier: Scope?,
) -> RouteWork {
  RouteWork {
    band: trail.work_left(to),
    search: @work_left(from, to, earlier, trail.stencil()?.window()),
  }
}

// The search that's under way only counts if it's the one that the route needs.
pub spec fn Router.work_left(
  self,
  from: Point,
  to: Point,
  earlier: Scope?,
  band_box: Window?,
) -> SearchWork {
  if @picture.bounds.has(from)
      and @picture.bounds.has(to)
      and @search is some(search)
      and search.start == from
      and scope_of(search) == scope_for(@picture.bounds, @margin, from, to, earlier, band_box) {
    return search.work_left(to)
  }

  SearchWork { searches_to_start: 1 }
}

pub spec fn Router.pixels_read(self) -> Int {
  if @search is some(search) { search.pixels_read() } else { 0 }
}

pub spec fn Router.has_setup_of(self, other: Router) -> Bool {
  identical(@picture, other.picture) and @margin == other.margin
}

// Whether route is the cheapest in a window that leaves the margin around both of its ends. If it
// ends on the border, the sides that its ends are on have to count as edges.
pub spec fn Router.is_best(self, route: [Point], scope: Scope) -> Bool {
  route.size > 0
    and @picture.bounds.covers(scope.window)
    and @picture.with_border(scope.border).is_cheapest(route, scope.window)
    and has_margin(scope.window, route[0], @margin, @picture.bounds)
    and has_margin(scope.window, route[route.size - 1], @margin, @picture.bounds)
    and has_edges_for(scope.border, route[0], route[route.size - 1], @picture.bounds)
}

// The same for a route with a width, which is the cheapest in the band.
pub spec fn Router.is_best_in(self, route: [Point], scope: Scope, band: Band) -> Bool {
  route.size > 0
    and scope.window == band.box(@picture.bounds)
    and is_cheapest_in_band(@picture, scope.border, route, band)
    and has_edges_for(scope.border, route[0], route[route.size - 1], @picture.bounds)
}

spec fn has_edges_for(border: Sides, from: Point, to: Point, bounds: Window) -> Bool {
  if is_on_border(to, bounds) {
    border.covers(sides_of(to, bounds)) and border.covers(sides_of(from, bounds))
  }
}

// Whether route stays in the band, and no other chain of the band's pixels in the picture is
// cheaper.
pub spec fn is_cheapest_in_band(
  picture: Picture,
  border: Sides,
  route: [Point],
  band: Band,
) -> Bool {
  is_cheapest_in(picture.with_border(border), route, Region { window: picture.bounds, band })
}

pub spec fn has_margin(window: Window, point: Point, margin: Int, bounds: Window) -> Bool {
  window.left <= max(point.x - margin, bounds.left)
    and window.right >= min(point.x + margin, bounds.right)
    and window.top <= max(point.y - margin, bounds.top)
    and window.bottom >= min(point.y + margin, bounds.bottom)
}

// A search of the trail's stencil finds the cheapest route in its band.
proof fn stencil_stands_for_band(router: Router, trail: Trail, to: Point, earlier: Scope?) {
  spec bounds = router.picture.bounds

  require trail.is_ready_for(to), trail.mapper.bounds == bounds, bounds.has(to)
  require bounds.covers(earlier?.window else bounds)

  spec from = trail.anchor else to
  spec band = trail.drawn_band()
  spec scope = scope_for(bounds, router.margin, from, to, earlier, band.box(bounds))
  spec task = task_for(router.picture, scope, from, band)
  spec searched =
    task_for(router.picture, scope, from, region_of(scope.window, trail.stencil()).band)
  claim trail.stencil() is some(stencil)
    and stencil.window() == band.box(bounds)
    and stencil.has(from)
    and stencil.has(to)
  claim searched.has_route_to(to) and searched.route_to(to) == task.route_to(to)
  claim router.is_best_in(task.route_to(to), scope, band)

  ready_band(trail, to)
  box_has_band(band, bounds)
  prove band.has(from) and band.has(to)
  band_route_is_cheapest(router.picture, scope, band, from, to)
  same_pixels_same_route(task, searched, to)
}

// The route that's defined in a band's box is the cheapest in all of the band.
pub proof fn band_route_is_cheapest(
  picture: Picture,
  scope: Scope,
  band: Band,
  from: Point,
  to: Point,
) {
  require band.trail.last() == to, band.trail.size <= 1 << 50
  require is_chain(band.trail), stays_in(band.trail, picture.bounds)
  require picture.bounds.has(from), distance(band.trail[0], from) <= band.width
  require scope.window == band.box(picture.bounds)

  spec task = task_for(picture, scope, from, band)
  claim task.has_route_to(to) and joins(task.route_to(to), from, to)
  claim is_cheapest_in_band(picture, scope.border, task.route_to(to), band)

  box_has_band(band, picture.bounds)
  band_has_route(task, band, to)
  route_is_cheapest(task, to)
  prove every point: Point {
    task.region.has(point) == Region { window: picture.bounds, band }.has(point)
  }
}
