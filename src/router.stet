// Chooses the window and the tolls for each route, and keeps the search going between calls.

import ./band { Band, Region }
import ./budget { Steps, spend, steps_to_start_search }
import ./geometry { Point, Window, is_on_border, joins, stays_in }
import ./outline { Route, Scope }
import ./picture { Picture, is_cheapest_in }
import ./search { Search, region_of }
import ./stencil { Stencil }
import ./task { Task, window_has_routes }

pub type Margin = Int where it >= 1

pub type Router { pub readonly picture: Picture, pub readonly margin: Margin, search: Search? }
  claim if @search is some(search) {
    identical(search.picture, @picture.with_border(search.picture.has_border_edge()))
  }

pub fn Router.new(picture: Picture, margin: Margin) -> Router {
  Router { picture, margin, search: none }
}

// The border is an edge once a route is aimed at it. That lasts as long as the window does, or a
// hand that trembles on and off the border would start a new search with every move.
//
// If there's a band, band_box is the box around it, which takes the window's place.
pub fn scope_for(
  bounds: Window,
  margin: Margin,
  from: Point,
  to: Point,
  earlier: Scope?,
  band_box: Window?,
) -> Scope {
  require bounds.has(from), bounds.has(to)

  kept = if earlier?.is_band == true { none } else { earlier?.window }
  Scope {
    window: band_box else window_for(bounds, margin, from, to, kept),
    is_band: band_box is not none,
    is_border_an_edge: is_on_border(to, bounds) or earlier?.is_border_an_edge == true,
  }
}

fn scope_of(search: Search) -> Scope {
  Scope {
    window: search.window(),
    is_border_an_edge: search.picture.has_border_edge(),
    is_band: search.stencil is not none,
  }
}

// The window that's searched for a route. earlier is that of the route before, if it was from the
// same anchor. If a window could shrink, a trembling hand could start a new search with every move.
pub fn window_for(
  bounds: Window,
  margin: Margin,
  from: Point,
  to: Point,
  earlier: Window? = none,
) -> Window {
  require bounds.has(from), bounds.has(to)
  claim never panics
  claim terminates
  claim result.has(from) and result.has(to)
  claim if bounds.covers(earlier else bounds) { bounds.covers(result) }
  claim if earlier is some(window) { result.covers(window) }
  claim has_margin(result, from, margin, bounds) and has_margin(result, to, margin, bounds)

  needed = Window {
    left: from.x - reach(from.x - to.x, margin, from.x - bounds.left),
    top: from.y - reach(from.y - to.y, margin, from.y - bounds.top),
    right: from.x + reach(to.x - from.x, margin, bounds.right - from.x),
    bottom: from.y + reach(to.y - from.y, margin, bounds.bottom - from.y),
  }

  needed.joined_with(earlier else needed)
}

// How far a window extends to one side, to leave a margin beyond a goal that's this far away. A new
// window means a new search, so it grows by doubling, and most moves of the pointer leave it alone.
fn reach(distance: Int, margin: Margin, room: Size) -> Size {
  claim min(max(distance, 0) + margin, room) <= result <= room

  var reach: Int = margin
  while reach < room and reach - margin < max(distance, 1) { reach *= 2 }
  min(reach, room)
}

// Returns the cheapest route, and takes the steps that it needed out of budget. If that runs out it
// returns none, and a call for the same route carries on from there. With a stencil, the route
// keeps to its pixels.
pub fn Router.route(
  edit self,
  from: Point,
  to: Point,
  earlier: Scope?,
  edit budget: Steps,
  stencil: Stencil? = none,
) -> Route? {
  require @picture.bounds.has(from), @picture.bounds.has(to)
  proved require budget > 0 and @picture.bounds.covers(earlier?.window else @picture.bounds)
  proved require if stencil is some(band) {
    @picture.bounds.covers(band.window()) and band.has(from) and band.has(to)
  }

  proved require stencil is none or @stencil() is none or identical(@stencil(), stencil)
  spec wanted =
    scope_for((old self).picture.bounds, (old self).margin, from, to, earlier, stencil?.window())
  spec task = task_for((old self).picture, wanted, from, region_of(wanted.window, stencil).band)
  proved require stencil is none or task.has_route_to(to)
  claim @has_setup_of(old self)
  claim identical(@stencil(), stencil)
  claim budget < old budget and (result is not none or budget == 0)
  claim if result is some(route) {
    joins(route.points, from, to)
      and stays_in(route.points, @picture.bounds)
      and route.scope is some(scope)
      and (scope.is_band or @is_best(route.points, scope))
      and scope == wanted
      and route.points == task.route_to(to)
  }

  claim if result is none {
    @work_left(from, to, earlier, stencil?.window())
      < (old self).work_left(from, to, earlier, stencil?.window())
  }

  // Each pixel of a route is paid for, by this call or an earlier one.
  claim @pixels_read() + (if result is some(route) { route.points.size } else { 0 })
    <= (old self).pixels_read() + old budget - budget

  scope = scope_for(@picture.bounds, @margin, from, to, earlier, stencil?.window())
  if not (@search is some(last) and last.start == from and scope_of(last) == scope) {
    @search = Search.new(@picture.with_border(scope.is_border_an_edge), scope.window, from, stencil)
    spend(edit budget, steps_to_start_search)
  }

  edit search = @search else panic("there's a search by now")
  proof if stencil is none { window_has_routes(search.task(), to) }
  budget -= search.advance(to, budget)
  if budget == 0 { return none }

  Route { points: try search.read_route(to, edit budget), scope }
}

// Drops the search. This is for when the band has changed, which its box may not show.
pub fn Router.forget_search(edit self) { @search = none }

// The stencil that the search keeps to, if there is one.
pub spec fn Router.stencil(self) -> Stencil? {
  if @search is some(search) { search.stencil } else { none }
}

pub spec fn task_for(picture: Picture, scope: Scope, start: Point, band: Band?) -> Task {
  Task {
    picture: picture.with_border(scope.is_border_an_edge),
    region: Region { window: scope.window, band },
    start,
  }
}

// The searches that have to be started for a route, and then what's left of the one under way.
pub spec fn Router.work_left(
  self,
  from: Point,
  to: Point,
  earlier: Scope?,
  band_box: Window?,
) -> (Int, Int, Int, Int, Int) {
  if @picture.bounds.has(from)
      and @picture.bounds.has(to)
      and @search is some(search)
      and search.start == from
      and scope_of(search) == scope_for(@picture.bounds, @margin, from, to, earlier, band_box) {
    (cells, levels, waiting, unread) = search.work_left(to)
    return (0, cells, levels, waiting, unread)
  }

  (1, 0, 0, 0, 0)
}

pub spec fn Router.pixels_read(self) -> Int {
  if @search is some(search) { search.pixels_read() } else { 0 }
}

pub spec fn Router.has_setup_of(self, other: Router) -> Bool {
  identical(@picture, other.picture) and @margin == other.margin
}

// Whether route is the cheapest in a window that leaves the margin around both of its ends. If it
// ends on the border, that has to count as an edge.
pub spec fn Router.is_best(self, route: [Point], scope: Scope) -> Bool {
  route.size > 0
    and @picture.bounds.covers(scope.window)
    and @picture.with_border(scope.is_border_an_edge).is_cheapest(route, scope.window)
    and has_margin(scope.window, route[0], @margin, @picture.bounds)
    and has_margin(scope.window, route[route.size - 1], @margin, @picture.bounds)
    and if is_on_border(route[route.size - 1], @picture.bounds) { scope.is_border_an_edge }
}

// The same for a route with a width, which is the cheapest in the band.
pub spec fn Router.is_best_in(self, route: [Point], scope: Scope, band: Band) -> Bool {
  start = route.first() else return false
  task = task_for(@picture, scope, start, band)
  scope.window == band.box(@picture.bounds)
    and is_cheapest_in(task.picture, route, task.region)
    and if is_on_border(route[route.size - 1], @picture.bounds) { scope.is_border_an_edge }
}

pub spec fn has_margin(window: Window, point: Point, margin: Int, bounds: Window) -> Bool {
  window.left <= max(point.x - margin, bounds.left)
    and window.right >= min(point.x + margin, bounds.right)
    and window.top <= max(point.y - margin, bounds.top)
    and window.bottom >= min(point.y + margin, bounds.bottom)
}
