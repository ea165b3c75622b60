// Defines the one route that a search has to find, without saying how to search for it. A budget
// has no part in the definition, so it can't affect the route. None of this is compiled.

import ./band { Band, Region }
import ./frontier { unreached }
import ./geometry {
  Point, are_neighbors, distance, is_between, is_chain, joins, neighbors, stays_in,
}
import ./picture { Picture, is_cheapest_in }

pub spec data Task { picture: Picture, region: Region, start: Point }

// The cheapest route from the start to goal. Where there are several, each step back from goal goes
// to the pixel that ranks first.
pub spec fn Task.route_to(self, goal: Point) -> [Point] { @route_as_far_as(goal, goal) }

// The part of the route to goal that ends at point.
pub spec fn Task.route_as_far_as(self, point: Point, goal: Point) -> [Point] {
  opaque

  claim result.size > 0 and result[result.size - 1] == point
  decreases @least_cost(point)

  if point == @start or not @region.has(point) { return [point] }
  before = @first_choice(neighbors(point), point, goal) else return [point]
  @route_as_far_as(before, goal) + [point]
}

// Of the candidates that lead to a pixel, the one that ranks first.
pub spec fn Task.first_choice(self, candidates: [Point], to: Point, goal: Point) -> Point? {
  opaque

  claim if result is some(from) { @leads_to(from, to) }
  claim every other in candidates {
    if @leads_to(other, to) { result is some(from) and @ranks_first(from, other, to, goal) }
  }

  from = candidates.last() else return none
  best = @first_choice(candidates[..candidates.size - 1], to, goal)
  if not @leads_to(from, to) { return best }
  if best is some(rival) and @ranks_first(rival, from, to, goal) { rival } else { from }
}

// Whether some cheapest route ends with this step.
pub spec fn Task.leads_to(self, from: Point, to: Point) -> Bool {
  are_neighbors(from, to)
    and @region.has(from)
    and @least_cost(from) + @picture.price(from, to) <= @least_cost(to)
}

pub spec fn Task.least_cost(self, point: Point) -> Int {
  opaque

  claim 0 <= result <= unreached
  claim result == unreached or @can_reach(point, result)
  claim every cost in 0..result { not @can_reach(point, cost) }

  range_list(0, unreached).find_where(cost => @can_reach(point, cost)) else unreached
}

// Whether some chain inside the region gets from the start to point for at most this cost.
pub spec fn Task.can_reach(self, point: Point, cost: Int) -> Bool {
  opaque

  decreases max(cost + 1, 0)

  if cost < 0 or not @region.has(point) { return false }
  point == @start or any from: Point {
    are_neighbors(from, point) and @can_reach(from, cost - @picture.price(from, point))
  }
}

// Orders the pixels that lead to another by their toll, then their demerit, and then their place.
pub spec fn Task.ranks_first(self, from: Point, other: Point, to: Point, goal: Point) -> Bool {
  (our_price, their_price) = (@picture.price(from, from), @picture.price(other, other))
  if our_price != their_price { return our_price < their_price }
  (ours, theirs) = (@demerit(from, to, goal), @demerit(other, to, goal))
  if ours != theirs { return ours < theirs }
  if from.y != other.y { from.y < other.y } else { from.x <= other.x }
}

// On flat ground, this is how far a step begins from the line to goal. On an edge, it's whether the
// step is out of turn.
pub spec fn Task.demerit(self, from: Point, to: Point, goal: Point) -> Int {
  opaque
  if @picture.price(to, to) == 5 * 255 {
    ((from.x - @start.x) * (goal.y - @start.y) - (from.y - @start.y) * (goal.x - @start.x)).abs()
  } else {
    Int((from.x != to.x and from.y != to.y) != (distance(@start, to) / 4 % 2 == 0))
  }
}

// Whether any chain in the region gets to goal.
pub spec fn Task.has_route_to(self, goal: Point) -> Bool { @least_cost(goal) < unreached }

// The definition is right: it gives a route, and no chain in the region is cheaper.
pub proof fn route_is_cheapest(task: Task, goal: Point) {
  require task.has_route_to(goal)

  spec route = task.route_to(goal)
  claim joins(route, task.start, goal) and task.region.has_all(route)
  claim is_cheapest_in(task.picture, route, task.region)

  route_has_least_cost(task, goal, goal)
  prove every other: List<Point> {
    if joins(other, task.start, goal) and task.region.has_all(other) {
      task.least_cost(goal) <= task.picture.route_cost(other)
    }
  } by {
    chain_reaches_its_end(task, other)
  }
}

proof fn route_has_least_cost(task: Task, point: Point, goal: Point) {
  require task.least_cost(point) < unreached

  spec route = task.route_as_far_as(point, goal)
  claim joins(route, task.start, point) and task.region.has_all(route)
  claim task.picture.route_cost(route) <= task.least_cost(point)

  decreases task.least_cost(point)

  prove task.region.has(point)
  if point == task.start { return }

  if task.first_choice(neighbors(point), point, goal) is some(before) {
    route_has_least_cost(task, before, goal)
  }
}

proof fn chain_reaches_its_end(task: Task, chain: [Point]) {
  require chain.size > 0, chain[0] == task.start, is_chain(chain), task.region.has_all(chain)
  claim task.can_reach(chain[chain.size - 1], task.picture.route_cost(chain))

  if chain.size > 1 { chain_reaches_its_end(task, chain[..chain.size - 1]) }
}

// With no band, every pixel of the window has a route.
pub proof fn window_has_routes(task: Task, goal: Point) {
  require task.region.band is none, task.picture.bounds.covers(task.region.window)
  require task.region.has(task.start), task.region.has(goal)
  claim task.has_route_to(goal)

  all_can_be_reached(task, goal)
}

// A band is all of a piece, so a start that's near one end of its trail has a route to the other.
pub proof fn band_has_route(task: Task, band: Band, goal: Point) {
  require task.region.band == band, task.picture.bounds.covers(task.region.window)
  require band.trail.last() == goal, band.trail.size <= 1 << 50
  require is_chain(band.trail), stays_in(band.trail, task.region.window)
  require task.region.window.has(task.start), distance(band.trail[0], task.start) <= band.width
  claim task.has_route_to(goal)

  all_can_be_reached(task, band.trail[0])
  trail_can_be_followed(task, band, band.trail.size - 1, 255 * 7 * 2 * task.picture.bounds.area())
}

// A route depends on the region's pixels, and not on the trail or the width that they came from.
pub proof fn same_pixels_same_route(a: Task, b: Task, goal: Point) {
  require a.is_like(b)
  claim a.route_to(goal) == b.route_to(goal) and a.has_route_to(goal) == b.has_route_to(goal)

  prove every point: Point { a.least_cost(point) == b.least_cost(point) } by {
    same_cost(a, b, point)
  }

  same_part_of_route(a, b, goal, goal)
}

pub spec fn Task.is_like(self, other: Task) -> Bool {
  identical(@picture, other.picture)
    and @start == other.start
    and every point: Point { @region.has(point) == other.region.has(point) }
}

proof fn same_reach(a: Task, b: Task, point: Point, cost: Int) {
  require a.is_like(b), a.can_reach(point, cost)
  claim b.can_reach(point, cost)
  decreases max(cost + 1, 0)

  prove every from: Point {
    if are_neighbors(from, point) and a.can_reach(from, cost - a.picture.price(from, point)) {
      b.can_reach(point, cost)
    }
  } by {
    same_reach(a, b, from, cost - a.picture.price(from, point))
  }
}

proof fn same_cost(a: Task, b: Task, point: Point) {
  require a.is_like(b)
  claim a.least_cost(point) == b.least_cost(point)

  // Each task can reach the point for the other's least cost.
  if a.has_route_to(point) { same_reach(a, b, point, a.least_cost(point)) }
  if b.has_route_to(point) { same_reach(b, a, point, b.least_cost(point)) }
}

proof fn same_part_of_route(a: Task, b: Task, point: Point, goal: Point) {
  require a.is_like(b), every pixel: Point { a.least_cost(pixel) == b.least_cost(pixel) }
  claim a.route_as_far_as(point, goal) == b.route_as_far_as(point, goal)
  decreases a.least_cost(point)

  if not a.region.has(point) { return }
  same_choice(a, b, neighbors(point), point, goal)
  if a.first_choice(neighbors(point), point, goal) is some(before) {
    same_part_of_route(a, b, before, goal)
  }
}

proof fn same_choice(a: Task, b: Task, candidates: [Point], to: Point, goal: Point) {
  require a.is_like(b), every pixel: Point { a.least_cost(pixel) == b.least_cost(pixel) }
  claim a.first_choice(candidates, to, goal) == b.first_choice(candidates, to, goal)

  if candidates.size > 0 {
    same_choice(a, b, candidates[..candidates.size - 1], to, goal)
  }
}

proof fn trail_can_be_followed(task: Task, band: Band, position: Int, cost: Int) {
  require task.region.band == band, 0 <= position < band.trail.size
  require is_chain(band.trail), stays_in(band.trail, task.region.window)
  require every more: Int {
    if more >= cost { task.can_reach(band.trail[0], more) }
  }

  claim every more: Int {
    if more >= cost + 255 * 7 * position { task.can_reach(band.trail[position], more) }
  }

  if position > 0 { trail_can_be_followed(task, band, position - 1, cost) }
}

proof fn all_can_be_reached(task: Task, point: Point) {
  require every between: Point {
    if is_between(between, task.start, point) { task.region.has(between) }
  }

  spec (across, down) = (point.x - task.start.x, point.y - task.start.y)
  claim every cost: Int {
    if cost >= 255 * 7 * (across.abs() + down.abs()) { task.can_reach(point, cost) }
  }

  decreases across.abs() + down.abs()

  if point == task.start { return }
  nearer = Point { x: point.x - across.sign(), y: point.y - down.sign() }
  all_can_be_reached(task, nearer)
}
