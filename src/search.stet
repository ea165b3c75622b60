// Finds cheapest routes from one pixel to the others in a window, a few steps at a time.
//
// This is Dijkstra's algorithm. It doesn't depend on the goal, so one search serves the pointer for
// as long as it stays in the window.

part search_proof

import ./band { Region }
import ./budget { Steps, cells_prepared_per_step, levels_tried_per_step }
import ./frontier { Cost, Frontier, ring_size, unreached }
import ./geometry { Point, Window, are_neighbors, joins, neighbors, stays_in, steps_between }
import ./grid { Grid }
import ./picture { Picture, is_cheapest_in, step_cost }
import ./stencil { Stencil }
import ./task { Task, route_is_cheapest }
import ./work_left { SearchWork }

// For how many pixels along an edge one kind of step is preferred, before the other has its turn.
const turn_length = 4

// The cost of the best route so far to each pixel of a window.
type CostTable = Grid<Int>

pub type Search {
  pub readonly picture: Picture,
  pub readonly start: Point,
  costs: CostTable,

  // If there's a stencil, routes keep to its pixels, and the window's others stay unreached.
  pub readonly stencil: Stencil?,

  // A pixel that has got cheaper since it was added is also left here at its old cost.
  frontier: Frontier,

  // The cost that's being visited. Every cost up to this one is final.
  level: Cost,

  // What has been read out so far of a route, from its goal backward.
  half_read: List<Point> = [],
}
  claim @picture.bounds.covers(@costs.window) and region_of(@costs.window, @stencil).has(@start)
  claim if @stencil is some(stencil) { stencil.window() == @costs.window }
  claim @costs.blank == unreached
  claim if @costs.is_ready() {
    @costs.at(@start) == 0
  } else {
    @level == 0 and every point: Point { @costs.at(point) == unreached }
  }
  claim overlooks_nothing(@picture, region_of(@costs.window, @stencil), @costs, @frontier, @level)
  claim has_real_costs(@picture, region_of(@costs.window, @stencil), @costs, @start)
  claim is_half_read(
    Task { picture: @picture, region: region_of(@costs.window, @stencil), start: @start },
    @half_read,
  )

pub fn Search.new(
  picture: Picture,
  window: Window,
  start: Point,
  stencil: Stencil? = none,
) -> Search {
  require picture.bounds.covers(window), window.has(start)
  proved require if stencil is some(band) { band.window() == window and band.has(start) }
  claim identical(result.picture, picture) and result.window() == window and result.start == start
  claim identical(result.stencil, stencil)

  Search {
    picture,
    start,
    costs: CostTable.new(window, unreached),
    stencil,
    frontier: Frontier.new(),
    level: 0,
  }
}

pub fn Search.window(self) -> Window { @costs.window }

// Whether the cheapest route to goal is known.
pub fn Search.has_reached(self, goal: Point) -> Bool {
  @window().has(goal) and @costs.is_ready() and @costs.get(goal) <= @level
}

// Searches until it has reached goal or the budget is spent, and returns the steps that it took.
pub fn Search.advance(edit self, goal: Point, budget: Steps) -> Steps {
  require @window().has(goal)
  proved require @task().has_route_to(goal)
  claim result == budget or (result < budget and @has_reached(goal))
  claim @has_task_of(old self) and @pixels_read() == (old self).pixels_read()
  claim if result == 0 {
    identical(self, old self)
  } else {
    @work_left(goal).is_less_than((old self).work_left(goal))
  }

  for taken in 0..budget {
    if @has_reached(goal) { return taken }
    spec before = self
    @step()
    proof step_is_progress(before, self, goal)
  }

  budget
}

// The cheapest route from the start to goal, including both. Each of its pixels takes a step out of
// budget. If that runs out it returns none, and a call for the same goal carries on from there.
//
// It's read from final costs alone, and not from the order of the visits, so it's the same however
// far past goal the search has gone.
pub fn Search.read_route(edit self, goal: Point, edit budget: Steps) -> List<Point>? {
  require @has_reached(goal)
  claim @has_task_of(old self) and @has_reached(goal)
  claim if result is some(route) {
    route == @task().route_to(goal)
      and joins(route, @start, goal)
      and stays_in(route, @window())
      and is_cheapest_in(@picture, route, @task().region)
  }

  claim if result is none { budget == 0 } else { budget < old budget and @pixels_read() == 0 }
  claim if result is none and old budget > 0 {
    @work_left(goal).is_less_than((old self).work_left(goal))
  }

  // No pixel is read out for nothing.
  claim @pixels_read() + (if result is some(route) { route.size } else { 0 })
    <= (old self).pixels_read() + old budget - budget

  if @half_read.first() != goal { @half_read.clear() }
  while budget > 0 {
    invariant @half_read.is_empty() or @half_read[0] == goal

    // What's been read is always the end of the one right route, so it's safe to stop anywhere.
    invariant is_half_read(@task(), @half_read)
    decreases budget

    budget -= 1
    next = @next_to_read(goal)
    @half_read.push(next)
    if next == @start {
      route = @half_read.reversed()
      @half_read.clear()
      proof cost_is_least(self, goal)
      proof route_is_cheapest(@task(), goal)
      return route
    }
  }

  none
}

fn Search.next_to_read(self, goal: Point) -> Point {
  proved require @has_reached(goal) and (@half_read.is_empty() or @half_read[0] == goal)
  claim if result == @start {
    (@half_read + [result]).reversed() == @task().route_to(goal)
  } else {
    is_half_read(@task(), @half_read + [result])
  }

  last = @half_read.last() else return goal
  proof half_read_is_reached(self)
  before = @pixel_before(last, goal) else panic("a pixel gets its cost from one of its neighbors")
  proof step_back(self, before, last, goal)
  prove @task().least_cost(before) < @task().least_cost(last) by {
    cost_is_least(self, before)
    cost_is_least(self, last)
  }

  before
}

// A neighbor from which a cheapest route comes to point. Of several, it picks the first in rank.
fn Search.pixel_before(self, point: Point, goal: Point) -> Point? {
  proved require @costs.is_ready() and @window().has(point)
  claim if point != @start and @has_reached(point) { result is not none }
  claim if result is some(from) {
    @is_first_choice(from, point, goal)
  } else {
    every from: Point { not leads_to(@picture, @costs, from, point) }
  }

  var best: Point? = none
  around = neighbors(point)
  for i, from in around {
    invariant if best is some(rival) { leads_to(@picture, @costs, rival, point) }
    invariant every done in around[..i] {
      if leads_to(@picture, @costs, done, point) {
        best is some(rival) and @task().ranks_first(rival, done, point, goal)
      }
    }

    if not @window().has(from) { continue }
    if @costs.get(from) > @costs.get(point) - step_cost(@picture.toll(from), from, point) {
      continue
    }

    if best is some(rival) and @rank(rival, point, goal) <= @rank(from, point, goal) { continue }
    best = from
  }

  best
}

// Orders equally cheap steps to a pixel, with the best first.
//
// The strongest edge comes first. Routes are read backward, so that keeps one on the edge that goal
// is on for as long as it can be. Otherwise it could run back along the far side of a thin object,
// and only cross at the pointer.
fn Search.rank(self, from: Point, to: Point, goal: Point) -> (Int, Int, Int, Int) {
  proved require @window().has(from) and @window().has(to)
  claim 5 * result.0 == @picture.price(from, from) and result.1 == @task().demerit(from, to, goal)
  claim result.2 == from.y and result.3 == from.x

  toll = Int(@picture.toll(from))

  // A route across flat ground keeps near the line to goal, so that it's straight and not a dogleg.
  if @picture.is_flat(to) {
    detour = (from.x - @start.x) * (goal.y - @start.y) - (from.y - @start.y) * (goal.x - @start.x)
    return (toll, detour.abs(), from.y, from.x)
  }

  // On an edge the choice mustn't depend on goal, or the whole route would waver with the hand and
  // be anchored late. Preferring each kind of step in turn soon brings routes that lie side by side
  // together, whichever way the edge runs.
  is_diagonal = from.x != to.x and from.y != to.y
  prefers_diagonal = steps_between(@start, to) / turn_length % 2 == 0
  (toll, Int(is_diagonal != prefers_diagonal), from.y, from.x)
}

// One unit of the budget. Its work doesn't grow with the window's size.
fn Search.step(edit self) {
  claim @has_task_of(old self) and @is_further_than(old self)

  if not @costs.is_ready() {
    @costs.prepare(cells_prepared_per_step, unreached)
    if @costs.is_ready() {
      @costs.set(@start, 0)
      @frontier.push(@start, 0)
    }

    return
  }

  for tried in 0..levels_tried_per_step {
    invariant @level == old @level + tried
    invariant overlooks_nothing(
      @picture,
      region_of(@costs.window, @stencil),
      @costs,
      @frontier,
      @level,
    )

    if @frontier.pop(@level) is some(point) {
      // At any other cost, it has been visited already by a cheaper route.
      if @costs.window.has(point) and @costs.get(point) == @level {
        // Each call gets its own copy of the loop, so a search with no stencil never tests for one.
        if @stencil is none {
          visit(@picture, none, edit @costs, edit @frontier, point, @level)
        } else {
          visit(@picture, @stencil, edit @costs, edit @frontier, point, @level)
        }
      }

      return
    }

    @level += 1
  }
}

// Offers each of a pixel's neighbors a route through it.
inline fn visit(
  picture: Picture,
  stencil: Stencil?,
  edit costs: CostTable,
  edit frontier: Frontier,
  from: Point,
  level: Cost,
) {
  proved require costs.is_ready() and picture.bounds.covers(costs.window)
  proved require costs.window.has(from) and costs.at(from) == level
  proved require if stencil is some(band) { band.window() == costs.window }
  spec region = region_of(old costs.window, stencil)
  claim costs.is_ready() and costs.window == old costs.window
  claim is_visited(picture, region, costs, from)
  claim frontier.waiting_at(level) == (old frontier).waiting_at(level)
  claim has_only_improved(old costs, old frontier, costs, frontier, level)
  claim every to: Point {
    costs.at(to) == (old costs).at(to) or (region.has(to) and leads_to(picture, costs, from, to))
  }

  toll = picture.toll(from)
  around = neighbors(from)
  for i, to in around {
    invariant has_only_improved(old costs, old frontier, costs, frontier, level)

    invariant every done in around[..i] {
      if region.has(done) { costs.at(done) <= level + picture.price(from, done) }
    }

    if not costs.window.has(to) { continue }
    offer = level + step_cost(toll, from, to)
    if offer < costs.get(to) {
      if stencil is some(band) and not band.has(to) { continue }
      costs.set(to, offer)
      frontier.push(to, offer)
    }
  }
}

// How much has been read out, and paid for, of a route that isn't finished yet.
pub spec fn Search.pixels_read(self) -> Int { @half_read.size }

// What's left to do before the route to goal has been read out.
pub spec fn Search.work_left(self, goal: Point) -> SearchWork {
  if @costs.cells_left() > 0 { return SearchWork { cells_to_prepare: @costs.cells_left() } }
  if @costs.at(goal) > @level {
    return SearchWork {
      levels_to_visit: max(@task().least_cost(goal) - @level, 0) + 1,
      pixels_to_visit: @frontier.waiting_at(@level),
    }
  }

  SearchWork { pixels_to_read: max(@task().route_to(goal).size - @pixels_read_of(goal), 0) }
}

pub spec fn Search.task(self) -> Task {
  Task { picture: @picture, region: region_of(@costs.window, @stencil), start: @start }
}

pub spec fn Search.has_task_of(self, other: Search) -> Bool {
  identical(@picture, other.picture)
    and @costs.window == other.costs.window
    and identical(@stencil, other.stencil)
    and @start == other.start
}

pub spec fn region_of(window: Window, stencil: Stencil?) -> Region {
  if stencil is some(pixels) {
    Region { window, band: some(pixels.band) }
  } else {
    Region { window }
  }
}
