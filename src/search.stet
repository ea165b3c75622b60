// Finds cheapest routes from one pixel to the others in a window, a few steps at a time.
//
// This is Dijkstra's algorithm. It doesn't depend on the goal, so one search serves the pointer for
// as long as it stays in the window.

part search_proof

import ./cost_table { CostTable, unreached }
import ./frontier { Cost, Frontier, ring_size }
import ./geometry { Point, Window, are_neighbors, is_chain, joins, neighbors, stays_in }
import ./picture { Picture }
import ./task { Task, detour, ranks_first }

// These make each kind of step take about as long as visiting a pixel does.
const cells_prepared_per_step = 8
const levels_tried_per_step = 16

pub type Steps = Int where it >= 0

pub type Search {
  pub readonly picture: Picture,
  pub readonly start: Point,
  costs: CostTable,

  // A pixel that has got cheaper since it was added is also left here at its old cost.
  frontier: Frontier,

  // The cost that's being visited. Every cost up to this one is final.
  level: Cost,
}
  claim @picture.bounds.covers(@costs.window) and @costs.window.has(@start)
  claim if @costs.is_ready() {
    @costs.cost(@start) == 0
  } else {
    @level == 0 and every point: Point { @costs.cost(point) == unreached }
  }
  claim overlooks_nothing(@picture, @costs, @frontier, @level)
  claim has_real_costs(@picture, @costs, @start)

pub fn Search.new(picture: Picture, window: Window, start: Point) -> Search {
  require picture.bounds.covers(window), window.has(start)
  claim identical(result.picture, picture) and result.window() == window and result.start == start

  Search { picture, start, costs: CostTable.new(window), frontier: Frontier.new(), level: 0 }
}

pub fn Search.window(self) -> Window { @costs.window }

// Whether the cheapest route to goal is known.
pub fn Search.has_reached(self, goal: Point) -> Bool {
  @window().has(goal) and @costs.is_ready() and @costs.get(goal) <= @level
}

// Searches until it has reached goal or the budget is spent, and returns the steps that it took.
pub fn Search.advance(edit self, goal: Point, budget: Steps) -> Steps {
  require @window().has(goal)
  claim result == budget or (result < budget and @has_reached(goal))
  claim @has_task_of(old self)

  for taken in 0..budget {
    if @has_reached(goal) { return taken }
    @step()
  }

  budget
}

// The cheapest route from the start to goal, including both.
//
// It's read from final costs alone, and not from the order of the visits, so it's the same however
// far past goal the search has gone.
pub fn Search.route_to(self, goal: Point) -> List<Point> {
  require @has_reached(goal)
  claim joins(result, @start, goal) and stays_in(result, @window())
  claim @picture.is_cheapest(result, @window())
  claim result == @task().route_to(goal)

  var backward: List<Point> = [goal], at = goal
  while at != @start {
    invariant joins(backward, goal, at) and stays_in(backward, @window())
    invariant @costs.cost(at) + @picture.route_cost(backward.reversed()) <= @costs.cost(goal)
    invariant @task().route_as_far_as(at, goal) + backward.reversed()[1..] == @task().route_to(goal)
    decreases @costs.cost(at)

    before = @pixel_before(at, goal) else panic("a pixel gets its cost from one of its neighbors")
    proof cost_of_first_step(@picture, before, backward.reversed())
    proof step_back(self, before, at, goal)
    at = before
    backward.push(at)
  }

  route = backward.reversed()
  prove every other: List<Point> {
    if joins(other, @start, goal) and stays_in(other, @window()) {
      @costs.cost(goal) <= @picture.route_cost(other)
    }
  } by {
    no_route_is_cheaper(self, other)
  }

  route
}

// A neighbor from which a cheapest route comes to point. Of several, it picks the one nearest to
// the line from the start to goal, so that a route across flat ground is straight and not a dogleg.
fn Search.pixel_before(self, point: Point, goal: Point) -> Point? {
  proved require @costs.is_ready() and @window().has(point)
  claim if point != @start and @has_reached(point) { result is not none }
  claim if result is some(from) {
    @is_first_choice(from, point, goal)
  } else {
    every from: Point { not leads_to(@picture, @costs, from, point) }
  }

  var best: Point? = none
  around = neighbors(point)
  for i, from in around {
    invariant if best is some(rival) { leads_to(@picture, @costs, rival, point) }
    invariant every done in around[..i] {
      if leads_to(@picture, @costs, done, point) {
        best is some(rival) and ranks_first(rival, done, @start, goal)
      }
    }

    if not @window().has(from) { continue }
    if @costs.get(from) > @costs.get(point) - @picture.step_cost(from, point) { continue }
    if best is some(rival) and rank(rival, @start, goal) <= rank(from, @start, goal) { continue }
    best = from
  }

  best
}

// Orders pixels by their distance from the line through a and b, and then by their place.
fn rank(point: Point, a: Point, b: Point) -> (Int, Int, Int) {
  claim result.0 == detour(point, a, b) and result.1 == point.y and result.2 == point.x

  (((point.x - a.x) * (b.y - a.y) - (point.y - a.y) * (b.x - a.x)).abs(), point.y, point.x)
}

// One unit of the budget. Its work doesn't grow with the window's size.
fn Search.step(edit self) {
  claim @has_task_of(old self)

  if not @costs.is_ready() {
    @costs.prepare(cells_prepared_per_step)
    if @costs.is_ready() {
      @costs.set(@start, 0)
      @frontier.push(@start, 0)
    }

    return
  }

  for _ in 0..levels_tried_per_step {
    invariant overlooks_nothing(@picture, @costs, @frontier, @level)

    if @frontier.pop(@level) is some(point) {
      // At any other cost, it has been visited already by a cheaper route.
      if @costs.window.has(point) and @costs.get(point) == @level {
        visit(@picture, edit @costs, edit @frontier, point, @level)
      }

      return
    }

    @level += 1
  }
}

// Offers each of a pixel's neighbors a route through it.
fn visit(
  picture: Picture,
  edit costs: CostTable,
  edit frontier: Frontier,
  from: Point,
  level: Cost,
) {
  proved require costs.is_ready() and picture.bounds.covers(costs.window)
  proved require costs.window.has(from) and costs.cost(from) == level
  claim costs.is_ready() and costs.window == old costs.window
  claim is_visited(picture, costs, from)
  claim has_only_improved(old costs, old frontier, costs, frontier, level)
  claim every to: Point {
    costs.cost(to) == (old costs).cost(to) or leads_to(picture, costs, from, to)
  }

  around = neighbors(from)
  for i, to in around {
    invariant has_only_improved(old costs, old frontier, costs, frontier, level)

    invariant every done in around[..i] {
      if costs.window.has(done) { costs.cost(done) <= level + picture.price(from, done) }
    }

    if not costs.window.has(to) { continue }
    cost = level + picture.step_cost(from, to)
    if cost < costs.get(to) {
      costs.set(to, cost)
      frontier.push(to, cost)
    }
  }
}

// Two searches with the same task give the same route, however far each has gone and in whatever
// pieces. So the budget can't affect a finished search's route.
pub proof fn finished_searches_agree(a: Search, b: Search, goal: Point) {
  require a.has_task_of(b), a.has_reached(goal), b.has_reached(goal)
  claim a.route_to(goal) == b.route_to(goal)
}

pub spec fn Search.task(self) -> Task {
  Task { picture: @picture, window: @costs.window, start: @start }
}

pub spec fn Search.has_task_of(self, other: Search) -> Bool {
  identical(@picture, other.picture)
    and @costs.window == other.costs.window
    and @start == other.start
}
