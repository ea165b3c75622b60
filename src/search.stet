// Finds cheapest routes from one pixel to the others in a window, a few steps at a time.
//
// This is Dijkstra's algorithm with Dial's queue: a ring of buckets, one for each cost. It doesn't
// depend on the goal, so one search serves the pointer for as long as it stays in the window.

import ./geometry { Point, Window }
import ./picture { Picture, step_cost }

const unreached = Int.max_value()

// This is more than any step costs, so two costs that are waiting never share a bucket.
const bucket_count = 2048

// These make each kind of step take about as long as visiting a pixel does.
const cells_cleared_per_step = 8
const buckets_skipped_per_step = 16

const directions = [(1, 0), (0, 1), (-1, 0), (0, -1), (1, 1), (-1, 1), (-1, -1), (1, -1)]

pub type Steps = Int where it >= 0

pub type Search {
  pub readonly picture: Picture,
  pub readonly window: Window,
  pub readonly start: Point,

  // The cost of the best route so far to each pixel. Filling this for a large window would hold up
  // a frame, so it starts empty, and the search's first steps fill it.
  costs: List<Int>,

  // The pixels to visit, by their cost. One that has since got cheaper is also left in its old
  // place.
  buckets: List<List<Point>>,

  // The cost that's being visited. Every cost up to this one is final.
  level: Int,
} where buckets.size == bucket_count

pub fn Search.new(picture: Picture, window: Window, start: Point) -> Search {
  require picture.bounds.covers(window), window.has(start)

  var costs = List<Int>(), buckets = List.filled(bucket_count, List<Point>())
  costs.reserve(window.area())
  buckets[0].push(start)
  Search { picture, window, start, costs, buckets, level: 0 }
}

// Whether the cheapest route to goal is known.
pub fn Search.has_reached(self, goal: Point) -> Bool {
  @window.has(goal) and @is_cleared() and @cost_at(goal) <= @level
}

// Searches until it has reached goal or the budget is spent, and returns the steps that it took.
pub fn Search.advance(edit self, goal: Point, budget: Steps) -> Steps {
  require @window.has(goal)

  for taken in 0..budget {
    if @has_reached(goal) { return taken }
    @step()
  }

  budget
}

// The cheapest route from the start to goal, including both.
//
// It's read from final costs alone, and not from the order of the visits, so it's the same however
// far past goal the search has gone.
pub fn Search.route_to(self, goal: Point) -> List<Point> {
  require @has_reached(goal)

  var route: List<Point> = [goal], at = goal
  while at != @start {
    at = @pixel_before(at, goal) else panic("a pixel gets its cost from one of its neighbors")
    route.push(at)
  }

  route.reverse()
  route
}

// A neighbor from which a cheapest route comes to point. Of several, it picks the one nearest to
// the line from the start to goal, so that a route across flat ground is straight and not a dogleg.
fn Search.pixel_before(self, point: Point, goal: Point) -> Point? {
  var best: Point? = none
  for (across, down) in directions {
    from = Point { x: point.x + across, y: point.y + down }
    if not @window.has(from) { continue }
    if @cost_at(from) > @cost_at(point) - step_cost(@picture.toll(from), from, point) { continue }
    if best is some(rival) and detour(rival, @start, goal) <= detour(from, @start, goal) {
      continue
    }

    best = from
  }

  best
}

// This is proportional to point's distance from the line through a and b.
fn detour(point: Point, a: Point, b: Point) -> Int {
  ((point.x - a.x) * (b.y - a.y) - (point.y - a.y) * (b.x - a.x)).abs()
}

fn Search.is_cleared(self) -> Bool { @costs.size == @window.area() }
fn Search.cost_at(self, point: Point) -> Int { @costs[@window.index_of(point)] }

// One unit of the budget. It takes a bounded time, whatever the window's size.
fn Search.step(edit self) {
  if not @is_cleared() {
    @clear_cells()
  } else if @buckets[@level % bucket_count].is_empty() {
    @skip_empty_buckets()
  } else {
    @visit_next()
  }
}

fn Search.clear_cells(edit self) {
  @costs.grow_by(min(cells_cleared_per_step, @window.area() - @costs.size), unreached)
  if @is_cleared() { @costs[@window.index_of(@start)] = 0 }
}

fn Search.skip_empty_buckets(edit self) {
  for _ in 0..buckets_skipped_per_step {
    if not @buckets[@level % bucket_count].is_empty() { return }
    @level += 1
  }
}

fn Search.visit_next(edit self) {
  from = @buckets[@level % bucket_count].pop() else panic("the bucket isn't empty")
  if @cost_at(from) < @level { return }  // It has been visited already, by a cheaper route.

  toll = @picture.toll(from)
  for (across, down) in directions {
    to = Point { x: from.x + across, y: from.y + down }
    if not @window.has(to) { continue }
    cost = @level + step_cost(toll, from, to)
    if cost < @cost_at(to) {
      @costs[@window.index_of(to)] = cost
      @buckets[cost % bucket_count].push(to)
    }
  }
}
