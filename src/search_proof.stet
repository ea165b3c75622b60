// The terms and lemmas of the search's proofs. None of this is compiled.

part of search

// Each pixel has either been visited at its present cost, or is waiting for that.
spec fn overlooks_nothing(
  picture: Picture,
  region: Region,
  costs: CostTable,
  frontier: Frontier,
  level: Int,
) -> Bool {
  every point: Point {
    is_visited(picture, region, costs, point) or is_waiting(frontier, level, point, costs.at(point))
  }
}

// No neighbor would be cheaper by way of this pixel.
spec fn is_visited(picture: Picture, region: Region, costs: CostTable, from: Point) -> Bool {
  every to: Point {
    if are_neighbors(from, to) and region.has(from) and region.has(to) {
      costs.at(to) <= costs.at(from) + picture.price(from, to)
    }
  }
}

spec fn is_waiting(frontier: Frontier, level: Int, point: Point, cost: Int) -> Bool {
  level <= cost < level + ring_size and frontier.holds(point, cost)
}

// Nothing has left the frontier, and each pixel whose cost changed got cheaper and joined it.
spec fn has_only_improved(
  costs_before: CostTable,
  frontier_before: Frontier,
  costs: CostTable,
  frontier: Frontier,
  level: Int,
) -> Bool {
  every point: Point {
    (before, now) = (costs_before.at(point), costs.at(point))
    if now == before {
      if is_waiting(frontier_before, level, point, now) { is_waiting(frontier, level, point, now) }
    } else {
      level < now < before and is_waiting(frontier, level, point, now)
    }
  }
}

// Whether a step from a neighbor accounts for a pixel's cost.
spec fn leads_to(picture: Picture, costs: CostTable, from: Point, to: Point) -> Bool {
  are_neighbors(from, to)
    and costs.window.has(from)
    and costs.at(from) + picture.price(from, to) <= costs.at(to)
}

// Each pixel that has a cost, apart from the start, is in the region and got it from a neighbor.
spec fn has_real_costs(picture: Picture, region: Region, costs: CostTable, start: Point) -> Bool {
  every to: Point {
    costs.at(to) >= 0
      and (to == start
        or costs.at(to) >= unreached
        or (region.has(to) and any from: Point { leads_to(picture, costs, from, to) }))
  }
}

spec fn Search.is_first_choice(self, from: Point, to: Point, goal: Point) -> Bool {
  leads_to(@picture, @costs, from, to) and every other: Point {
    if leads_to(@picture, @costs, other, to) { @task().ranks_first(from, other, to, goal) }
  }
}

// Whether pixels are the end of a route, backward, with more of it still to be read.
spec fn is_half_read(task: Task, pixels: [Point]) -> Bool {
  last = pixels.last() else return true
  goal = pixels[0]
  last != task.start
    and task.region.has(last)
    and (last == goal or task.least_cost(last) < task.least_cost(goal))
    and task.route_as_far_as(last, goal) + pixels[..pixels.size - 1].reversed()
      == task.route_to(goal)
}

// A cost in the table is that of some real chain.
proof fn cost_is_real(search: Search, point: Point) {
  require search.costs.window.has(point), search.costs.at(point) <= search.level
  claim every cost: Int {
    if cost >= search.costs.at(point) { search.task().can_reach(point, cost) }
  }

  decreases search.costs.at(point)

  prove every from: Point {
    if leads_to(search.picture, search.costs, from, point) {
      every cost: Int {
        if cost >= search.costs.at(point) { search.task().can_reach(point, cost) }
      }
    }
  } by {
    cost_is_real(search, from)
  }
}

// The search has found whatever can be reached for less than its level.
proof fn nothing_is_missed(search: Search, point: Point, cost: Int) {
  require search.costs.is_ready(), search.task().can_reach(point, cost)
  claim cost >= min(search.costs.at(point), search.level)
  decreases max(cost + 1, 0)

  prove every from: Point {
    rest = cost - search.picture.price(from, point)
    if are_neighbors(from, point) and search.task().can_reach(from, rest) {
      cost >= min(search.costs.at(point), search.level)
    }
  } by {
    nothing_is_missed(search, from, cost - search.picture.price(from, point))
  }
}

// Up to the level, the table has the least costs that there are.
proof fn cost_is_least(search: Search, point: Point) {
  require search.costs.is_ready(), search.costs.window.has(point)

  spec (found, least) = (search.costs.at(point), search.task().least_cost(point))
  claim if found <= search.level or least < search.level { found == least }

  if found <= search.level { cost_is_real(search, point) }
  if least < unreached { nothing_is_missed(search, point, least) }
}

proof fn half_read_is_reached(search: Search) {
  require search.half_read.size > 0, search.has_reached(search.half_read[0])

  spec (goal, last) = (search.half_read[0], search.half_read[search.half_read.size - 1])
  claim search.costs.at(last) <= search.level

  cost_is_least(search, goal)
}

// A pixel that the search has reached has the same pixel before it as it has in the task.
proof fn choices_agree(search: Search, to: Point, goal: Point) {
  require search.costs.is_ready(), search.costs.window.has(to), to != search.start
  require search.costs.at(to) <= search.level
  claim search.task().first_choice(neighbors(to), to, goal) is some(from)
    and search.is_first_choice(from, to, goal)

  cost_is_least(search, to)
  prove every other: Point {
    search.task().leads_to(other, to) == leads_to(search.picture, search.costs, other, to)
  }
}

proof fn step_back(search: Search, from: Point, to: Point, goal: Point) {
  require search.costs.is_ready(), search.costs.window.has(to), to != search.start
  require search.costs.at(to) <= search.level, search.is_first_choice(from, to, goal)
  claim search.task().route_as_far_as(to, goal) == search.task().route_as_far_as(from, goal) + [to]

  choices_agree(search, to, goal)
}

spec fn Search.pixels_read_of(self, goal: Point) -> Int {
  if @half_read.first() == goal { @half_read.size } else { 0 }
}

spec fn Search.is_further_than(self, before: Search) -> Bool {
  if before.costs.cells_left() > 0 { return @costs.cells_left() < before.costs.cells_left() }
  @costs.cells_left() == 0
    and (@level > before.level
      or (@level == before.level
        and @frontier.waiting_at(@level) < before.frontier.waiting_at(@level)))
}

// The level can't pass a goal's least cost without reaching it.
proof fn step_is_progress(before: Search, after: Search, goal: Point) {
  require after.has_task_of(before), after.is_further_than(before)
  require before.costs.window.has(goal), not before.has_reached(goal)
  claim after.work_left(goal).is_less_than(before.work_left(goal))

  if after.costs.is_ready() { cost_is_least(after, goal) }
}
