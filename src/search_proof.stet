// The terms and lemmas of the search's proofs. None of this is compiled.

part of search

// Each pixel has either been visited at its present cost, or is waiting for that.
spec fn overlooks_nothing(
  picture: Picture,
  costs: CostTable,
  frontier: Frontier,
  level: Int,
) -> Bool {
  every point: Point {
    is_visited(picture, costs, point) or is_waiting(frontier, level, point, costs.cost(point))
  }
}

// No neighbor would be cheaper by way of this pixel.
spec fn is_visited(picture: Picture, costs: CostTable, from: Point) -> Bool {
  every to: Point {
    if are_neighbors(from, to) and costs.window.has(from) and costs.window.has(to) {
      costs.cost(to) <= costs.cost(from) + picture.price(from, to)
    }
  }
}

spec fn is_waiting(frontier: Frontier, level: Int, point: Point, cost: Int) -> Bool {
  level <= cost < level + ring_size and frontier.holds(point, cost)
}

// Nothing has left the frontier, and each pixel whose cost changed got cheaper and joined it.
spec fn has_only_improved(
  costs_before: CostTable,
  frontier_before: Frontier,
  costs: CostTable,
  frontier: Frontier,
  level: Int,
) -> Bool {
  every point: Point {
    (before, now) = (costs_before.cost(point), costs.cost(point))
    if now == before {
      if is_waiting(frontier_before, level, point, now) { is_waiting(frontier, level, point, now) }
    } else {
      level < now < before and is_waiting(frontier, level, point, now)
    }
  }
}

// Whether a step from a neighbor accounts for a pixel's cost.
spec fn leads_to(picture: Picture, costs: CostTable, from: Point, to: Point) -> Bool {
  are_neighbors(from, to)
    and costs.window.has(from)
    and costs.cost(from) + picture.price(from, to) <= costs.cost(to)
}

// Each pixel that has a cost, apart from the start, got it from a neighbor.
spec fn has_real_costs(picture: Picture, costs: CostTable, start: Point) -> Bool {
  every to: Point {
    costs.cost(to) >= 0
      and (to == start
        or costs.cost(to) >= unreached
        or any from: Point { leads_to(picture, costs, from, to) })
  }
}

spec fn detour(point: Point, a: Point, b: Point) -> Int {
  opaque
  ((point.x - a.x) * (b.y - a.y) - (point.y - a.y) * (b.x - a.x)).abs()
}

spec fn ranks_first(point: Point, other: Point, a: Point, b: Point) -> Bool {
  if detour(point, a, b) != detour(other, a, b) { return detour(point, a, b) < detour(other, a, b) }
  if point.y != other.y { point.y < other.y } else { point.x <= other.x }
}

spec fn Search.is_first_choice(self, from: Point, to: Point, goal: Point) -> Bool {
  leads_to(@picture, @costs, from, to) and every other: Point {
    if leads_to(@picture, @costs, other, to) { ranks_first(from, other, @start, goal) }
  }
}

spec fn Search.is_traced_step(self, from: Point, to: Point, goal: Point) -> Bool {
  opaque
  to != @start
    and @costs.window.has(to)
    and @costs.cost(to) <= @level
    and @is_first_choice(from, to, goal)
}

// Whether route is what tracing back from its end gives.
spec fn Search.is_traced(self, route: [Point], goal: Point) -> Bool {
  route.size > 0
    and route[0] == @start
    and every i in 1..route.size { @is_traced_step(route[i - 1], route[i], goal) }
}

proof fn traced_routes_agree(a: Search, b: Search, in_a: [Point], in_b: [Point], goal: Point) {
  require a.has_task_of(b), a.costs.is_ready(), b.costs.is_ready()
  require a.is_traced(in_a, goal), b.is_traced(in_b, goal), in_a.last() == in_b.last()
  claim in_a == in_b
  decreases in_a.size

  (i, j) = (in_a.size - 1, in_b.size - 1)
  if i > 0 { prove a.is_traced_step(in_a[i - 1], in_a[i], goal) }
  if j > 0 { prove b.is_traced_step(in_b[j - 1], in_b[j], goal) }
  if i > 0 and j > 0 {
    choices_agree(a, b, in_a[i - 1], in_a[i])
    choices_agree(b, a, in_b[j - 1], in_a[i])
    prove in_a[i - 1] == in_b[j - 1]
    traced_routes_agree(a, b, in_a[..i], in_b[..j], goal)
  }
}

proof fn choices_agree(a: Search, b: Search, from: Point, to: Point) {
  require a.has_task_of(b), a.costs.is_ready(), b.costs.is_ready(), a.costs.window.has(to)
  require a.costs.cost(to) <= a.level, b.costs.cost(to) <= b.level
  require leads_to(a.picture, a.costs, from, to)
  claim leads_to(b.picture, b.costs, from, to)

  // In b, from is no dearer than it is in a, and to is no cheaper.
  costs_agree(a, b, from)
  costs_agree(b, a, to)
}

// What one search has found, another has matched, unless it hasn't got that far.
proof fn costs_agree(a: Search, b: Search, point: Point) {
  require a.has_task_of(b), a.costs.is_ready(), b.costs.is_ready(), a.costs.window.has(point)
  require a.costs.cost(point) <= a.level
  claim b.costs.cost(point) <= a.costs.cost(point) or b.level < a.costs.cost(point)
  decreases a.costs.cost(point)

  prove every from: Point {
    if leads_to(a.picture, a.costs, from, point) {
      b.costs.cost(point) <= a.costs.cost(point) or b.level < a.costs.cost(point)
    }
  } by {
    costs_agree(a, b, from)
  }
}

// A route either goes through visited pixels alone, and costs at least what the table says, or it
// meets one that's waiting, and costs at least the level.
proof fn no_route_is_cheaper(search: Search, route: [Point]) {
  require search.costs.is_ready()
  require route.size > 0,
    route[0] == search.start,
    is_chain(route),
    stays_in(route, search.costs.window)
  claim search.picture.route_cost(route)
    >= min(search.costs.cost(route[route.size - 1]), search.level)

  if route.size > 1 { no_route_is_cheaper(search, route[..route.size - 1]) }
}

proof fn cost_of_first_step(picture: Picture, first: Point, rest: [Point]) {
  require rest.size > 0
  claim picture.route_cost([first] + rest)
    == picture.price(first, rest[0]) + picture.route_cost(rest)

  if rest.size > 1 { cost_of_first_step(picture, first, rest[..rest.size - 1]) }
}
