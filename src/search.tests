import ./geometry { straight_line }
import ./helpers {
  Sample, at, draw, pick, pixels_of, plain_band, plain_cost, plain_least_costs, stencil_of,
}

type Budget = Int where 1 <= it <= 40

fn Search.finish(edit self, goal: Point, budget: Steps = 1_000_000) -> List<Point> {
  while not @has_reached(goal) { expect 1 <= @advance(goal, budget) <= budget }
  loop {
    var left: Steps = budget
    if @read_route(goal, edit left) is some(route) { return route }
  }
}

test "every route is as cheap as a plain search finds" (
  sample: Sample,
  inset: [Bool; 4],
  start_number: u16,
) {
  picture = sample.picture()
  left = min(Int(inset[0]), picture.bounds.right)
  top = min(Int(inset[1]), picture.bounds.bottom)
  right = max(picture.bounds.right - Int(inset[2]), left)
  bottom = max(picture.bounds.bottom - Int(inset[3]), top)
  window = Window { left, top, right, bottom }
  start = pick(window, start_number)
  least = plain_least_costs(picture, window, start)

  var search = Search.new(picture, window, start)
  for goal in pixels_of(window) {
    route = search.finish(goal)
    expect route.first() == start and route.last() == goal
    expect route.all(point => window.has(point))
    expect plain_cost(picture, route) == least.get(goal)
  }
}

test "with a stencil, every route is the cheapest that stays in the band" (
  sample: Sample,
  numbers: [u16; 3],
) {
  picture = sample.picture()
  corners = numbers.map(number => pick(picture.bounds, number))
  trail = straight_line(corners[0], corners[1]) + straight_line(corners[1], corners[2])
  (band, stencil) = (plain_band(picture.bounds, trail, 1), stencil_of(picture.bounds, trail, 1))
  least = plain_least_costs(picture, picture.bounds, trail[0], band)

  var search = Search.new(picture, stencil.window(), trail[0], stencil)
  for goal in band {
    route = search.finish(goal)
    expect route.first() == trail[0] and route.last() == goal
    expect route.all(point => band.has(point))
    expect plain_cost(picture, route) == least.get(goal)
  }
}

test "neither the budget nor an earlier goal changes a route" (
  sample: Sample,
  numbers: [u16; 3],
  budget: Budget,
) {
  picture = sample.picture()
  start = pick(picture.bounds, numbers[0])
  earlier = pick(picture.bounds, numbers[1])
  goal = pick(picture.bounds, numbers[2])
  var at_once = Search.new(picture, picture.bounds, start)
  var in_pieces = Search.new(picture, picture.bounds, start)
  _ = in_pieces.finish(earlier, budget)
  expect in_pieces.finish(goal, budget) == at_once.finish(goal)
}

test "a route goes out of its way to follow an edge, but only inside the window" {
  picture = draw(40, 12, (_, y) => if y < 8 { 30 } else { 200 })
  var wide = Search.new(picture, picture.bounds, at(0, 4))
  expect wide.finish(at(39, 4)).count(point => point.y == 7) >= 34

  var narrow = Search.new(picture, Window { ..picture.bounds, bottom: 6 }, at(0, 4))
  expect narrow.finish(at(39, 4)).all(point => point.y == 4)
}

test "a route across flat ground is straight" {
  picture = draw(9, 9, (_, _) => 90)
  var search = Search.new(picture, picture.bounds, at(0, 0))
  expect search.finish(at(6, 2)).map(point => point.y) == [0, 0, 1, 1, 1, 2, 2]
}

test "even preparing a window comes out of the budget" {
  picture = draw(100, 100, (_, _) => 90)
  var search = Search.new(picture, picture.bounds, at(0, 0))
  expect search.advance(at(0, 0), 0) == 0
  expect search.advance(at(0, 0), 1249) == 1249 and not search.has_reached(at(0, 0))
  expect search.advance(at(0, 0), 1000) == 1
}

test "reading a route out takes a step for each pixel, and carries on where it stopped" {
  picture = draw(100, 1, (_, _) => 90)
  var search = Search.new(picture, picture.bounds, at(0, 0))
  whole = search.finish(at(99, 0))

  var budget: Steps = 60
  expect search.read_route(at(99, 0), edit budget) is none and budget == 0
  budget = 60
  expect search.read_route(at(99, 0), edit budget) == whole and budget == 20

  // A route that was left half read has no effect on the next.
  expect search.read_route(at(99, 0), edit budget) is none
  budget = 60
  expect search.read_route(at(49, 0), edit budget) == whole[..50] and budget == 10
}
