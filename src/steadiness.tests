import ./helpers { at }

// A route along the top row to x.
fn along(x: Int) -> List<Point> { List.filled_by(x + 1, i => at(i, 0)) }

// The same, with its pixel at 4 out of line.
fn bent(x: Int) -> List<Point> { along(x).map(pixel => at(pixel.x, Int(pixel.x == 4))) }

fn after(routes: [List<Point>]) -> Steadiness {
  var steadiness = Steadiness.new()
  for route in routes { steadiness.observe(route) }
  steadiness
}

// What's steady of the last route, once the others have been shown.
fn steady_end(routes: [List<Point>]) -> Size? {
  after(routes[..routes.size - 1]).last_steady(routes[routes.size - 1], 5)
}

test "a route is steady once the pointer has drawn far enough away" {
  expect steady_end([along(50)]) is none
  expect steady_end([along(10), along(14)]) is none
  expect steady_end([along(10), along(15)]) == 10
  expect steady_end([along(10), along(12), along(14), along(17)]) == 12
}

test "resting, trembling and going back make nothing steady" {
  expect steady_end(List.filled(100, along(20))) is none
  expect steady_end(List.filled_by(100, i => along(20 + i % 5))) is none
  expect steady_end(List.filled_by(20, i => along(20 - i))) is none
}

test "what comes after a change isn't steady, unless the route changes back" {
  expect steady_end([along(10), along(13), bent(15)]) == 3
  expect steady_end([along(10), bent(13), along(15)]) == 10
}

test "a stretch is forgotten once 64 different routes have gone another way" {
  away = List.filled_by(64, i => bent(12) + [at(13, i)])
  expect steady_end([along(10)] + away[1..] + [along(15)]) == 10
  expect steady_end([along(10)] + away + [along(15)]) == 3
  expect steady_end([along(10)] + away[1..] + [along(12)] + away[1..] + [along(15)]) == 10
  expect steady_end([along(10)] + away[1..] + away[1..].reversed() + [along(15)]) == 10
}

test "what's past a new anchor keeps its record, if it came the same way" {
  var steadiness = after([along(10), along(13), bent(14)])
  steadiness.start_after(along(9))
  expect steadiness.last_steady(along(19)[10..], 5) == 3
}
