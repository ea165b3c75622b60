import ./helpers { at }

// A route along the top row to x.
fn along(x: Int) -> List<Point> { List.filled_by(x + 1, i => at(i, 0)) }

fn after(routes: [List<Point>]) -> Steadiness {
  var steadiness = Steadiness.new()
  for route in routes { steadiness.observe(route) }
  steadiness
}

test "a route is steady once the pointer has drawn far enough away" {
  expect after([]).last_steady(5) is none
  expect after([along(50)]).last_steady(5) is none
  expect after([along(10), along(14)]).last_steady(5) is none
  expect after([along(10), along(15)]).last_steady(5) == 10
  expect after([along(10), along(12), along(14), along(17)]).last_steady(5) == 12
}

test "resting, trembling and going back make nothing steady" {
  expect after(List.filled(100, along(20))).last_steady(5) is none
  expect after(List.filled_by(100, i => along(20 + i % 5))).last_steady(5) is none
  expect after(List.filled_by(20, i => along(20 - i))).last_steady(5) is none
}

test "a change starts the count again for all that comes after it" {
  var bent = along(13)
  bent[4] = at(4, 1)
  expect after([along(10), bent, along(15)]).last_steady(5) == 3
}

test "what's past a new anchor keeps its record" {
  var steadiness = after([along(10), along(13), along(15)])
  steadiness.start_at(10)
  steadiness.observe(along(18)[10..])
  expect steadiness.last_steady(5) == 3
}
