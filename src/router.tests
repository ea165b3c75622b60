import ./helpers { at, draw }

const bounds = Window { left: 0, top: 0, right: 99, bottom: 59 }

test "a window starts at twice the margin, and doubles on the pointer's side" {
  anchor = at(50, 30)
  expect window_for(bounds, 4, anchor, anchor)
    == Window { left: 42, top: 22, right: 58, bottom: 38 }
  expect window_for(bounds, 4, anchor, at(54, 26)) == window_for(bounds, 4, anchor, anchor)
  expect window_for(bounds, 4, anchor, at(55, 25))
    == Window { left: 42, top: 14, right: 66, bottom: 38 }
  expect window_for(bounds, 4, anchor, at(37, 43))
    == Window { left: 18, top: 22, right: 58, bottom: 59 }
}

test "a window keeps all of the one before" {
  earlier = window_for(bounds, 4, at(50, 30), at(55, 25))
  expect window_for(bounds, 4, at(50, 30), at(54, 26), earlier) == earlier
  expect window_for(bounds, 4, at(50, 30), at(45, 30), earlier) == Window { ..earlier, left: 34 }
}

test "a huge margin searches the whole picture" {
  expect window_for(bounds, Int.max_value(), at(3, 4), at(5, 6)) == bounds
}

test "a route in the same window reuses the search" {
  var router = Router.new(draw(100, 60, (_, _) => 0), 4), budget: Steps = 100_000
  expect router.route(at(50, 30), at(54, 34), none, edit budget)?.points.size == 5

  budget = 4  // This is just enough to read out 4 pixels.
  expect router.route(at(50, 30), at(47, 30), none, edit budget)?.points.size == 4
  expect budget == 0

  budget = 4
  expect router.route(at(51, 30), at(47, 30), none, edit budget) is none
}
