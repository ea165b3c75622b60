import ./helpers { at }

const bounds = Window { left: 0, top: 0, right: 999, bottom: 99 }

// Extends the trail, and returns the steps that it took.
fn Trail.go_to(edit self, aim: Point) -> ignorable Steps {
  var budget: Steps = 1_000_000
  _ = @aim_at(aim, edit budget)
  @arrive(aim)
  1_000_000 - budget
}

test "there's no trail without a width or an anchor" {
  (width, anchor) = each<(Distance?, Point?)>((none, at(5, 5)), (2, none))
  var trail = Trail.new(bounds, width)
  trail.restart(anchor, at(9, 5))
  expect trail.points().is_empty()
}

test "a trail only shows where it was aimed once it has arrived" {
  var trail = Trail.new(bounds, 2), budget: Steps = 1000
  trail.restart(at(5, 5), at(7, 5))
  expect trail.aim_at(at(7, 50), edit budget)
  expect trail.points() == [at(5, 5), at(6, 5), at(7, 5)]

  // It never got there, so that leaves nothing in the trail or the band.
  trail.go_to(at(6, 5))
  expect trail.points() == [at(5, 5), at(6, 5), at(7, 5), at(6, 5)]
  expect trail.mapper.stencil?.window() == Window { left: 3, top: 3, right: 9, bottom: 7 }
}

test "an anchor trims the trail at once, and the pixels are dropped out of the budget" {
  var trail = Trail.new(bounds, 2)
  trail.restart(at(0, 5), at(0, 5))
  for aim in [at(900, 5), at(0, 5)] { trail.go_to(aim) }
  trail.trim(at(802, 7))
  trimmed = straight_line(at(800, 5), at(900, 5)) + straight_line(at(899, 5), at(0, 5))
  expect trail.points() == trimmed

  var budget: Steps = 60
  trail.tidy(edit budget)
  expect budget == 0 and trail.points() == trimmed
  budget = 60
  trail.tidy(edit budget)
  expect budget == 20 and trail.points() == trimmed
}
