test "a point outside a window is moved to its nearest pixel" {
  window = Window { left: 2, top: 3, right: 5, bottom: 9 }
  expect window.nearest(Point { x: 4, y: -7 }) == Point { x: 4, y: 3 }
  expect window.nearest(Point { x: Int.max_value(), y: Int.min_value() }) == Point { x: 5, y: 3 }
}

test "a straight line is as short as can be, and within half a pixel of the true line" {
  from = Point { x: 20, y: 30 }
  for across in -15..=15 {
    for down in -15..=15 {
      to = Point { x: from.x + across, y: from.y + down }
      line = straight_line(from, to)
      steps = steps_between(from, to)
      expect line.size == steps + 1
      for point in line {
        expect 2 * ((point.x - from.x) * down - (point.y - from.y) * across).abs() <= steps
      }
    }
  }
}
