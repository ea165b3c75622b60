import ./helpers { at }

test "stretches share their anchors, and come off in the opposite order" {
  empty = Outline.new(Window { left: 0, top: 0, right: 9, bottom: 9 })
  var outline = copy empty
  outline.start(at(0, 0))
  outline.follow(Route { points: [at(0, 0), at(1, 1), at(2, 1), at(2, 2)] })
  outline.anchor(2)
  expect outline.live.points == [at(2, 1), at(2, 2)]
  expect outline.points_to(at(2, 3)) == [at(0, 0), at(1, 1), at(2, 1), at(2, 2), at(2, 3)]

  outline.anchor(1)
  expect outline.anchored == [at(0, 0), at(1, 1), at(2, 1), at(2, 2)]
  expect outline.anchors() == [at(0, 0), at(2, 1), at(2, 2)]

  outline.back_up()
  expect outline.anchored == [at(0, 0), at(1, 1), at(2, 1)]
  outline.back_up()
  expect outline.anchored == [at(0, 0)]
  outline.back_up()
  expect outline == empty
  outline.back_up()
  expect outline == empty
}
