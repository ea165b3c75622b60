import ./helpers { at }

test "stretches share their anchors, and come off in the opposite order" {
  var anchored = Anchored.new()
  anchored.add([at(0, 0)])
  anchored.add([at(0, 0), at(1, 1), at(2, 1)])
  anchored.add([at(2, 1), at(2, 2)])
  expect anchored.points == [at(0, 0), at(1, 1), at(2, 1), at(2, 2)]
  expect anchored.anchors() == [at(0, 0), at(2, 1), at(2, 2)]

  anchored.remove_last()
  expect anchored.points == [at(0, 0), at(1, 1), at(2, 1)]
  anchored.remove_last()
  expect anchored.points == [at(0, 0)]
  anchored.remove_last()
  expect anchored == Anchored.new()
  anchored.remove_last()
  expect anchored == Anchored.new()
}
