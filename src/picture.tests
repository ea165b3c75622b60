fn tolls_of(width: Int, height: Int, brightness: [u8]) -> List<Int> {
  picture = Picture.new(width, height, brightness)
  List.filled_by(brightness.size, i => Int(picture.toll(Point { x: i % width, y: i / width })))
}

test "the size has to match the values" {
  expect Picture.new(0, 0, []) fails :no_pixels
  expect Picture.new(-1, -1, [7]) fails :no_pixels
  expect Picture.new(2, 2, [1, 2, 3]) fails :wrong_size(2, 2, 3)
  expect Picture.new(1 << 32, 1 << 32, []) fails :wrong_size(_, _, 0)
  expect "{BadPicture.wrong_size(2, 2, 3)}" == "3 values aren't a 2 by 2 picture"
}

test "a flat picture has no edges, even at its border" (level: u8) {
  expect tolls_of(1, 1, [level]) == [255]
  expect tolls_of(3, 2, [level; 6]) == [255, 255, 255, 255, 255, 255]
}

test "a stronger edge is cheaper, whichever way it faces" {
  levels: [u8] = [0, 0, 4, 4, 4, 64, 64, 255, 255, 0]
  expected: List<Int> = [255, 127, 127, 255, 15, 15, 5, 5, 3, 3]
  expect tolls_of(10, 1, levels) == expected
  expect tolls_of(1, 10, levels) == expected
  expect tolls_of(10, 1, levels.map(level => 255 - level)) == expected
}

test "a bright dot is ringed by edges" {
  expect tolls_of(3, 3, [0, 0, 0, 0, 100, 0, 0, 0, 0]) == [25, 18, 25, 18, 255, 18, 25, 18, 25]
}
