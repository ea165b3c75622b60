import random

fn tolls_of(width: Int, height: Int, brightness: [u8]) -> List<Int> {
  picture = Picture.new(width, height, brightness)
  List.filled_by(brightness.size, i => Int(picture.toll(Point { x: i % width, y: i / width })))
}

test "the size has to match the values" {
  expect Picture.new(0, 0, []) fails :no_pixels
  expect Picture.new(-1, -1, [7]) fails :no_pixels
  expect Picture.new(2, 2, [1, 2, 3]) fails :wrong_size(2, 2, 3)
  expect Picture.new(1 << 32, 1 << 32, []) fails :wrong_size(_, _, 0)
  expect "{BadPicture.wrong_size(2, 2, 3)}" == "3 values aren't a 2 by 2 picture"
}

test "a flat picture has no edges, even at its border" (level: u8) {
  expect tolls_of(1, 1, [level]) == [255]
  expect tolls_of(3, 2, [level; 6]) == [255, 255, 255, 255, 255, 255]
}

test "a stronger edge is cheaper, whichever way it faces" {
  levels: [u8] = [0, 0, 4, 4, 4, 64, 64, 255, 255, 0]
  expected: List<Int> = [255, 127, 127, 255, 15, 15, 5, 5, 3, 3]
  expect tolls_of(10, 1, levels) == expected
  expect tolls_of(1, 10, levels) == expected
  expect tolls_of(10, 1, levels.map(level => 255 - level)) == expected
}

test "a bright dot is ringed by edges" {
  expect tolls_of(3, 3, [0, 0, 0, 0, 100, 0, 0, 0, 0]) == [25, 18, 25, 18, 255, 18, 25, 18, 25]
}

// Sobel's measure at one pixel, with the picture's border repeated outward.
fn plain_toll(width: Int, height: Int, brightness: [u8], x: Int, y: Int) -> Int {
  var across = 0, down = 0
  for dy in -1..=1 {
    for dx in -1..=1 {
      level = Int(brightness[(y + dy).clamp(0, height - 1) * width + (x + dx).clamp(0, width - 1)])
      across += level * dx * (2 - dy.abs())
      down += level * dy * (2 - dx.abs())
    }
  }

  strength = F32(across * across + down * down).sqrt()
  (255.0 * 16.0 / (16.0 + strength)).to_int_clamped(0, 255)
}

// The rows are filled with vector instructions, so they have to be long enough for several vectors.
type Width = Int where 1 <= it <= 150
type Height = Int where 1 <= it <= 5

test "every toll is what a plain version gives" (width: Width, height: Height, top: u8, seed: u16) {
  var rng = random.new(seed)
  brightness = List.filled_by(width * height, _ => u8(rng.below(Int(top) + 1)))
  expect tolls_of(width, height, brightness) == List.filled_by(
    width * height,
    i => plain_toll(width, height, brightness, i % width, i / width),
  )
}

test "each side that's an edge has a toll of 3, and no other changes" (
  sides: Sides,
  width: Width,
  height: Height,
  seed: u16,
) {
  var rng = random.new(seed)
  brightness = List.filled_by(width * height, _ => u8(rng.below(256)))
  picture = Picture.new(width, height, brightness).with_border(sides)
  for y in 0..height {
    for x in 0..width {
      is_on_edge = (sides.left and x == 0)
        or (sides.top and y == 0)
        or (sides.right and x == width - 1)
        or (sides.bottom and y == height - 1)
      expect picture.toll(Point { x, y })
        == if is_on_edge { 3 } else { plain_toll(width, height, brightness, x, y) }
    }
  }
}
