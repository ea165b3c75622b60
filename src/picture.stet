// Turns a grid of brightness values into the price of passing through each pixel.

import ./band { Region }
import ./geometry { Point, Sides, Window, is_chain, joins, sides_of }

// An edge of this strength halves a pixel's toll. It's a change of 4 levels of brightness.
const halving_strength = 16

// 7 / 5 is close to the square root of 2, so that no direction is much cheaper than another.
const side_length = 5
const diagonal_length = 7

const flat_toll = 255
const sharpest_toll = 3

// The price of leaving a pixel, which is lowest on the strongest edges.
pub type Toll = u8 where it >= 1

// Copies of a picture share its memory, so any number of lassos can use one.
pub type Picture {
  pub readonly bounds: Window,
  tolls: Frozen<List<Toll>>,
  border: Sides = Sides {},  // These sides are edges, whatever their tolls say.
} where bounds.left == 0 and bounds.top == 0, tolls.size == (bounds.right + 1) * (bounds.bottom + 1)

pub type BadPicture = no_pixels | wrong_size(width: Int, height: Int, values: Int)

pub BadPicture is Shown {
  fn text(self) -> Text {
    match self {
      :no_pixels => "a picture needs a width and a height of at least 1"
      :wrong_size(width, height, values) => "{values} values aren't a {width} by {height} picture"
    }
  }
}

// brightness has one value for each pixel, a row at a time from the top left.
pub fn Picture.new(width: Int, height: Int, brightness: [u8]) -> Picture fails BadPicture {
  claim succeeds == (width >= 1 and height >= 1 and brightness.size == width * height)
  claim if succeeds {
    result.bounds.width() == width and result.bounds.height() == height
  }

  if width < 1 or height < 1 { fail :no_pixels }
  if width.checked_mul(height) != brightness.size {
    fail :wrong_size(width, height, brightness.size)
  }

  var tolls = List<Toll>.filled(brightness.size, flat_toll)
  for y in 0..height {
    // The border is repeated outward, so that it doesn't look like an edge.
    above = brightness[max(y - 1, 0) * width..][..width]
    row = brightness[y * width..][..width]
    below = brightness[min(y + 1, height - 1) * width..][..width]
    fill_tolls(above, row, below, edit tolls[y * width..][..width])
  }

  Picture {
    bounds: Window { left: 0, top: 0, right: width - 1, bottom: height - 1 },
    tolls: Frozen.of(tolls),
  }
}

// A copy in which just these sides are as cheap as the sharpest edge.
internal fn Picture.with_border(self, border: Sides) -> Picture { Picture { ..self, border } }

internal fn Picture.border_edges(self) -> Sides { @border }

internal fn Picture.toll(self, point: Point) -> Toll {
  require @bounds.has(point)
  claim every to: Point { step_cost(result, point, to) == @price(point, to) }

  if @border.overlaps(sides_of(point, @bounds)) { return sharpest_toll }
  @tolls[@bounds.index_of(point)]
}

// Whether a pixel has no edge at all.
internal fn Picture.is_flat(self, point: Point) -> Bool {
  require @bounds.has(point)
  claim result == (@price(point, point) == 5 * 255)

  @toll(point) == flat_toll
}

// The cost of a step from a pixel with this toll to its neighbor.
pub inline fn step_cost(toll: Toll, from: Point, to: Point) -> Int {
  Int(toll) * if from.x == to.x or from.y == to.y { side_length } else { diagonal_length }
}

// What a step costs, for claims: the toll of the pixel that it leaves, times 5 if it goes to the
// side and 7 if it's diagonal. A side that's an edge has a toll of 3.
pub spec fn Picture.price(self, from: Point, to: Point) -> Int {
  opaque

  claim 1 <= result <= 255 * 7

  index = from.y * (@bounds.right + 1) + from.x
  measured = if 0 <= index < @tolls.size { Int(@tolls[index]) } else { 1 }
  toll = if @border.overlaps(sides_of(from, @bounds)) { 3 } else { measured }
  if from.x != to.x and from.y != to.y { 7 * toll } else { 5 * toll }
}

pub spec fn Picture.route_cost(self, route: [Point]) -> Int {
  if route.size < 2 { return 0 }
  last = route.size - 1
  @route_cost(route[..last]) + @price(route[last - 1], route[last])
}

// Whether route is a chain inside window, and no other with the same ends costs less.
pub spec fn Picture.is_cheapest(self, route: [Point], window: Window) -> Bool {
  is_cheapest_in(self, route, Region { window })
}

// The same, for a region that may be just a band.
pub spec fn is_cheapest_in(picture: Picture, route: [Point], region: Region) -> Bool {
  opaque
  route.size > 0 and is_chain(route) and region.has_all(route) and every other: List<Point> {
    if joins(other, route[0], route[route.size - 1]) and region.has_all(other) {
      picture.route_cost(route) <= picture.route_cost(other)
    }
  }
}

simd fn fill_tolls(above: [u8], row: [u8], below: [u8], edit tolls: [Toll]) {
  require row.size > 0, above.size == row.size, below.size == row.size, tolls.size == row.size

  last = row.size - 1
  tolls[0] = sobel_toll(above, row, below, 0, 0, min(1, last))
  for x in 1..last { tolls[x] = sobel_toll(above, row, below, x - 1, x, x + 1) }
  tolls[last] = sobel_toll(above, row, below, max(last - 1, 0), last, last)
}

// The toll falls in inverse proportion to the edge's strength, and isn't scaled to the picture's
// strongest edge. That way a faint edge pulls just as well when there's a glaring one elsewhere.
inline fn sobel_toll(
  above: [u8],
  row: [u8],
  below: [u8],
  left: Size,
  x: Size,
  right: Size,
) -> Toll {
  across =
    blend(above[right], row[right], below[right]) - blend(above[left], row[left], below[left])
  down = blend(below[left], below[x], below[right]) - blend(above[left], above[x], above[right])
  strength = F32(across * across + down * down).sqrt()
  toll = F32(flat_toll * halving_strength) / (F32(halving_strength) + strength)
  u8(toll.to_int_clamped(1, flat_toll))
}

fn blend(before: u8, middle: u8, after: u8) -> i32 { i32(before) + 2 * i32(middle) + i32(after) }
