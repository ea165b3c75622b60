// Pixels, boxes of pixels, and chains of neighboring pixels.

// A pixel. x counts columns from the left, and y counts rows from the top.
pub data Point { x: Int, y: Int }

pub type Distance = Int where it >= 1  // In pixels.

// A box of pixels, which includes all four of its sides.
pub data Window { left: Size, top: Size, right: Size, bottom: Size }
  where left <= right and top <= bottom

pub fn Window.width(self) -> Int { @right - @left + 1 }
pub fn Window.height(self) -> Int { @bottom - @top + 1 }
pub fn Window.area(self) -> Int { @width() * @height() }

pub fn Window.has(self, point: Point) -> Bool {
  @left <= point.x <= @right and @top <= point.y <= @bottom
}

pub fn Window.covers(self, inner: Window) -> Bool {
  @left <= inner.left and inner.right <= @right and @top <= inner.top and inner.bottom <= @bottom
}

// The smallest window that covers both.
internal fn Window.joined_with(self, other: Window) -> Window {
  Window {
    left: min(@left, other.left),
    top: min(@top, other.top),
    right: max(@right, other.right),
    bottom: max(@bottom, other.bottom),
  }
}

// The window's pixel that's closest to a point, which may be anywhere.
pub fn Window.nearest(self, point: Point) -> Point {
  claim @has(result)
  claim if @has(point) { result == point }

  Point { x: point.x.clamp(@left, @right), y: point.y.clamp(@top, @bottom) }
}

// Where a pixel comes in a list of the window's pixels, a row at a time from the top left.
internal fn Window.index_of(self, point: Point) -> Int {
  (point.y - @top) * @width() + (point.x - @left)
}

// Whether a pixel is in the first or last row or column.
pub fn is_on_border(pixel: Point, bounds: Window) -> Bool {
  claim if bounds.has(pixel) {
    result != (bounds.left < pixel.x < bounds.right and bounds.top < pixel.y < bounds.bottom)
  }

  pixel.x == bounds.left
    or pixel.x == bounds.right
    or pixel.y == bounds.top
    or pixel.y == bounds.bottom
}

// Some of the four sides of a picture.
pub data Sides { left: Bool = false, top: Bool = false, right: Bool = false, bottom: Bool = false }

// The sides that a pixel is on. A corner is on two.
pub fn sides_of(pixel: Point, bounds: Window) -> Sides {
  claim (result != Sides {}) == is_on_border(pixel, bounds)

  Sides {
    left: pixel.x == bounds.left,
    top: pixel.y == bounds.top,
    right: pixel.x == bounds.right,
    bottom: pixel.y == bounds.bottom,
  }
}

pub fn Sides.joined_with(self, other: Sides) -> Sides {
  Sides {
    left: @left or other.left,
    top: @top or other.top,
    right: @right or other.right,
    bottom: @bottom or other.bottom,
  }
}

pub fn Sides.overlaps(self, other: Sides) -> Bool {
  (@left and other.left)
    or (@top and other.top)
    or (@right and other.right)
    or (@bottom and other.bottom)
}

pub spec fn Sides.covers(self, other: Sides) -> Bool { @joined_with(other) == self }

// The fewest steps from one pixel to another, where a step may be diagonal.
pub fn steps_between(a: Point, b: Point) -> Int {
  claim result == distance(a, b)

  max((a.x - b.x).abs(), (a.y - b.y).abs())
}

// The eight pixels around one, with those at its sides first.
pub inline fn neighbors(point: Point) -> [Point; 8] {
  claim every other: Point { result.has(other) == are_neighbors(point, other) }

  Point { x, y } = point
  [
    Point { x: x + 1, y },
    Point { x, y: y + 1 },
    Point { x: x - 1, y },
    Point { x, y: y - 1 },
    Point { x: x + 1, y: y + 1 },
    Point { x: x - 1, y: y + 1 },
    Point { x: x - 1, y: y - 1 },
    Point { x: x + 1, y: y - 1 },
  ]
}

// The pixels nearest to the straight line between two points, including both of them.
pub fn straight_line(from: Point, to: Point) -> List<Point> {
  claim joins(result, from, to)
  claim every point in result { is_between(point, from, to) }
  claim if from == to { result.size == 1 }

  across = (to.x - from.x).abs()
  down = (to.y - from.y).abs()

  // This is Bresenham's algorithm. error says which side of the true line the next diagonal step
  // would land on.
  var line: List<Point> = [from], at = from, error = across - down
  while at != to {
    invariant joins(line, from, at)
    decreases (to.x - at.x).abs() + (to.y - at.y).abs()

    goes_across = at.x != to.x and (2 * error >= -down or at.y == to.y)
    goes_down = at.y != to.y and (2 * error <= across or not goes_across)
    if goes_across {
      at.x += (to.x - at.x).sign()
      error -= down
    }

    if goes_down {
      at.y += (to.y - at.y).sign()
      error += across
    }

    line.push(at)
  }

  line
}

pub spec fn distance(a: Point, b: Point) -> Int {
  max(max(a.x - b.x, b.x - a.x), max(a.y - b.y, b.y - a.y))
}

// Two different pixels that share a side or a corner.
pub spec fn are_neighbors(a: Point, b: Point) -> Bool {
  a != b and -1 <= a.x - b.x <= 1 and -1 <= a.y - b.y <= 1
}

pub spec fn is_chain(points: [Point]) -> Bool {
  every i in 1..points.size { are_neighbors(points[i - 1], points[i]) }
}

// Whether points is an unbroken chain that begins at from and ends at to.
pub spec fn joins(points: [Point], from: Point, to: Point) -> Bool {
  points.size > 0 and points[0] == from and points[points.size - 1] == to and is_chain(points)
}

pub spec fn stays_in(points: [Point], window: Window) -> Bool {
  every point in points { window.has(point) }
}

pub spec fn is_between(point: Point, a: Point, b: Point) -> Bool {
  min(a.x, b.x) <= point.x <= max(a.x, b.x) and min(a.y, b.y) <= point.y <= max(a.y, b.y)
}
