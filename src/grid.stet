// A number for each pixel of a window. Each is blank until it's set, and so is every pixel outside.
//
// Filling a large grid at once would hold up a frame, so it starts empty and is filled in pieces.

import ./geometry { Point, Window }

pub type Grid<T: Plain> {
  pub readonly window: Window,
  pub readonly blank: ProofOnly<T>,
  cells: List<T>,
}
  claim @cells.size <= @window.area()

pub fn Grid.new(window: Window, blank: T) -> Grid<T> {
  claim result.window == window and identical(result.blank, blank) and not result.is_ready()
  claim every point: Point { identical(result.at(point), blank) }

  var cells = List<T>()
  cells.reserve(window.area())
  Grid { window, blank: proof_only(blank), cells }
}

pub fn Grid.is_ready(self) -> Bool { @cells.size == @window.area() }

// Fills up to count more cells. The caller passes the blank again, so that it's a constant in the
// search's inner loop and not another field to load.
pub fn Grid.prepare(edit self, count: Size, blank: T) {
  proved require identical(blank, @blank)
  claim @window == old @window and @cells_left() == max((old self).cells_left() - count, 0)
  claim every point: Point { identical(@at(point), (old self).at(point)) }

  @cells.grow_by(min(count, @window.area() - @cells.size), blank)
}

pub fn Grid.get(self, point: Point) -> T {
  proved require @is_ready() and @window.has(point)
  claim identical(result, @at(point))

  @cells[@window.index_of(point)]
}

pub fn Grid.set(edit self, point: Point, value: T) {
  proved require @is_ready() and @window.has(point)
  claim @window == old @window and @is_ready()
  claim every other: Point {
    identical(@at(other), if other == point { value } else { (old self).at(other) })
  }

  @cells[@window.index_of(point)] = value
}

pub spec fn Grid.cells_left(self) -> Int {
  (@window.right - @window.left + 1) * (@window.bottom - @window.top + 1) - @cells.size
}

pub spec fn Grid.at(self, point: Point) -> T {
  opaque

  claim if not @window.has(point) { identical(result, @blank) }

  index = (point.y - @window.top) * (@window.right - @window.left + 1) + (point.x - @window.left)
  if @window.has(point) and 0 <= index < @cells.size { @cells[index] } else { @blank }
}
