// The cost of the best route so far to each pixel of a window.
//
// Filling a large table at once would hold up a frame, so it starts empty and is filled in pieces.

import ./geometry { Point, Window }

pub const unreached = Int.max_value()

pub type CostTable { pub readonly window: Window, cells: List<Int> }
  claim @cells.size <= @window.area()

pub fn CostTable.new(window: Window) -> CostTable {
  claim result.window == window and not result.is_ready()
  claim every point: Point { result.cost(point) == unreached }

  var cells = List<Int>()
  cells.reserve(window.area())
  CostTable { window, cells }
}

pub fn CostTable.is_ready(self) -> Bool { @cells.size == @window.area() }

// Fills up to count more cells.
pub fn CostTable.prepare(edit self, count: Size) {
  claim @window == old @window and @cells_left() == max((old self).cells_left() - count, 0)
  claim every point: Point { @cost(point) == (old self).cost(point) }

  @cells.grow_by(min(count, @window.area() - @cells.size), unreached)
}

pub fn CostTable.get(self, point: Point) -> Int {
  proved require @is_ready() and @window.has(point)
  claim result == @cost(point)

  @cells[@window.index_of(point)]
}

pub fn CostTable.set(edit self, point: Point, cost: Int) {
  proved require @is_ready() and @window.has(point)
  claim @window == old @window and @is_ready()
  claim every other: Point {
    @cost(other) == if other == point { cost } else { (old self).cost(other) }
  }

  @cells[@window.index_of(point)] = cost
}

pub spec fn CostTable.cells_left(self) -> Int {
  (@window.right - @window.left + 1) * (@window.bottom - @window.top + 1) - @cells.size
}

pub spec fn CostTable.cost(self, point: Point) -> Int {
  opaque
  index = (point.y - @window.top) * (@window.right - @window.left + 1) + (point.x - @window.left)
  if @window.has(point) and 0 <= index < @cells.size { @cells[index] } else { unreached }
}
