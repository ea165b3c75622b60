// A whole number for each pixel of a window, and 0 for every other.
//
// Like a cost table, it starts empty and is filled with zeros in pieces.

import ./geometry { Point, Window }

pub type Tally { pub readonly window: Window, cells: List<i32> }
  claim @cells.size <= @window.area()

pub fn Tally.new(window: Window) -> Tally {
  claim result.window == window and not result.is_ready()
  claim every point: Point { result.count(point) == 0 }

  var cells = List<i32>()
  cells.reserve(window.area())
  Tally { window, cells }
}

pub fn Tally.is_ready(self) -> Bool { @cells.size == @window.area() }

// Fills up to count more cells.
pub fn Tally.prepare(edit self, count: Size) {
  claim @window == old @window and @cells_left() == max((old self).cells_left() - count, 0)
  claim every point: Point { @count(point) == (old self).count(point) }

  @cells.grow_by(min(count, @window.area() - @cells.size), 0)
}

pub fn Tally.get(self, point: Point) -> i32 {
  proved require @is_ready()
  claim result == @count(point)

  if @window.has(point) { @cells[@window.index_of(point)] } else { 0 }
}

pub fn Tally.add(edit self, point: Point, amount: i32) {
  proved require @is_ready()
  claim @window == old @window and @is_ready()
  claim every other: Point {
    @count(other)
      == (old self).count(other) + if other == point and @window.has(point) { amount } else { 0 }
  }

  if @window.has(point) { @cells[@window.index_of(point)] += amount }
}

pub spec fn Tally.cells_left(self) -> Int {
  (@window.right - @window.left + 1) * (@window.bottom - @window.top + 1) - @cells.size
}

pub spec fn Tally.count(self, point: Point) -> Int {
  opaque

  claim if not @window.has(point) { result == 0 }

  index = (point.y - @window.top) * (@window.right - @window.left + 1) + (point.x - @window.left)
  if @window.has(point) and 0 <= index < @cells.size { Int(@cells[index]) } else { 0 }
}
