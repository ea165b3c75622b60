// Fills a closed outline.

import ./geometry { Point, Window }

const selected: u8 = 255

// pixels is laid out like the picture's brightness. It has 255 for a selected pixel, and else 0.
pub type Mask { pub readonly bounds: Window, pub readonly pixels: List<u8> }
  where pixels.size == bounds.area()

// Where the outline goes between row y and the one below. turn is 1 going down and -1 going up.
data Crossing { y: Int, x: Int, turn: Int }

// Selects the outline's own pixels, and each one that it winds around. The outline has to be a
// chain of neighboring pixels that ends where it began.
pub fn fill(bounds: Window, outline: [Point]) -> Mask {
  require outline.first() == outline.last(), outline.all(point => bounds.has(point))

  // The turns in each row add up to 0, so the winding starts again by itself at the next one.
  var pixels = List.filled(bounds.area(), u8(0)), winding = 0, span_start = 0
  for crossing in crossings(outline) {
    span_end = bounds.index_of(Point { x: crossing.x, y: crossing.y })
    if winding != 0 { pixels[span_start..span_end].fill(selected) }
    winding += crossing.turn
    span_start = span_end
  }

  for point in outline { pixels[bounds.index_of(point)] = selected }
  Mask { bounds, pixels }
}

// In the order of the mask's pixels.
fn crossings(outline: [Point]) -> List<Crossing> {
  var found = List<Crossing>()
  for i in 1..outline.size {
    (from, to) = (outline[i - 1], outline[i])
    if from.y == to.y { continue }
    upper = if from.y < to.y { from } else { to }
    found.push(Crossing { y: upper.y, x: upper.x, turn: to.y - from.y })
  }

  found.sort_by(crossing => (crossing.y, crossing.x))
  found
}

// This is false for a point outside the picture.
pub fn Mask.has(self, point: Point) -> Bool {
  @bounds.has(point) and @pixels[@bounds.index_of(point)] == selected
}

// The number of selected pixels.
pub fn Mask.count(self) -> Int { @pixels.count(pixel => pixel == selected) }
