// Fills a closed outline.

part mask_proof

import ./geometry { Point, Window, is_chain, stays_in }

const selected: u8 = 255

// pixels is laid out like the picture's brightness. It has 255 for a selected pixel, and else 0.
pub type Mask { pub readonly bounds: Window, pub readonly pixels: List<u8> }
  where pixels.size == bounds.area()

// Where the outline goes between a pixel's row and the one below. index is that pixel's place in
// the mask, and turn is 1 going down and -1 going up.
data Crossing { index: Int, turn: Int }

// Selects the outline's own pixels, and each one that it winds around. The outline has to be a
// chain of neighboring pixels that ends where it began.
pub fn fill(bounds: Window, outline: [Point]) -> Mask {
  require outline.first() == outline.last(), outline.all(point => bounds.has(point))
  proved require is_chain(outline)
  claim result.is_selection_of(outline, bounds)

  // The turns in each row add up to 0, so the winding starts again by itself at the next one.
  var pixels = List.filled(bounds.area(), u8(0)), winding = 0, span_start = 0
  found = crossings(bounds, outline)
  for i, crossing in found {
    invariant span_start == if i == 0 { 0 } else { found[i - 1].index }
    invariant pixels.size == bounds.area() and every k in 0..pixels.size {
      pixels[k] == if k < span_start and turns_up_to(found, k) != 0 { selected } else { 0 }
    }

    prove every k in span_start..crossing.index { turns_up_to(found, k) == winding } by {
      turns_between(found, i, k)
    }

    if winding != 0 { pixels[span_start..crossing.index].fill(selected) }
    winding += crossing.turn
    span_start = crossing.index
  }

  prove every k in span_start..pixels.size { turns_up_to(found, k) == 0 } by {
    turns_between(found, found.size, k)
  }

  spec inside = pixels
  for i, point in outline {
    invariant pixels.size == inside.size and every other: Point {
      if bounds.has(other) {
        pixels[place(bounds, other)]
          == if outline[..i].has(other) { selected } else { inside[place(bounds, other)] }
      }
    }

    pixels[bounds.index_of(point)] = selected
  }

  prove every point: Point {
    if bounds.has(point) {
      turns_up_to(found, place(bounds, point)) == winding_around(outline, point)
    }
  } by {
    rows_above_cancel(bounds, outline, point)
  }

  Mask { bounds, pixels }
}

// In the order of the mask's pixels.
fn crossings(bounds: Window, outline: [Point]) -> List<Crossing> {
  proved require stays_in(outline, bounds)
  claim every i in 0..result.size {
    0 <= result[i].index < bounds.area() and every j in 0..i { result[j].index <= result[i].index }
  }

  claim every k: Int { turns_up_to(result, k) == outline_turns(bounds, outline, k) }
  claim result.sum(crossing => crossing.turn)
    == if outline.is_empty() { 0 } else { outline[outline.size - 1].y - outline[0].y }

  var found = List<Crossing>()
  for i in 1..outline.size {
    invariant every crossing in found { 0 <= crossing.index < bounds.area() }
    invariant every k: Int {
      turns_up_to(found, k) == outline_turns(bounds, outline[..min(i, outline.size)], k)
    }

    invariant found.sum(crossing => crossing.turn)
      == if outline.is_empty() { 0 } else { outline[i - 1].y - outline[0].y }

    (from, to) = (outline[i - 1], outline[i])
    if from.y == to.y { continue }
    upper = if from.y < to.y { from } else { to }
    found.push(Crossing { index: bounds.index_of(upper), turn: to.y - from.y })
  }

  found.sort_by(crossing => crossing.index)
  found
}

// This is false for a point outside the picture.
pub fn Mask.has(self, point: Point) -> Bool {
  claim result == (@bounds.has(point) and @pixels[place(@bounds, point)] == 255)

  @bounds.has(point) and @pixels[@bounds.index_of(point)] == selected
}

// The number of selected pixels.
pub fn Mask.count(self) -> Int { @pixels.count(pixel => pixel == selected) }

// Whether this has the outline's own pixels and those that it winds around, and no others.
pub spec fn Mask.is_selection_of(self, outline: [Point], bounds: Window) -> Bool {
  @bounds == bounds and every point: Point {
    if bounds.has(point) {
      is_selected = outline.has(point) or winding_around(outline, point) != 0
      @pixels[place(bounds, point)] == if is_selected { 255 } else { 0 }
    }
  }
}

// How many times a chain goes down, less how many times it goes up, across a ray that runs left
// from just below point. For a closed chain, that's the number of times that it winds around point.
spec fn winding_around(chain: [Point], point: Point) -> Int {
  if chain.size < 2 { return 0 }
  (from, to) = (chain[chain.size - 2], chain[chain.size - 1])
  goes_down = from.y == point.y and from.x <= point.x and to.y > point.y
  goes_up = to.y == point.y and to.x <= point.x and from.y > point.y
  winding_around(chain[..chain.size - 1], point) + Int(goes_down) - Int(goes_up)
}

// Where a pixel comes in the mask's list.
spec fn place(bounds: Window, point: Point) -> Int {
  spec width = bounds.right - bounds.left + 1
  claim if bounds.has(point) { 0 <= result < width * (bounds.bottom - bounds.top + 1) }

  (point.y - bounds.top) * (bounds.right - bounds.left + 1) + (point.x - bounds.left)
}
