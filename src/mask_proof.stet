// The terms and lemmas of the mask's proofs. None of this is compiled.

part of mask

// The total of the turns at or before a place in the mask.
spec fn turns_up_to(found: [Crossing], index: Int) -> Int {
  found.sum(crossing => if crossing.index <= index { crossing.turn } else { 0 })
}

// The same total, taken straight from the outline.
spec fn outline_turns(bounds: Window, chain: [Point], index: Int) -> Int {
  if chain.size < 2 { return 0 }
  (from, to) = (chain[chain.size - 2], chain[chain.size - 1])
  upper = if from.y < to.y { from } else { to }
  outline_turns(bounds, chain[..chain.size - 1], index)
    + if place(bounds, upper) <= index { to.y - from.y } else { 0 }
}

// Between two crossings, the total is that of all the earlier ones.
proof fn turns_between(found: [Crossing], count: Int, index: Int) {
  require 0 <= count <= found.size
  require every i in 0..found.size { (found[i].index <= index) == (i < count) }
  claim turns_up_to(found, index) == found[..count].sum(crossing => crossing.turn)

  if found.size > 0 {
    turns_between(found[..found.size - 1], min(count, found.size - 1), index)
  }
}

// The turns in the rows above a point only depend on where the chain begins and ends.
proof fn rows_above_cancel(bounds: Window, chain: [Point], point: Point) {
  require is_chain(chain), stays_in(chain, bounds), bounds.has(point)
  claim outline_turns(bounds, chain, place(bounds, point))
    == winding_around(chain, point)
      + if chain.is_empty() {
        0
      } else {
        min(chain[chain.size - 1].y, point.y) - min(chain[0].y, point.y)
      }

  if chain.size < 2 { return }
  rows_above_cancel(bounds, chain[..chain.size - 1], point)
  places_go_by_rows(bounds, chain[chain.size - 2], point)
  places_go_by_rows(bounds, chain[chain.size - 1], point)
}

proof fn places_go_by_rows(bounds: Window, a: Point, b: Point) {
  require bounds.has(a), bounds.has(b)
  claim (place(bounds, a) <= place(bounds, b)) == (a.y < b.y or (a.y == b.y and a.x <= b.x))
}
