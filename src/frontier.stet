// The pixels that a search has yet to visit, by their cost.
//
// This is Dial's queue: a ring of buckets, one for each cost, which takes constant time where a
// heap wouldn't. Costs that are a whole ring apart share a bucket, so no step may cost that much.

import ./geometry { Point }

pub const ring_size = 2048

// What a pixel costs until a route to it has been found.
pub const unreached = Int.max_value()

pub type Cost = Int where 0 <= it < unreached
pub type Frontier { buckets: List<List<Point>> } where buckets.size == ring_size

pub fn Frontier.new() -> Frontier { Frontier { buckets: List.filled(ring_size, List<Point>()) } }

pub fn Frontier.push(edit self, point: Point, cost: Cost) {
  claim @holds(point, cost)
  claim every at: Cost {
    if at % ring_size != cost % ring_size { @waiting_at(at) == (old self).waiting_at(at) }
  }

  claim every other: Point, at: Cost {
    if (old self).holds(other, at) { @holds(other, at) }
  }

  @buckets[cost % ring_size].push(point)
}

// Removes a pixel that's waiting at this cost, if there is one.
pub fn Frontier.pop(edit self, cost: Cost) -> Point? {
  claim @waiting_at(cost) == (old self).waiting_at(cost) - Int(result is not none)
  claim if result is none {
    every point: Point { not @holds(point, cost) }
  }

  claim every other: Point, at: Cost {
    if (old self).holds(other, at) {
      @holds(other, at) or (result == other and at % ring_size == cost % ring_size)
    }
  }

  @buckets[cost % ring_size].pop()
}

pub spec fn Frontier.waiting_at(self, cost: Cost) -> Int { @buckets[cost % ring_size].size }

pub spec fn Frontier.holds(self, point: Point, cost: Int) -> Bool {
  opaque
  cost >= 0 and @buckets[cost % ring_size].has(point)
}
