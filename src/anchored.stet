// The fixed part of an outline. A stretch can be added to its end or taken off, and never edited.

import ./geometry { Point, is_chain, joins }

pub type Anchored {
  pub readonly points: List<Point>,
  pub readonly ends: List<Size>,  // For each anchor, how many of the points it holds in place.
  pub readonly is_closed: Bool,
}
  claim if @is_closed { @points.size > 0 and @points.first() == @points.last() }
  claim is_chain(@points)
  claim @points.size == if @ends.is_empty() { 0 } else { @ends[@ends.size - 1] }
  claim every end in @ends { 1 <= end <= @points.size }
  claim every i in 0..@ends.size {
    every j in 0..i { @ends[j] <= @ends[i] }
  }

pub fn Anchored.new() -> Anchored { Anchored { points: [], ends: [], is_closed: false } }

pub fn Anchored.anchors(self) -> List<Point> { @ends.map(end => @points[end - 1]) }

// Adds a stretch that begins at the last anchor, if there is one, and anchors its other end.
pub fn Anchored.add(edit self, stretch: [Point]) {
  proved require not @is_closed and stretch.size > 0 and is_chain(stretch)
  proved require @points.is_empty() or @points.last() == stretch[0]

  claim @points == old @points + if old @points.is_empty() { stretch } else { stretch[1..] }
  claim @ends == old @ends + [@points.size]

  @points.extend(if @points.is_empty() { stretch } else { stretch[1..] })
  @ends.push(@points.size)
}

// Adds a stretch that goes back to the first anchor.
pub fn Anchored.close(edit self, stretch: [Point]) {
  proved require not @is_closed and @points.size > 0
  proved require joins(stretch, @points[@points.size - 1], @points[0])

  @add(stretch)
  @is_closed = true
}

// Removes the last anchor, if there is one, and the stretch that led to it.
pub fn Anchored.remove_last(edit self) {
  claim @ends == (old @ends)[..max(old @ends.size - 1, 0)]
  claim @points.is_prefix_of(old @points)

  @is_closed = false
  _ = @ends.pop()
  @points.truncate(@ends.last() else 0)
}
