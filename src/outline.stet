// An outline: a chain of anchored stretches, and then a live route that follows the pointer. A
// stretch can be added to the chain's end or taken off, and never edited.

import ./geometry { Point, Sides, Window, is_chain, stays_in, straight_line }

// Where a route was searched for, and by which tolls. The next route from that anchor builds on it.
pub data Scope {
  window: Window,
  border: Sides,          // The sides of the picture that count as edges.
  is_band: Bool = false,  // If so, the window is just the box around what was searched.
}

// scope is none if the route wasn't searched for.
pub data Route { points: List<Point>, scope: Scope? = none }

pub type Outline {
  pub readonly bounds: Window,
  pub readonly anchored: List<Point>,
  pub readonly ends: List<Size>,  // For each anchor, how many anchored points it holds in place.
  pub readonly live: Route,       // This begins at the last anchor.
  pub readonly is_closed: Bool,
}
  claim is_chain(@anchored) and stays_in(@anchored, @bounds)
  claim is_chain(@live.points) and stays_in(@live.points, @bounds)
  claim @live.points.first() == @anchored.last()
  claim if @is_closed { @anchored.size > 0 and @anchored.first() == @anchored.last() }
  claim @anchored.size == if @ends.is_empty() { 0 } else { @ends[@ends.size - 1] }
  claim every end in @ends { 1 <= end <= @anchored.size }
  claim every i in 0..@ends.size {
    every j in 0..i { @ends[j] <= @ends[i] }
  }

pub fn Outline.new(bounds: Window) -> Outline {
  Outline { bounds, anchored: [], ends: [], live: Route { points: [] }, is_closed: false }
}

pub fn Outline.anchors(self) -> List<Point> { @ends.map(end => @anchored[end - 1]) }

// The whole chain. If the live route doesn't end at the pointer, a straight line goes on to it.
pub fn Outline.points_to(self, pointer: Point) -> List<Point> {
  proved require @bounds.has(pointer)
  claim is_chain(result) and stays_in(result, @bounds)
  claim @anchored.is_prefix_of(result)
  claim result.last()
    == if @is_closed or @anchored.is_empty() { @anchored.first() } else { pointer }
  claim if not @is_closed and @live.points.last() == pointer {
    result == @anchored + @live.points[1..]
  }

  tip = @live.points.last() else return []
  if @is_closed { return @anchored }
  @anchored + @live.points[1..] + straight_line(tip, pointer)[1..]
}

// Lays the first anchor.
pub fn Outline.start(edit self, point: Point) {
  proved require @anchored.is_empty() and @bounds.has(point)

  @anchored = [point]
  @ends = [1]
  @live = Route { points: [point] }
}

pub fn Outline.follow(edit self, take route: Route) {
  proved require route.points.first() == @anchored.last()
  proved require is_chain(route.points) and stays_in(route.points, @bounds)

  @live = route
}

// Anchors the live route as far as this position in it. The rest stays live.
pub fn Outline.anchor(edit self, position: Size) {
  proved require not @is_closed and position < @live.points.size
  claim @anchored == old @anchored + (old @live.points)[1..=position]
  claim @ends == old @ends + [@anchored.size]
  claim @live.points == (old @live.points)[position..] and @live.scope is none

  @anchored.extend(@live.points[1..=position])
  @ends.push(@anchored.size)
  @live.points.remove_range(0, position)
  @live.scope = none
}

// Anchors a live route that has come back to the first anchor.
pub fn Outline.close(edit self) {
  proved require not @is_closed and @anchored.size > 0 and @live.points.last() == @anchored.first()

  @anchor(@live.points.size - 1)
  @is_closed = true
}

// Removes the last anchor, if there is one, and the stretch that led to it.
pub fn Outline.back_up(edit self) {
  claim @ends == (old @ends)[..max(old @ends.size - 1, 0)]
  claim @anchored.is_prefix_of(old @anchored)
  claim not @is_closed and @live.scope is none and @live.points.size <= 1

  _ = @ends.pop()
  @anchored.truncate(@ends.last() else 0)
  @live = Route { points: @anchored.last_items(1) }
  @is_closed = false
}

// Whether an earlier outline's first few anchors, and the stretches between them, are still here.
pub spec fn Outline.keeps(self, earlier: Outline, anchors: Int) -> Bool {
  if anchors <= 0 { return true }
  if anchors > earlier.ends.size { return false }
  earlier.ends[..anchors].is_prefix_of(@ends)
    and earlier.anchored[..earlier.ends[anchors - 1]].is_prefix_of(@anchored)
}
