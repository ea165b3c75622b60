// Watches the route to the pointer, to see how much of it has stopped changing.
//
// A pixel is steady once the route up to it has stayed the same while the pointer drew a set
// distance further away from it. That's measured in pixels, and not in time or events, so a hand
// that rests, trembles or goes back over its track doesn't make anything steady.

import cost
import ./geometry { Point, steps_between }

// nearest is the closest that the pointer has been since the route up to here last changed.
data Watched { point: Point, nearest: Int }

pub type Steadiness { route: List<Watched> }

pub fn Steadiness.new() -> Steadiness { Steadiness { route: [] } }

pub spec fn Steadiness.size(self) -> Int { @route.size }

// Takes note of the newest route, which ends at the pointer.
pub fn Steadiness.observe(edit self, route: [Point]) {
  require route.size > 0
  claim @size() == route.size
  claim cost.steps() <= 8 * route.size

  var unchanged = 0
  while unchanged < min(route.size, @route.size) and @route[unchanged].point == route[unchanged] {
    unchanged += 1
  }

  @route.truncate(unchanged)
  pointer = route[route.size - 1]
  for edit watched in @route {
    watched.nearest = min(watched.nearest, steps_between(watched.point, pointer))
  }

  for point in route[unchanged..] {
    @route.push(Watched { point, nearest: steps_between(point, pointer) })
  }
}

// The position in the newest route of its last steady pixel.
pub fn Steadiness.last_steady(self, distance: Int) -> Size? {
  claim if result is some(position) { position < @size() }

  pointer = (try @route.last()).point
  @route.find_last_where(
    watched => steps_between(watched.point, pointer) - watched.nearest >= distance
  )
}

// Forgets the pixels before a new anchor. The rest keep their record.
pub fn Steadiness.start_at(edit self, position: Size) { @route.remove_range(0, position) }
