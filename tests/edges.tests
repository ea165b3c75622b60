// Checks that the route along a clean edge holds still when the hand wavers. Many routes cost the
// same there, and anchors come late if the choice among them keeps changing.

import lasso { Picture, Point }
import ../src/helpers { draw, plain_cost }
import ./hand { Course, route_between }

const side = 160

// Two routes may lie apart for this many pixels where they could have been together.
const slack = 24

// blur is the edge's width in pixels.
data Edge { course: Course, blur: F64, contrast: F64 }

fn Edge.picture(self) -> Picture {
  angle = @course.angle
  draw(side, side, (x, y) => {
    depth = (F64(y - side / 2) + 0.5) * angle.cos() - F64(x - side / 2) * angle.sin()
    (@contrast * (0.5 + depth / @blur).clamp(0.0, 1.0)).round().to_int_clamped(0, 255)
  })
}

// The window is the whole picture.
fn route(picture: Picture, from: Point, to: Point) -> List<Point> {
  route_between(picture, side, from, to, :cling).outline()
}

fn cost_of(picture: Picture, points: [Point]) -> Int {
  plain_cost(picture, points) else panic("a route has no gap")
}

// How many pixels two routes have in common before they part.
fn shared_size(a: [Point], b: [Point]) -> Int {
  var size = 0
  while size < min(a.size, b.size) and a[size] == b[size] { size += 1 }
  size
}

test "when the hand crosses an edge, the route behind it only changes to get cheaper" {
  set_time_limit(120s)
  course = Course { side, angle: F64(45 * each(0..8) + each(0, 2, 10, 27)).to_radians() }
  picture = Edge { course, blur: each(0.1, 4.0), contrast: each(8.0, 200.0) }.picture()
  anchor = course.pixel(-70.0, 0.0)
  routes = [
    route(picture, anchor, course.pixel(70.0, -6.0)),
    route(picture, anchor, course.pixel(70.0, 6.0)),
  ]
  for (before, after) in [(routes[0], routes[1]), (routes[1], routes[0])] {
    kept = shared_size(before, after) + slack
    parted = before.get(kept) else continue

    // Staying on the earlier route for that much longer would have cost more.
    staying = before[..kept] + route(picture, parted, after[after.size - 1])
    expect cost_of(picture, staying) > cost_of(picture, after)
  }
}
