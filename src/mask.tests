import ./geometry { straight_line }
import ./helpers { at, pixels_of, plain_is_selected }

type Coordinate = Int where 0 <= it <= 8

const bounds = Window { left: 0, top: 0, right: 8, bottom: 8 }

fn polygon(corners: [(Coordinate, Coordinate)]) -> List<Point> {
  points = corners.map(((x, y)) => at(x, y))
  var outline = copy points.last_items(1)
  for point in points {
    outline.extend(straight_line(outline[outline.size - 1], point)[1..])
  }

  outline
}

test "any outline selects itself and what it goes around" (
  corners: List<(Coordinate, Coordinate)>,
) {
  outline = polygon(corners)
  mask = fill(bounds, outline)
  for point in pixels_of(bounds) { expect mask.has(point) == plain_is_selected(outline, point) }
}

test "a diamond's diagonal sides don't leak" {
  mask = fill(bounds, polygon([(4, 0), (8, 4), (4, 8), (0, 4)]))
  expect mask.count() == 41
  expect mask.pixels[9..18] == [0, 0, 0, 255, 255, 255, 0, 0, 0]
  expect not mask.has(at(-1, 5)) and not mask.has(at(Int.max_value(), 4))
}

test "going around twice leaves no hole" {
  expect fill(bounds, polygon([(0, 0), (8, 0), (8, 8), (0, 8), (0, 0), (8, 0), (8, 8), (0, 8)]))
      .count()
    == 81
}

test "both halves of a figure of eight are selected" {
  mask = fill(bounds, polygon([(0, 0), (8, 8), (8, 0), (0, 8)]))
  expect mask.has(at(1, 4)) and mask.has(at(7, 4)) and not mask.has(at(4, 1))
}

test "an outline with no inside selects only itself" {
  expect fill(bounds, polygon([(3, 3)])).count() == 1
  expect fill(bounds, polygon([(1, 1), (5, 5)])).count() == 5
}
