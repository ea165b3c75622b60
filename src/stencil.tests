import ./helpers { at, pick, pixels_of, plain_band, stencil_of }

const bounds = Window { left: 0, top: 0, right: 13, bottom: 9 }

test "a stencil has just the pixels that are near the trail" (first: u16, rest: List<u16>) {
  width = each(1, 2, 5, Int.max_value())
  trail = ([first] + rest.first_items(6)).map(number => pick(bounds, number))
  (stencil, band) = (stencil_of(bounds, trail, width), plain_band(bounds, trail, width))
  expect pixels_of(bounds).all(pixel => stencil.has(pixel) == band.has(pixel))
}

test "a draft knows an earlier stencil that has the same pixels" {
  corners = [at(2, 2), at(4, 2), at(2, 4), at(4, 4)]
  (trail, is_same) = each((corners.reversed(), true), (copy corners[1..], false))
  earlier = stencil_of(bounds, [at(3, 3)], 2)
  var track = Track.new()
  track.extend(trail)
  var draft = Draft.new(track, 1, earlier.window(), earlier)
  while not draft.is_finished() { draft.step(track) }
  expect (draft.twin is not none) == is_same
  expect draft.finish().has(at(1, 1)) == is_same
}

test "the work doesn't depend on the width" {
  var track = Track.new(), steps = 0
  track.extend(List.filled(1000, at(5, 5)))
  var draft = Draft.new(track, each(1, 1000), bounds, none)
  while not draft.is_finished() {
    draft.step(track)
    steps += 1
  }

  expect steps == 5 + 1000 + 18  // It clears 140 cells, marks 1,000 pixels and sums the cells.
}
