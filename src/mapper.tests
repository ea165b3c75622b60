import ./geometry { straight_line }
import ./helpers { at, pick, pixels_of, plain_band, plain_box }

const bounds = Window { left: 0, top: 0, right: 9, bottom: 7 }

type Budget = Int where 1 <= it <= 40
type Change = extend(u16) | replace(u16) | set_width(Budget)

fn Mapper.finish(edit self, track: Track, width: Distance, budget: Steps) -> Bool {
  var is_replaced = false
  while not @is_done(track) {
    var left: Steps = budget
    if @advance(track, width, edit left) { is_replaced = true }
  }

  is_replaced
}

test "the stencil is the band, and is replaced just when the band's pixels change" (
  changes: List<Change>,
  budget: Budget,
) {
  var mapper = Mapper.new(bounds), trail: List<Point> = [at(4, 4)], width = 1, before = Set<Point>()
  for change in changes {
    last = trail[trail.size - 1]
    match change {
      :extend(number) => trail.extend(straight_line(last, pick(bounds, number))[1..])
      :replace(number) => trail = straight_line(last, pick(bounds, number))
      :set_width(number) => width = 1 + number / 4
    }

    if change is not :extend(_) { mapper.start_over() }
    var track = Track.new()
    track.extend(trail)
    band = plain_band(bounds, trail, width)
    expect mapper.finish(track, width, budget) == (band != before)

    stencil = mapper.stencil else panic("it's done")
    expect stencil.window() == plain_box(band)
    expect pixels_of(bounds).all(pixel => stencil.has(pixel) == band.has(pixel))
    before = band
  }
}

test "a pixel that adds nothing to the band only costs a look at its leading sides" {
  var mapper = Mapper.new(Window { left: 0, top: 0, right: 99, bottom: 99 }), track = Track.new()
  track.extend(straight_line(at(20, 50), at(80, 50)))
  expect mapper.finish(track, 8, 1000)

  var budget: Steps = 1000
  track.extend(straight_line(at(79, 50), at(70, 50)))
  expect not mapper.advance(track, 8, edit budget)
  expect 1000 - budget == 10 * (1 + 17 / 8)
}
