type Edit = extend(List<Point>) | prepend(List<Point>) | drop_first | truncate(u8)

test "a track holds what a plain list would" (edits: List<Edit>) {
  var track = Track.new(), plain = List<Point>()
  for change in edits {
    match change {
      :extend(pixels) => {
        track.extend(pixels)
        plain = plain + pixels
      }
      :prepend(pixels) => {
        track.prepend(pixels)
        plain = pixels + plain
      }
      :drop_first => if not plain.is_empty() {
        track.drop_first()
        plain = plain[1..]
      }
      :truncate(number) => {
        plain.truncate(Int(number) % (plain.size + 1))
        track.truncate(plain.size)
      }
    }

    expect List.filled_by(track.size(), i => track.at(i)) == plain
  }
}
