// A list of pixels that can grow and shrink at both ends.
//
// A Deque would do, but it copies every item when it fills up, which held up a frame for 60 ms at 4
// million pixels. A List grows without that pause.

import ./geometry { Point }

pub type Track {
  front: List<Point> = [],  // These come first, in reverse order.
  back: List<Point> = [],
  dropped: Size = 0,  // How many at the start of back are no longer part of the track.
}
  claim @dropped <= @back.size

pub spec fn Track.items(self) -> [Point] {
  opaque
  @front.reversed() + @back[@dropped..]
}

pub fn Track.new() -> Track {
  claim result.items().is_empty()

  Track {}
}

pub fn Track.size(self) -> Size {
  claim result == @items().size

  @front.size + @back.size - @dropped
}

pub fn Track.at(self, position: Size) -> Point {
  proved require position < @items().size
  claim result == @items()[position]

  if position < @front.size { return @front[@front.size - 1 - position] }
  @back[@dropped + position - @front.size]
}

pub fn Track.extend(edit self, pixels: [Point]) {
  claim @items() == (old self).items() + pixels

  @back.extend(pixels)
}

pub fn Track.prepend(edit self, pixels: [Point]) {
  claim @items() == pixels + (old self).items()

  @front.extend(pixels.reversed())
}

pub fn Track.drop_first(edit self) {
  proved require @items().size > 0
  claim @items() == (old self).items()[1..]

  if @front.pop() is none { @dropped += 1 }
}

// Keeps just the first count pixels.
pub fn Track.truncate(edit self, count: Size) {
  proved require count <= @items().size
  claim @items() == (old self).items()[..count]

  if count < @front.size { @front.remove_range(0, @front.size - count) }
  @back.truncate(@dropped + count - @front.size)
}
