// A selection outline that clings to the edges in a picture as the pointer moves.
//
// Tell a Lasso about each pointer event as it comes. Then, once a frame, call `work` with a budget
// and draw `outline()`. Events wait in a queue and none is skipped, so the budget decides only how
// soon the outline is ready, and never what it is.

pub module

import ./src/anchored { Anchored }
import ./src/geometry { straight_line }
import ./src/picture
import ./src/router { Router }

pub type Point = geometry.Point
pub type Window = geometry.Window
pub type Picture = picture.Picture
pub type BadPicture = picture.BadPicture

pub type Distance = Int where it >= 1  // In pixels.

pub data Options {
  // The search window extends at least this far around the last anchor and the pointer.
  margin: Distance = 32,
}

type Event = move(Point) | click(Point)

pub type Lasso {
  router: Router,
  fixed: Anchored = Anchored.new(),

  // The route from the last anchor to the pointer, as of the events that have been handled.
  live: List<Point> = [],

  events: Deque<Event> = Deque(),

  // Where the newest event left the pointer, whether or not that has been handled.
  pointer: Point = Point { x: 0, y: 0 },
}

pub fn Lasso.new(picture: Picture, options: Options = Options {}) -> Lasso {
  Lasso { router: Router.new(picture, options.margin) }
}

// The pointer has moved. Here and in `click`, a point outside the picture means its nearest pixel.
pub fn Lasso.move_to(edit self, point: Point) {
  @pointer = @bounds().nearest(point)
  @events.push_back(:move(@pointer))
}

// Anchors the route to point. The first click starts the outline.
pub fn Lasso.click(edit self, point: Point) {
  @pointer = @bounds().nearest(point)
  @events.push_back(:click(@pointer))
}

// Works on the waiting events for at most budget steps, and returns how many it took.
pub fn Lasso.work(edit self, budget: Size) -> ignorable Size {
  var left = budget
  while left > 0 and @events.first() is some(event) {
    if @handle(event, edit left) { @events.pop_front() }
  }

  budget - left
}

// Whether every event has been handled, so that the search has finished.
pub fn Lasso.is_caught_up(self) -> Bool { @events.is_empty() }

// The whole chain of pixels from the first anchor to the pointer. Until the lasso has caught up, a
// straight line stands in for the part that it hasn't found yet.
pub fn Lasso.outline(self) -> List<Point> {
  tip = @live.last() else return []
  @fixed.points + @live[1..] + straight_line(tip, @pointer)[1..]
}

// The part of the outline that's fixed, from the first anchor to the last.
pub fn Lasso.anchored(self) -> [Point] { @fixed.points }

pub fn Lasso.anchors(self) -> List<Point> { @fixed.anchors() }

// The window that the route from the last anchor was chosen in.
pub fn Lasso.window(self) -> Window? { @router.window(try @live.first(), try @live.last()) }

fn Lasso.bounds(self) -> Window { @router.picture.bounds }

// Returns false if the event has to be handled again, as when the budget runs out.
fn Lasso.handle(edit self, event: Event, edit budget: Size) -> Bool {
  anchor = @fixed.points.last() else {
    budget -= 1
    if event is :click(point) { @anchor([point]) }
    return true
  }

  match event {
    :move(point) => @live = @router.route(anchor, point, edit budget) else return false
    :click(point) => {
      route = @router.route(anchor, point, edit budget) else return false

      // A second click in the same place adds no anchor.
      if route.size > 1 { @anchor(route) } else { @live = route }
    }
  }

  true
}

fn Lasso.anchor(edit self, stretch: [Point]) {
  @fixed.add(stretch)
  @live = [stretch[stretch.size - 1]]
}
