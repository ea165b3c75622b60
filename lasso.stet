// A selection outline that clings to the edges in a picture as the pointer moves.
//
// Tell a Lasso about each pointer event as it comes. Then, once a frame, call `work` with a budget
// and draw `outline()`. Events wait in a queue and none is skipped, so the budget decides only how
// soon the outline is ready, and never what it is.

pub module

import ./src/anchored { Anchored }
import ./src/geometry { straight_line }
import ./src/mask
import ./src/picture
import ./src/router { Route, Router }
import ./src/search
import ./src/steadiness { Steadiness }

pub type Point = geometry.Point
pub type Window = geometry.Window
pub type Picture = picture.Picture
pub type BadPicture = picture.BadPicture
pub type Mask = mask.Mask

pub type Distance = Int where it >= 1  // In pixels.

// An amount of work. One step is about what it takes to visit one pixel.
pub type Steps = search.Steps

pub data Options {
  // The search window extends at least this far around the last anchor and the pointer.
  margin: Distance = 32,

  // With none, only clicks make anchors.
  auto_anchors: AutoAnchors? = AutoAnchors {},
}

pub data AutoAnchors {
  // A stretch is fixed once it has stayed the same while the pointer drew this much further away.
  steady_for: Distance = 20,

  // A stretch of fewer steps than this isn't fixed, so that there aren't too many to back up over.
  min_stretch: Distance = 24,
}

// How the outline gets from the last anchor to a point.
pub type Mode = cling | straight

data Aim { point: Point, mode: Mode }
type Event = move(Aim) | click(Aim) | close(Mode) | back_up

pub type Lasso {
  router: Router,
  auto_anchors: AutoAnchors?,
  fixed: Anchored = Anchored.new(),

  // The route from the last anchor to the pointer, as of the events that have been handled.
  live: Route = Route { points: [] },
  steadiness: Steadiness = Steadiness.new(),

  events: Deque<Event> = Deque(),

  // Where the newest event left the pointer, whether or not that has been handled.
  pointer: Aim = Aim { point: Point { x: 0, y: 0 }, mode: :cling },
}

pub fn Lasso.new(picture: Picture, options: Options = Options {}) -> Lasso {
  Lasso { router: Router.new(picture, options.margin), auto_anchors: options.auto_anchors }
}

// The pointer has moved. Here and in `click`, a point outside the picture means its nearest pixel.
pub fn Lasso.move_to(edit self, point: Point, mode: Mode = :cling) {
  @pointer = Aim { point: @bounds().nearest(point), mode }
  @events.push_back(:move(@pointer))
}

// Anchors the route to point. The first click starts the outline.
pub fn Lasso.click(edit self, point: Point, mode: Mode = :cling) {
  @pointer = Aim { point: @bounds().nearest(point), mode }
  @events.push_back(:click(@pointer))
}

// Joins the last anchor to the first. Moves and clicks then leave the outline alone, until
// `back_up` opens it again. To keep the route to the pointer, click first.
pub fn Lasso.close(edit self, mode: Mode = :cling) { @events.push_back(:close(mode)) }

// Removes the last anchor and the stretch that led to it. The route to the pointer then starts from
// the anchor before. Without its first anchor, the outline is empty again.
pub fn Lasso.back_up(edit self) {
  @events.push_back(:back_up)
  @events.push_back(:move(@pointer))
}

// Works on the waiting events for at most budget steps, and returns how many it took.
pub fn Lasso.work(edit self, budget: Steps) -> ignorable Steps {
  var left: Steps = budget
  while left > 0 and @events.first() is some(event) {
    if @handle(event, edit left) { @events.pop_front() }
  }

  budget - left
}

// Handles all the waiting events, however long that takes.
pub fn Lasso.catch_up(edit self) {
  while not @is_caught_up() { @work(Int.max_value()) }
}

// Whether every event has been handled, so that the search has finished.
pub fn Lasso.is_caught_up(self) -> Bool { @events.is_empty() }

// The whole chain of pixels from the first anchor to the pointer. Until the lasso has caught up, a
// straight line stands in for the part that it hasn't found yet.
pub fn Lasso.outline(self) -> List<Point> {
  tip = @live.points.last() else return []
  if @fixed.is_closed { return @fixed.points }
  @fixed.points + @live.points[1..] + straight_line(tip, @pointer.point)[1..]
}

// The part of the outline that's fixed, from the first anchor to the last.
pub fn Lasso.anchored(self) -> [Point] { @fixed.points }

pub fn Lasso.anchors(self) -> List<Point> { @fixed.anchors() }

// The window that the route from the last anchor was chosen in, or none if it took no search.
pub fn Lasso.window(self) -> Window? { @live.window }

// Whether the outline has been closed, and no `back_up` is waiting to open it.
pub fn Lasso.is_closed(self) -> Bool { @fixed.is_closed and not @events.has(:back_up) }

// The outline and all that it encloses, or none if it isn't closed yet.
pub fn Lasso.mask(self) -> Mask? {
  if @is_closed() { mask.fill(@bounds(), @fixed.points) } else { none }
}

fn Lasso.bounds(self) -> Window { @router.picture.bounds }

// Returns false if the event has to be handled again, as when the budget runs out.
fn Lasso.handle(edit self, event: Event, edit budget: Steps) -> Bool {
  anchor = @fixed.points.last() else {
    budget -= 1
    if event is :click(aim) { @anchor([aim.point]) }
    return true
  }

  match event {
    :back_up => {
      budget -= 1
      @fixed.remove_last()
      @restart_live()
    }
    _ if @fixed.is_closed => budget -= 1
    :move(aim) => {
      @live = @route(anchor, aim, edit budget) else return false
      if aim.mode == :straight {
        @steadiness = Steadiness.new()
      } else if @anchor_steady_stretch() {
        return false  // The new anchor has its own window, so the rest needs a new search.
      }
    }
    :click(aim) => {
      route = @route(anchor, aim, edit budget) else return false

      // A second click in the same place adds no anchor.
      if route.points.size > 1 { @anchor(route.points) } else { @restart_live() }
    }
    :close(mode) => {
      route = @route(anchor, Aim { point: @fixed.points[0], mode }, edit budget) else return false
      @fixed.close(route.points)
      @restart_live()
    }
  }

  true
}

fn Lasso.route(edit self, anchor: Point, aim: Aim, edit budget: Steps) -> Route? {
  match aim.mode {
    :cling => @router.route(anchor, aim.point, edit budget)
    :straight => {
      budget -= 1
      Route { points: straight_line(anchor, aim.point) }
    }
  }
}

// Anchors as much of the live route as has stopped changing, and returns whether there was any.
fn Lasso.anchor_steady_stretch(edit self) -> Bool {
  rule = @auto_anchors else return false
  @steadiness.observe(@live.points)
  end = @steadiness.last_steady(rule.steady_for) else return false
  if end < rule.min_stretch { return false }

  @fixed.add(@live.points[..=end])
  @live = Route { points: copy @live.points[end..] }
  @steadiness.start_at(end)
  true
}

fn Lasso.anchor(edit self, stretch: [Point]) {
  @fixed.add(stretch)
  @restart_live()
}

fn Lasso.restart_live(edit self) {
  @live = Route { points: @fixed.points.last_items(1) }
  @steadiness = Steadiness.new()
}
