// Checks that an anchor that was removed stays away until the hand goes on.

import lasso { AutoAnchors, Lasso, Options }
import ../src/helpers { at, draw }
import ./hand { Session, distance, send, small_widths, with_pictures, with_widths }

fn along_horizon() -> Lasso {
  var tool = Lasso.new(draw(400, 100, (_, y) => if y < 50 { 160 } else { 80 }))
  tool.click(at(50, 49))
  for x in 51..=350 { tool.move_to(at(x, 49)) }
  tool.catch_up()
  tool
}

test "with a trembling hand, each back_up leaves one anchor fewer" {
  tremble_to = each(346, 341)
  var tool = along_horizon()
  expect tool.anchors().size == 19
  for left in reverse 0..19 {
    tool.back_up()
    tool.move_to(at(tremble_to, 49))
    tool.move_to(at(350, 49))
    tool.catch_up()
    expect tool.anchors().size == left
  }

  expect tool.outline().is_empty()
}

test "the move that gets half of steady_for from a back_up may lay an anchor" {
  var tool = along_horizon()
  for _ in 0..18 { tool.back_up() }
  for x in 351..=359 { tool.move_to(at(x, 49)) }
  tool.catch_up()
  expect tool.anchors().size == 1

  tool.move_to(at(360, 49))
  tool.catch_up()
  expect tool.anchors().size == 2
}

type SteadyFor = Int where 1 <= it <= 24

test "no anchor comes back while the hand stays near where it backed up" (
  session: Session,
  steady_for: SteadyFor,
) {
  roomy = session.roomy(height: 12)
  picture = roomy.sample.picture()
  actions = with_widths(roomy.actions(), small_widths, session.seed)
  auto_anchors = AutoAnchors { steady_for, min_stretch: session.min_stretch }
  var tool = Lasso.new(picture, Options { auto_anchors })
  var pointer = at(0, 0), center = pointer, is_near = false
  for action in with_pictures(actions, picture.bounds, session.seed) {
    anchors = tool.anchors()
    send(edit tool, action)
    tool.catch_up()
    if action is :move(point, _) | :click(point, _) { pointer = picture.bounds.nearest(point) }
    if action is :click(_, _) | :close(_) or 2 * distance(pointer, center) >= steady_for {
      is_near = false
    }

    if is_near { expect tool.anchors().size <= anchors.size }
    if action == :back_up {
      center = pointer
      is_near = true
    }
  }
}
