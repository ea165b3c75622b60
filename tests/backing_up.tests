// Checks that an anchor that was removed stays away until the hand goes on.

import lasso { Lasso }
import ../src/helpers { at, draw }

fn along_horizon() -> Lasso {
  var tool = Lasso.new(draw(400, 100, (_, y) => if y < 50 { 160 } else { 80 }))
  tool.click(at(50, 49))
  for x in 51..=350 { tool.move_to(at(x, 49)) }
  tool.catch_up()
  tool
}

test "with a trembling hand, each back_up leaves one anchor fewer" {
  tremble_to = each(346, 341)
  var tool = along_horizon()
  expect tool.anchors().size == 19
  for left in reverse 0..19 {
    tool.back_up()
    tool.move_to(at(tremble_to, 49))
    tool.move_to(at(350, 49))
    tool.catch_up()
    expect tool.anchors().size == left
  }

  expect tool.outline().is_empty()
}

test "the move that gets half of steady_for from a back_up may lay an anchor" {
  var tool = along_horizon()
  for _ in 0..18 { tool.back_up() }
  for x in 351..=359 { tool.move_to(at(x, 49)) }
  tool.catch_up()
  expect tool.anchors().size == 1

  tool.move_to(at(360, 49))
  tool.catch_up()
  expect tool.anchors().size == 2
}
