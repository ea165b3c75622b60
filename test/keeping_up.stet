// Checks that a lasso with a width keeps up with a shaky hand, across a 24-megapixel picture.

import error
import lasso { Lasso, Options, Picture, Point }
import math { tau }
import random

const steps_per_frame = 100_000

fn lasso_on(level: fn(Int) -> u8) -> Lasso {
  picture = Picture.new(6000, 4000, List.filled_by(6000 * 4000, i => level(i / 6000)))
  Lasso.new(picture, Options { width: 10 })
}

// Makes each move, with a frame after it.
fn follow(take tool: Lasso, job: LogLine, moves: [Point]) {
  var steps = 0
  for point in moves {
    tool.move_to(point)
    steps += tool.work(steps_per_frame)
  }

  for _ in 0..10 { steps += tool.work(steps_per_frame) }
  if not tool.is_caught_up() {
    fail error.other("{job}: the lasso is over 10 frames behind")
  }

  (anchor, pointer) = (tool.anchored()[tool.anchored().size - 1], moves[moves.size - 1])
  lag = max((anchor.x - pointer.x).abs(), (anchor.y - pointer.y).abs())
  Console.print("{job}: {steps} steps, and the last anchor is {lag} pixels behind")
  if lag > 200 { fail error.other("{job}: anchors have stopped coming") }
}

fn follow_horizon() {
  var tool = lasso_on(y => if y < 1000 { 160 } else { 80 })
  tool.click(Point { x: 5999, y: 999 })
  for y in reverse 0..999 { tool.move_to(Point { x: 5999, y }) }
  for x in reverse 0..5999 { tool.move_to(Point { x, y: 0 }) }
  for y in 1..=999 { tool.move_to(Point { x: 0, y }) }
  tool.click(Point { x: 0, y: 999 })
  tool.catch_up()
  follow(tool, "swaying along a horizon", List.filled_by(6000, i => {
    Point { x: i, y: 999 + (tau * F64(i) / 20.0).sin().round().to_int_clamped(-1, 1) }
  }))
}

// The moves of a hand that goes 2 pixels across for each one down. off says how far it strays.
fn slanting(off: fn(Int) -> Int) -> List<Point> {
  List.filled_by(1501, i => Point { x: 500 + 2 * i, y: 500 + i + off(i) })[1..]
}

fn cross_paper() {
  var tool = lasso_on(_ => 255), rng = random.new(1)
  tool.click(Point { x: 500, y: 500 })
  follow(tool, "zigzagging on paper", slanting(i => if i % 2 == 1 { 1 } else { -1 }))
  for _ in 0..5 {
    follow(copy tool, "shaking on paper", slanting(_ => rng.below(3) - 1))
  }
}

fn main() {
  follow_horizon()
  cross_paper()
}
