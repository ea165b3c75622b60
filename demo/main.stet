// A program that uses the package. A shaky hand goes once around a leaf in a grainy picture, and
// the outline is printed halfway and at the end.

import lasso { AutoAnchors, Lasso, Mask, Options, Picture, Point }
import math { tau }
import random

const size = 44
const center = 22.0
const frames = 90
const steps_per_frame = 20_000

fn leaf_radius(angle: F64) -> F64 { 14.5 + 3.5 * (3.0 * angle).sin() }

fn is_leaf(x: Int, y: Int) -> Bool {
  (across, down) = (F64(x) - center, F64(y) - center)
  (across * across + down * down).sqrt() < leaf_radius(down.atan2(across))
}

// Where the hand is in a frame. It's off the leaf's edge by error pixels.
fn hand(frame: Int, error: F64) -> Point {
  angle = tau * F64(frame) / F64(frames)
  radius = leaf_radius(angle) + error
  Point {
    x: (center + radius * angle.cos()).round().to_int_clamped(0, size - 1),
    y: (center + radius * angle.sin()).round().to_int_clamped(0, size - 1),
  }
}

fn print_outline(title: Str, tool: Lasso, mask: Mask?) {
  (anchors, anchored, outline) = (tool.anchors(), tool.anchored(), tool.outline())
  Console.print(title)
  for y in 0..size {
    var row = ""
    for x in 0..size {
      point = Point { x, y }
      row.add(
        if anchors.has(point) {
          "()"
        } else if anchored.has(point) {
          "##"
        } else if outline.has(point) {
          "++"
        } else if mask?.has(point) == true {
          "::"
        } else if is_leaf(x, y) {
          " ."
        } else {
          "  "
        }
      )
    }

    Console.print(row.trim_end())
  }
}

fn main() {
  var rng = random.new(1)
  brightness = List.filled_by(size * size, i => {
    u8(rng.below(30) + if is_leaf(i % size, i / size) { 150 } else { 60 })
  })

  // The defaults suit a photograph, so this tiny picture asks for its anchors sooner.
  options = Options { auto_anchors: AutoAnchors { steady_for: 6, min_stretch: 10 } }
  var tool = Lasso.new(Picture.new(size, size, brightness), options)

  tool.click(hand(0, 0.0))
  for frame in 1..frames {
    tool.move_to(hand(frame, 6.0 * rng.float() - 3.0))
    tool.work(steps_per_frame)
    if frame == frames / 2 {
      print_outline("Halfway: () anchor, ## fixed, ++ live, . leaf", tool, none)
    }
  }

  tool.close()
  tool.catch_up()
  mask = tool.mask() else panic("the outline has been closed")
  print_outline("Closed: :: inside", tool, mask)
  Console.print("One click selected {mask.count()} pixels.")
}
