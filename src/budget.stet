// The unit of work, and what each job counts for. These rates make every kind of step take about as
// long as visiting a pixel does, and test/frame_times.stet checks that they still do.

import ./geometry { Point, straight_line }

pub type Steps = Int where it >= 0

pub const steps_to_start_search = 64
pub const cells_prepared_per_step = 8
pub const levels_tried_per_step = 16
pub const moves_skipped_per_step = 32
const straight_pixels_per_step = 8
pub const pixels_freed_per_step = 4096

// These are for the band around a trail.
pub const cells_cleared_per_step = 32
pub const cells_read_per_step = 8
pub const trail_pixels_read_per_step = 8

// Pays for a short job that's done in one piece. If there isn't enough, it takes all that's left,
// so that any budget makes progress and a frame overruns by no more than that one job.
pub fn spend(edit budget: Steps, price: Steps) {
  claim budget == max(old budget - price, 0)

  budget -= min(price, budget)
}

// Draws a straight segment in one piece, and pays for it by its length.
pub fn draw_line(from: Point, to: Point, edit budget: Steps) -> List<Point> {
  claim result == straight_line(from, to) and (budget < old budget or budget == 0)

  line = straight_line(from, to)
  spend(edit budget, line.size.ceil_div(straight_pixels_per_step))
  line
}
