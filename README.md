# lasso
A Stet package for tracing an object in a photograph or a scan. You give it a grid of brightness values and the pointer's events. It makes the outline cling to the picture's edges, lays anchors by itself wherever the route has stopped changing, and gives you a mask at the end. It uses no ports, and does its searching a little at a time, under a budget that you set for each frame.

Add it with `stet add DIR local/lasso`, where DIR is this folder.

```stet
import local/lasso { Lasso, Picture, Point }

fn main() {
  // A bright square on a dark ground, with one byte for each pixel, a row at a time.
  brightness = List.filled_by(40 * 40, i => {
    u8(if 10 <= i % 40 < 30 and 10 <= i / 40 < 30 { 200 } else { 30 })
  })

  var tool = Lasso.new(Picture.new(40, 40, brightness))

  // Pass on each pointer event as it comes. These calls only queue it.
  tool.click(Point { x: 20, y: 10 })
  tool.move_to(Point { x: 29, y: 24 })

  // Once a frame, do some work and draw the outline.
  tool.work(100_000)
  Console.print("{tool.outline().size} pixels to draw")

  tool.click(Point { x: 29, y: 24 })
  tool.click(Point { x: 10, y: 24 })
  tool.close()
  tool.catch_up()
  if tool.mask() is some(mask) { Console.print("{mask.count()} pixels selected") }
}
```

demo/main.stet traces a leaf with a shaky hand and prints the result. Build it with `stet build demo/main.stet -o tmp/demo`, and run `tmp/demo`.

## Calls
| Call | What it does |
|-|-|
| `Picture.new(width, height, brightness)` | Finds the edges. It fails if the size is empty or doesn't match the values. Lassos can share one picture. |
| `Lasso.new(picture, options)` | Makes an empty lasso. The options may be left out. |
| `move_to(point)` | Aims the live route at the pointer. A point outside the picture means its nearest pixel. |
| `click(point)` | Anchors the route to that point. The first click starts the outline. |
| `back_up()` | Removes the last anchor and its stretch, or opens a closed outline. |
| `close()` | Joins the last anchor to the first. To keep the route to the pointer, click first. |
| `work(budget)` | Takes at most that many steps on the waiting events, and returns how many it took. |
| `catch_up()`, `is_caught_up()` | Handles all the waiting events, or says whether that's done. |
| `outline()` | Every pixel from the first anchor to the pointer. A straight line stands in for what hasn't been found yet. |
| `anchored()`, `anchors()` | The fixed part of the outline, and its anchors. |
| `window()` | The box that the live route was searched for in, if it was. |
| `is_closed()`, `mask()` | Whether it's closed, and if so the selection. A mask has `pixels` (255 or 0, laid out like the brightness), `has(point)` and `count()`. |

For a straight segment, pass `:straight` to `move_to`, `click` or `close`, as in `tool.click(point, :straight)`.

| Option | Default | Meaning, in pixels |
|-|-|-|
| `margin` | 32 | The search window reaches at least this far around the last anchor and the pointer. |
| `auto_anchors` | on | With `none`, only clicks make anchors. Otherwise it's an `AutoAnchors`, which has the next two. |
| `steady_for` | 20 | A stretch is fixed once it has stayed the same while the pointer drew this much further away. |
| `min_stretch` | 24 | A shorter stretch isn't fixed by itself. |

## Costs
Each pixel has a toll, from 255 on flat ground down to 3 on the sharpest edge (by Sobel's measure). A step costs the toll of the pixel that it leaves, times 5 to the side or 7 diagonally.

One step of the budget is about the work of visiting a pixel. The step that ends a search also reads out its route, and `outline()` and `mask()` aren't part of the budget. These times are for 6000 by 4000 pixels and a budget of 100,000 (test/photograph.stet):

| Job | Time |
|-|-|
| `Picture.new` | 40 ms |
| A frame of ordinary tracing | 0.2 ms, and 2 ms at worst |
| A frame that spends its whole budget | 5 to 10 ms |
| A jump from corner to corner, which is the largest search | 400 such frames, and about 200 MB |
| `mask()` | 7 ms |

No event is skipped, so a pointer that's flung across a large picture leaves the lasso a second or more behind.

## What's proved
These hold for every picture and any events, of each call that returns.
- The outline is an unbroken chain of neighboring pixels inside the picture, even in the middle of a search.
- Once the lasso has caught up, a live route that clings ends at the pointer, and no chain inside its window is cheaper. That window has the full margin, as far as the picture goes.
- Each `back_up` can remove only the last anchor and its stretch. Nothing else changes what's anchored.
- Two finished searches from the same pixel, in the same window of a picture, give the same route to a goal, however their work was divided up.
- `work` counts no more steps than its budget, and stops short only if it has caught up.

## What's only tested
- The tolls, and that cheap routes follow real edges.
- That the budget changes nothing in a whole session, including the automatic anchors, and that the lasso catches up even on a budget of 1.
- That a click anchors the route that was on show, and that `back_up` does remove an anchor.
- That only steady stretches are anchored automatically.
- That straight segments are straight.
- The mask, which is compared with a count of the outline's turns around each pixel.

Arithmetic and indexes that the compiler doesn't prove safe are checked at run time.
