# lasso
This is a Stet package for tracing an object in a photograph or a scan, like the magnetic lasso in a picture editor. You give it a grid of brightness values and the pointer's events. It makes the outline cling to the picture's edges, and gives you a mask of the selection at the end. It uses no ports, and it searches a little at a time, under a budget that you set for each frame.

An *anchor* is a pixel up to which the outline is fixed. A click lays one, and the lasso lays more by itself wherever the outline has settled. From the last anchor to the pointer runs the *live route*, which is the cheapest way there when strong edges are cheap.

## Selecting an object
In your project, run `stet add DIR local/lasso`, where DIR is this folder. Put this in src/main.stet, and run `stet run src/main.stet`.

```stet
import local/lasso { Lasso, Picture, Point }

fn main() {
  // This is a bright square on a dark ground, with one byte for each pixel, a row at a time.
  brightness = List.filled_by(40 * 40, i => {
    u8(if 10 <= i % 40 < 30 and 10 <= i / 40 < 30 { 200 } else { 30 })
  })

  var tool = Lasso.new(Picture.new(40, 40, brightness))

  // Pass on each pointer event as it comes. These calls only queue it.
  tool.click(Point { x: 20, y: 10 })
  tool.move_to(Point { x: 29, y: 24 })

  // Once a frame, do some work and draw the outline.
  tool.work(100_000)
  Console.print("{tool.outline().size} pixels to draw")

  // Finish the outline, wait for the search and take the mask.
  tool.click(Point { x: 29, y: 24 })
  tool.click(Point { x: 10, y: 24 })
  tool.close()
  tool.catch_up()
  if tool.mask() is some(mask) { Console.print("{mask.count()} pixels selected") }
}
```

It prints this:

```text
23 pixels to draw
396 pixels selected
```

Three clicks have selected the square of 20 by 20, less a pixel at each corner. To see a shaky hand trace a leaf with one click, run `stet run demo/main.stet` in this folder.

## Calls and options
| Call | What it does |
|-|-|
| `Picture.new(width, height, brightness)` | It finds the edges, or fails if the size is empty or doesn't match the values. Lassos can share a picture. |
| `Lasso.new(picture, options)` | It makes an empty lasso. You can leave the options out. |
| `move_to(point)` | It aims the live route at the pointer. A point outside the picture means its nearest pixel. |
| `click(point)` | It anchors the route to that point. The first click starts the outline. |
| `back_up()` | It removes the last anchor and the stretch that led to it, which also opens a closed outline. |
| `close()` | It joins the last anchor to the first. To keep the route to the pointer, click first. |
| `set_width(width)` | It changes the option `width`, and finds the live route again. |
| `set_picture(picture)` | It makes the live route and all later ones go by that picture. If the size differs, it fails with `DifferentSize`. |
| `work(budget)` | It takes at most that many steps on the waiting events, in order, and returns how many it took. The six calls above are all events. |
| `catch_up()`, `is_caught_up()` | These handle all the waiting events, and say whether that's done. |
| `outline()` | It returns every pixel from the first anchor to the pointer. A straight line stands in for what hasn't been found yet. |
| `anchored()`, `anchors()` | These return the fixed part of the outline, and its anchors. |
| `window()` | It returns the box that the live route was searched for in, if it was. With a width, that's the smallest box around the band. |
| `trail()` | With a width and an open outline, it returns the pixels that the pointer has passed through since about the last anchor. Otherwise it's empty. |
| `is_closed()`, `mask()` | These say whether the outline is closed, and return the selection if so. A mask has `has(point)`, `count()` and `pixels`, which are 255 or 0 and laid out like the brightness. |

For a straight segment, pass `:straight` to `move_to`, `click` or `close`, as in `tool.click(point, :straight)`.

| Option | Default | What it means, in pixels |
|-|-|-|
| `margin` | 32 | With no width, the window reaches at least this far around the last anchor and the pointer. |
| `width` | `none` | If there's one, a route that clings stays in the *band*, which is every pixel that's at most this far across and down from one of the trail's. |
| `auto_anchors` | on | With `none`, only clicks make anchors. Otherwise it's an `AutoAnchors`, which has the next three. |
| `steady_for` | 20 | A stretch is fixed once it's shown again with the pointer this much further from its end. |
| `min_stretch` | 24 | A shorter stretch isn't fixed by itself. |
| `early` | true | Each of those two counts as at most 4 + n / 6, rounded down, where n is the size of `anchored()`. This helps with small objects. |

## What's proved
These hold for every picture, any options and any events, as long as no call panics. Some arithmetic and indexes are only checked at run time, so the proofs don't rule out a panic, or running out of memory.

- **The outline is unbroken** and inside the picture, even in the middle of a search. It ends at the pointer, unless it's empty, closed or waiting to be opened again.
- **Routes are cheapest.** Once the lasso has caught up, no chain of pixels in the window is cheaper than a route that clings, whether it's live or anchored by a `click` or `close`. With a width, the route stays in the band, and is the cheapest there. The costs are those of the picture that was set last, or last before that `click` or `close`.
- **The trail is unbroken,** begins within the width of the last anchor, and ends at the pointer once the lasso has caught up.
- **A side of the picture is an edge when you point at it** with a route that clings. One that you haven't pointed at is only ever an edge while the last anchor is on it, and none is if you keep off the border.
- **What's anchored stays** until a `back_up` removes it, one anchor at a time. A change of width or picture changes neither the anchors nor the mask, and a picture that's refused changes nothing.
- **Just what's steady is anchored automatically,** by the rule under "When anchors are laid". No anchor comes back by itself while the pointer stays less than half of `steady_for` from where it backed up.
- **The budget changes only the wait.** The same events give the same outline, trail, anchors, window and mask on any budgets. `work` counts no more steps than it's given, and the lasso catches up in the end on any budget of at least 1.
- **The mask is the closed outline and what it winds around,** and nothing else. No waiting event can change it.

Each event is also proved to do just what src/rules.stet says. The claims about several calls are in proved.stet.

## What's only tested
- **That the outline follows your object** is tested on clean discs and squares from 13 to 65 pixels across, on level and upright bars from 3 to 16 pixels thick, and on objects that the border cuts off.
- **That automatic anchors keep coming** is tested with a shake of one pixel, along straight edges, pen lines up to 12 pixels thick and flat ground. So is a route's holding still when the hand wavers across a clean edge.
- **The code that the proofs take as given** works out each pixel's toll, sizes a window or a band's box, says which sides a pixel is on and how long a side stays an edge, and draws a straight line.
- **Speed** is tested on 24 megapixels. No kind of work may make a frame take more than 8 times as long as one of searching, and a lasso with a width of 10 has to keep up with a shaky hand. Smaller tests check that no search is wasted. Of the rates below, only those for reading out and drawing a route are proved.
- **The details** are tested too, such as the defaults, `anchors()`, `Mask.count()`, and the trail after a switch or while the lasso is behind.
- **That the rules are the ones a person would expect** is tested on generated sessions, against NOTES.md and a plain lasso in tests/model.tests.

## Advice and limits
### When anchors are laid
A stretch is *steady* once it's shown again, pixel for pixel, with the pointer `steady_for` further from its end than at an earlier showing. The route may have gone other ways in between. A move that clings anchors the longest steady stretch, unless that's shorter than `min_stretch` or the pointer is still at the same pixel.

- A stretch is forgotten once 64 different routes have been shown without it. A click, a `back_up` or a straight move forgets them all, but a change of width or picture doesn't.
- After a `back_up`, no move lays an anchor until there's a click, or the pointer has been at least half of `steady_for` away, across or down. `early` doesn't shorten that distance, and the moves in between are still watched.
- Where the route flips between two edges, such as the two sides of a pen line, either may be anchored.
- On flat ground, the last anchor may be 200 pixels behind on a straight course, or 100 moves if that's more. On a curve it may be 500 pixels behind with a width, and with no width there may be no anchor until the hand straightens out.

### Small and thin objects
With the defaults and a careful hand, one click is enough for a disc or a square that's 13 pixels across, or about 50 with `early` false. **A smaller object needs more clicks,** or the route flips to its near side and almost nothing is selected. A small object with a soft edge may need them too.

**On a long, thin object, click at each tip.** Otherwise the route may cut across, and lose up to about 60 pixels at each end.

Of equally cheap routes, the lasso takes the one that keeps to the strongest edge, going back from the pointer. So it usually comes back along the side that the hand follows. But the first side wins if it's really cheaper, as it may be with a stronger edge, noise, a slant or a hand inside the object. If that happens, click on the second side, or set a width that leaves the first out.

### Objects that the picture cuts off
**Point at the border, or beyond it, and that side becomes an edge.** The border is the first and last row and column, and a corner is on two sides. A move, click or close that clings and is aimed there also makes an edge of any side that the last anchor is on. A close is aimed at the first anchor.

Sides add up, and stay edges until an anchor is laid or removed, or the route is straight. A last anchor on the border doesn't count by itself, and other lassos that share the picture aren't affected.

### Choosing a width
With no width, any stronger edge in the window can take the route, wherever the hand went. Make the width a pixel more than the hand strays from the edge, and less than the gap between the hand and any stronger edge, which counts from the pixel before it. About 4 suits a careful hand among clutter, and 10 or more suits a quick one on a clean picture. The width is in the picture's pixels, so change it with the zoom. A click, a `back_up` or a straight move clears the hand's slips out of the band.

Each move that adds a pixel to the band starts the search again. Automatic anchors keep that cheap, though a width of 100 or more may fall behind anyway. **Without them, click every few hundred pixels,** since each move pays for the whole trail. With a width of 10, one more move takes about this many steps. On flat ground, it can take 80 more for each pixel of the route.

| Pixels in the trail | Level | Diagonal |
|-|-|-|
| 100 | 7,000 | 13,000 |
| 500 | 30,000 | 120,000 |
| 1,000 | 60,000 | 380,000 |
| 3,000 | 180,000 | 2,800,000 |

### Color photographs
One channel seldom shows the whole edge. An orange may only stand out from leaves in the red channel, and from a red cloth in the green. So make a `Picture` of each channel when the photograph is opened, and let the person switch between them with `set_picture`. Each takes a byte for each pixel, and a switch doesn't copy it.

**Click where the background changes, and then switch.** A switch lays no anchor, so the whole live route is found again by the new picture, which may not show that part of the edge. The options and the trail are kept. `back_up` doesn't bring the earlier picture back, so switch back too if you trace a stretch again.

## Costs
Each pixel has a *toll*, from 255 on flat ground down to 3 on the sharpest edge, by Sobel's measure. A side that's an edge has a toll of 3. A route pays the toll of each pixel that it leaves, times 5 to the side or 7 diagonally.

These figures are for 6000 by 4000 pixels and a budget of 100,000. The memory is the peak for a whole program on flat ground, with its picture.

| Job | Time | Memory |
|-|-|-|
| `Picture.new` | 40 ms | |
| A frame of ordinary tracing, with no width or one of 10 | 0.2 ms, and 4 ms at worst | |
| A frame that spends its whole budget | 3 to 15 ms | |
| The largest search, from corner to corner | 400 such frames | 300 MB |
| The largest band, from a width of 1,000,000 and the same jump | 430 such frames, or 820 if it lays an anchor and so searches twice | 390 MB, and 480 MB at the move after a click |
| `mask()` | 15 ms | |

No event that could matter is skipped, so a pointer that's flung across a large picture leaves the lasso seconds behind. Several calls of `back_up` in a row take one search, if the pointer moves less than half of `steady_for` between them, as `early` then counts it. So while the outline is short, a tremble of 2 pixels can cost a search for each press.

One step of the budget is about the work of visiting a pixel, and other work is counted like this:

| Work | Steps |
|-|-|
| Starting a search | 64, and 1 for every 8 pixels of its window, so a large `margin` makes every anchor cost more |
| Reading a route out, and watching it for steadiness | 1 for each pixel, even with nothing left to search |
| Drawing a straight segment | 1 for every 8 pixels |
| Making a band | 9 for every 8 pixels of its trail, and 5 for every 32 of its box |
| Seeing that a pixel adds nothing to the band | 1, and 1 for every 8 pixels of the row and the column that it might have added |
| Skipping a resting hand's moves before a `back_up` | 1 for every 32 moves |
| Switching pictures | 1, and 1 for every 4,096 pixels |

A frame can overrun by one short job, such as starting a search, freeing a picture, drawing a segment or copying a finished route. `outline()`, `trail()` and `mask()` aren't part of the budget. The trail keeps 16 bytes for each of its pixels, and the watch for steadiness keeps 24 for each pixel of the last 64 routes.

NOTES.md has the finer rules, such as what each event does to the trail and the window.
