# lasso
A Stet package for tracing an object in a photograph or a scan. You give it a grid of brightness values and the pointer's events. It makes the outline cling to the picture's edges, lays anchors by itself wherever the route has settled, and gives you a mask at the end. It uses no ports, and does its searching a little at a time, under a budget that you set for each frame.

Add it with `stet add DIR local/lasso`, where DIR is this folder.

```stet
import local/lasso { Lasso, Picture, Point }

fn main() {
  // A bright square on a dark ground, with one byte for each pixel, a row at a time.
  brightness = List.filled_by(40 * 40, i => {
    u8(if 10 <= i % 40 < 30 and 10 <= i / 40 < 30 { 200 } else { 30 })
  })

  var tool = Lasso.new(Picture.new(40, 40, brightness))

  // Pass on each pointer event as it comes. These calls only queue it.
  tool.click(Point { x: 20, y: 10 })
  tool.move_to(Point { x: 29, y: 24 })

  // Once a frame, do some work and draw the outline.
  tool.work(100_000)
  Console.print("{tool.outline().size} pixels to draw")

  tool.click(Point { x: 29, y: 24 })
  tool.click(Point { x: 10, y: 24 })
  tool.close()
  tool.catch_up()
  if tool.mask() is some(mask) { Console.print("{mask.count()} pixels selected") }
}
```

demo/main.stet traces a leaf with a shaky hand and prints the result. Build it with `stet build demo/main.stet -o tmp/demo`, and run `tmp/demo`.

## Calls
| Call | What it does |
|-|-|
| `Picture.new(width, height, brightness)` | Finds the edges. It fails if the size is empty or doesn't match the values. Lassos can share one picture. |
| `Lasso.new(picture, options)` | Makes an empty lasso. The options may be left out. |
| `move_to(point)` | Aims the live route at the pointer. A point outside the picture means its nearest pixel. |
| `click(point)` | Anchors the route to that point. The first click starts the outline. |
| `back_up()` | Removes the last anchor and its stretch, or opens a closed outline. No move then lays an anchor until there's a click, or the pointer has been at least half of `steady_for`, across or down, from where it was. That's `steady_for` as you set it, whatever `early` says. The moves in between are still watched. |
| `close()` | Joins the last anchor to the first. To keep the route to the pointer, click first. |
| `set_width(width)` | Changes the option `width`, to a number or `none`, and finds the route to the pointer again. It waits its turn, like any event. |
| `set_picture(picture)` | Makes every later route go by that picture, and finds the route to the pointer again. It waits its turn too. It fails with `DifferentSize`, and changes nothing, if the picture isn't the size of the lasso's. |
| `work(budget)` | Takes at most that many steps on the waiting events, and returns how many it took. |
| `catch_up()`, `is_caught_up()` | Handles all the waiting events, or says whether that's done. |
| `outline()` | Every pixel from the first anchor to the pointer. A straight line stands in for what hasn't been found yet. |
| `anchored()`, `anchors()` | The fixed part of the outline, and its anchors. |
| `window()` | The box that the live route was searched for in, if it was. With a width, it's the smallest box around the band. |
| `trail()` | With a width and an open outline, the pixels that the band is around, as of the events that have been handled. Otherwise it's empty. |
| `is_closed()`, `mask()` | Whether it's closed, and if so the selection. A mask has `pixels` (255 or 0, laid out like the brightness), `has(point)` and `count()`. |

For a straight segment, pass `:straight` to `move_to`, `click` or `close`, as in `tool.click(point, :straight)`.

| Option | Default | Meaning, in pixels |
|-|-|-|
| `margin` | 32 | The search window reaches at least this far around the last anchor and the pointer. |
| `width` | `none` | If there's one, it's at least 1, and a route that clings stays this near to where the pointer went. `margin` then has no part. |
| `auto_anchors` | on | With `none`, only clicks make anchors. Otherwise it's an `AutoAnchors`, which has the next three. |
| `steady_for` | 20 | A stretch is fixed once it's shown again with the pointer this much further from its end. |
| `min_stretch` | 24 | A shorter stretch isn't fixed by itself. |
| `early` | true | Each of those two counts as at most 4 + n / 6, rounded down, where n is the size of `anchored()` when the move is handled. With the defaults, that makes no difference once n is 120. |

## When anchors are laid
**A stretch is *steady* once it's shown again, pixel for pixel, with the pointer `steady_for` further from its end than at an earlier showing.** The route may have gone other ways in between, as it does when a shaky hand flips it between the two sides of a pen line. A move that clings anchors the longest steady stretch, unless that's shorter than `min_stretch`, or the pointer is still at the same pixel. The rule has these limits:

- Where the route flips between two edges, either may be the one that's anchored. Along a pen line, the outline may run on either side of the ink.
- A stretch is forgotten once 64 different routes have been shown without it. A click, a `back_up` or a straight move forgets them all.
- On flat ground the whole route swings with the pointer, so a stretch takes longer to come back. Along a straight course, the last anchor may be 200 pixels behind, or 100 moves if that's more. On a curve it may be 500 pixels behind with a width, and with no width there may be no anchor until the hand straightens out. That goes for a steady hand too.

With the defaults and a careful hand, one click is enough for a disc or a square that's 13 pixels across. **A smaller object still needs clicks,** or the route flips to its near side and almost nothing is selected. With `early` false, that limit is about 50 pixels. A small object with a soft edge may need clicks too.

## Tracing a long, thin object
**Of equally cheap routes, the lasso takes the one that keeps to the strongest edge, going back a step at a time from the pointer.** So a route that has to cross an object does so early, and comes along the side that the hand is following. That has two limits:

- The cheapest route may cut across near a tip, from the last anchor before it. With the defaults, that loses up to about 60 pixels of the length at each end. **Click at each tip** to keep them.
- It only settles ties. If the first side is really cheaper, the route still goes back along that, and may be anchored there. That can happen if it's the stronger edge, if the picture is noisy or the object slants, or while the hand is inside the object. So keep on the edge or just outside it, and if the route stays on the first side, click on the second or set a width that leaves the first out.

## Choosing a width
With no width, the route ignores where the hand went, so any stronger edge in the window can take it. With one, the lasso keeps the pointer's *trail* since about the last anchor. The *band* is every pixel that's at most the width across and at most the width down from a pixel of the trail, and a route that clings is the cheapest that stays in it. NOTES.md says what each event does to the trail.

- **Make it at least as large as the hand strays from the edge,** and a pixel more to be safe. Where the edge is outside the band, the route has to leave it.
- **Make it smaller than the gap between the hand and any stronger edge.** A rival that's inside the band still wins, and an edge counts from the pixel before it.
- So about 4 suits a careful hand among clutter, and 10 or more a quick one on a clean picture. The width is in the picture's pixels, so change it with the zoom. `set_width` can be called at any time, and never changes what's anchored.
- The band includes every slip of the hand. A click, a `back_up` or a straight move clears those away.

A move that adds a pixel to the band starts the search again. Automatic anchors keep the trail short, so that's cheap. **Without them, the trail grows until the next click, and each such move pays for all of it:** about a step for each pixel of the trail, one or two for each pixel of the band, and 9 for every 32 pixels of the box around the band. Where there's no edge, the search can take 80 more for each pixel of the route. With a width of 10, one more move takes about this many steps:

| The trail so far | Level | Diagonal |
|-|-|-|
| 100 pixels | 7,000 | 13,000 |
| 500 | 30,000 | 120,000 |
| 1,000 | 60,000 | 380,000 |
| 3,000 | 180,000 | 2,800,000 |

So on a budget of 100,000 and with no automatic anchors, click every few hundred pixels, or the lasso falls behind. Going back over ground that's already in the band takes no searching, though it does lengthen the trail, which takes 16 bytes for each pixel. A width of 100 or more may fall behind even with automatic anchors. A huge width makes the band the whole picture, and then every anchor costs as much as it would with a huge `margin`, and more.

## Tracing a color photograph
One channel seldom shows the whole edge. An orange may only stand out from leaves in the red channel, and from a red cloth in the green. So make a picture of each channel when the photograph is opened, and let the person switch between them, say with a key.

```stet
// rgb has three bytes for each pixel. 0 is red, 1 is green and 2 is blue.
fn channel(width: Int, height: Int, rgb: [u8], which: Int) -> Picture {
  Picture.new(width, height, List.filled_by(width * height, i => rgb[3 * i + which]))
}

// The orange is 200 pixels across, with leaves below its middle and the cloth above.
fn trace_orange(rgb: [u8]) -> Lasso {
  (red, green) = (channel(300, 300, rgb, 0), channel(300, 300, rgb, 1))
  var tool = Lasso.new(red)
  tool.click(Point { x: 250, y: 150 })
  tool.move_to(Point { x: 150, y: 253 })
  tool.click(Point { x: 50, y: 150 })  // This fixes what red has found.

  tool.set_picture(green)
  tool.move_to(Point { x: 150, y: 47 })
  tool.close()
  tool.catch_up()
  tool
}
```

- **Click where the background changes, and then switch.** A switch lays no anchor, so all of the route since the last anchor is found again by the new picture, which may not show that part of the edge.
- To see which channel clings best, switch without a click. What's anchored never changes, and the options, the width and the trail are kept.
- `back_up` doesn't bring the earlier picture back. To trace a stretch again by its own channel, switch back as well.
- Keep the pictures and use them again. Each takes a byte for each pixel, and a switch doesn't copy it. On an open outline, every switch starts the search again.

## Costs
Each pixel has a toll, from 255 on flat ground down to 3 on the sharpest edge (by Sobel's measure). A step costs the toll of the pixel that it leaves, times 5 to the side or 7 diagonally.

To trace an object that the picture cuts off, point at the border, which is the first and last row and column, or beyond it. A move, click or close that clings and is aimed there makes an edge of that side, and of any side that the last anchor is on. A corner is on two sides. Every pixel of those sides then has a toll of 3. Sides add up, and stay edges for as long as the window lasts: until an anchor is laid or removed, or the route is straight. A close is aimed at the first anchor. A last anchor on the border doesn't count by itself, and other lassos that share the picture aren't affected.

One step of the budget is about the work of visiting a pixel. Reading a route out takes a step for each of its pixels, even if there was nothing left to search, and a straight segment takes one for every 8. Skipping the moves of a resting hand takes one for every 32. Starting a search takes 64. A switch of pictures takes one, and another for every 4,096 pixels, since the earlier picture may have to be freed. Preparing its window takes one for every 8 pixels, so a large `margin` makes every anchor cost more. Making a band takes 9 steps for every 8 pixels of its trail and 5 for every 32 of its box, whatever the width. Seeing that a new pixel of the trail adds nothing to the band takes a step, and one for every 8 pixels of the row and the column that it might have added. A frame can overrun by starting one search, freeing one picture, drawing one straight segment or checking one such pixel, and by copying a route whose pixels earlier frames paid for. Watching a route for steadiness is paid for by reading it out, and keeps 24 bytes for each pixel of the last 64 routes. Only `work` has a budget, so `outline()`, `trail()` and `mask()` aren't part of it.

These times are for 6000 by 4000 pixels and a budget of 100,000 (test/photograph.stet and test/frame_times.stet):

| Job | Time |
|-|-|
| `Picture.new` | 40 ms |
| A frame of ordinary tracing, with no width or one of 10 | 0.2 ms, and 4 ms at worst |
| A frame that spends its whole budget, on any kind of work | 3 to 15 ms |
| A jump from corner to corner, which is the largest search | 400 such frames, and about 250 MB |
| Setting a width of 1,000,000 and jumping as far, which is the largest band | 500 such frames, or 820 if it lays an anchor, and about 350 MB |
| `mask()` | 15 ms |

No event that could matter is skipped, so a pointer that's flung across a large picture leaves the lasso seconds behind. Several calls of `back_up` in a row take just one search, as long as the pointer moves less than half of `steady_for`, as it then counts, between them.

## What's proved
These hold for every picture, any options and any events, as long as no call panics. The claims about several calls are in proved.stet.
- **The outline** is an unbroken chain of neighboring pixels inside the picture, even in the middle of a search. It ends at the pointer, unless it's empty, closed or still waiting to be opened again.
- **Routes are cheapest.** With no width, once the lasso has caught up, no chain inside the window is cheaper than a live route that clings. The same goes for the stretch that a `click` or `close` anchors, if it clings. The window reaches at least `margin` around both ends, as far as the picture goes.
- **With a width, the band takes the window's place.** Those routes have no pixel outside the band around `trail()`, and no chain inside it is cheaper. For a `click` or `close`, the trail is first extended to where that's aimed.
- **The picture that was set last counts.** Cheapest means by that picture's tolls, even after a `back_up`. For a `click` or `close`, it's the last one set before it. `set_picture` fails just when the size is different, and then changes nothing.
- **The trail** is an unbroken chain inside the picture, and begins within the width of the last anchor. Once the lasso has caught up, it ends at the pointer, and is empty just when there's no width or no anchor, or the outline is closed.
- **The border.** For a route that clings and is aimed at the border, each side that either of its ends is on is an edge, with a toll of 3. A side that no move or click has been aimed at is only ever an edge while the last anchor is on it. If none has been aimed at the border, no side is.
- **What's anchored stays.** Each `back_up` removes the last anchor and its stretch, if there is one, and leaves the pointer and its mode alone. Other events can only add to what's anchored. `set_width` and `set_picture` add nothing, and a switch doesn't change the mask either.
- **The budget changes only the wait.** Two lassos with the same picture, options and events have the same outline, trail, anchors, window and mask once both have caught up, whatever their budgets were and whenever they worked. That includes changes of width and switches of picture.
- **Just what's steady is anchored automatically.** That's by the rule under "When anchors are laid", with both options as `early` says, and not while a `back_up` holds anchors off. A steady stretch is always one that was shown before, with the pointer that much nearer.
- **A removed anchor stays away.** After a `back_up`, no move, change of width or switch anchors anything while the pointer stays less than half of `steady_for` from where it was.
- **Each event does just what src/rules.stet says.** That file gives the rules with no queue, search or budget.
- **A frame keeps to its budget.** `work` counts no more steps than it's given, and stops short only if the lasso has caught up. Reading a route out is charged by its length, and so is drawing a straight one, as far as the frame's budget goes.
- **The lasso catches up** in the end once the events stop, on any budget of at least 1.
- **The mask** has the closed `outline()`'s own pixels and those that it winds around, and no others. There's a mask just when `is_closed()`, and no event that's still waiting can change it.

The proofs stop short in three ways:
- **They don't say that the outline follows your object,** or that any stretch ever becomes steady. If none does, no anchor is laid, and closing may select almost nothing.
- **They don't say how long anything takes,** whether that's one frame or catching up. The other rates under Costs aren't proved, and nor is it proved that the steps count all of the work.
- **They rely on some code that's only tested.** It works out a picture's tolls, sizes a window or a band's box, says which sides a pixel is on and how long a side stays an edge, and draws a straight line.

## What's only tested
- The tolls, which are compared with a plain version of Sobel's measure with any of the sides as edges, and that cheap routes follow real edges.
- That when the hand wavers across a clean edge, the route behind it only changes to get cheaper, which helps it to get anchored. That's tested on single straight edges that are blurred over up to 4 pixels, and not on a drawn line, which has two edges.
- That anchors keep coming with a shake of one pixel, along straight edges, pen lines up to 12 pixels thick and flat ground, at any angle. That a lasso with a width of 10 then keeps up is tested along one horizon and one slant on blank paper.
- That a clean bar, level or upright and from 3 to 16 pixels thick, is selected from side to side except near its tips.
- That one click is enough for clean discs and squares from 13 to 65 pixels across.
- That a side stays an edge for just as long as the window lasts, through changes of width and switches of picture too, and that an object which it cuts off is selected.
- That no search is wasted when the hand goes back over the same ground, trembles on and off the border, or rests while it backs up.
- That the search is kept for as long as the band has the same pixels, and that `window()` is the smallest box around the band.
- That a switch leaves the trail as it was. It's only proved that it does what a move to the pointer would do on the new picture.
- That a lasso which is behind shows the trail as it was after some event.
- How long a frame takes, and what starting a search or making a band costs. On 24 megapixels, no kind of work may take more than 8 times as long as a usual frame of searching.
- The options' defaults, and how far a window goes beyond its margin.
- That straight segments are straight. It's only proved that they join their ends without a gap.
- That `anchors()` lists the right pixels, and the number that `Mask.count()` gives.
- That the rules in src/rules.stet are the ones that a person would expect. Generated sessions are checked against NOTES.md, and against a plain lasso in tests/model.tests.

## What's checked at run time
Arithmetic and indexes that the compiler doesn't prove safe are checked at run time, and would panic. The proofs don't rule that out, or running out of memory.
