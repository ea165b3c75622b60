# Notes

## Open questions
None.

## Rules that must always hold
1. My outline never has a gap, and never leaves the picture, even while a search is under way.
2. Once the search has finished, no route inside its window is cheaper than the one that I see, or
   the one that my click or `close` anchors, by the tolls that apply to it. With a width, the band
   takes the window's place, and no pixel of that route is outside it. The tolls are those of the
   picture that I set last, or for a click or `close`, last before it.
3. What I've anchored stays exactly as it is until I back up over its anchor. Changing the width or
   switching pictures never changes it.
4. I get the same outline and trail on a slow machine as on a fast one, however I change the width
   or the picture: the budget only changes the wait. It never changes where an anchor lands, so no
   move that could matter is skipped.
5. A frame never takes more steps than I allowed, no step hides a long job, and with any budget the
   lasso catches up in the end. That includes work on the band, however large the width or long the
   trail.
6. The lasso anchors by itself what's steady, and nothing else. A stretch that has been shown only
   once never is.
7. The mask is my outline and what it encloses, and nothing else.
8. A side of the picture is an edge when I point at it, and never pulls unless I've pointed at it or
   my last anchor is on it. No side pulls on a hand that keeps off the border.
9. While I stay less than half of `steady_for` from where I backed up, no anchor comes back by
   itself.
10. A shake of one pixel doesn't stop anchors from being laid as I go along a clean edge, a pen line
    or flat ground.

## Other rules
### Clicks and backing up
- A click on the last anchor adds no anchor, so a double click takes one `back_up` to undo. It keeps
  the window, or with a width the box around the band that it searched. So if that anchor is on the
  border, a double click makes its side an edge for the next stretch, where a single click doesn't.
- A click on the first anchor doesn't close the outline. The caller decides what's near enough, and
  calls `close`. That adds an anchor on top of the first, or does nothing if there's no first. A
  closed outline ignores moves and clicks.
- `back_up` waits its turn, even if the anchor that it removes hasn't been shown yet. It undoes no
  change of width.
- Any click ends the hold that a `back_up` puts on automatic anchors, even one that adds no anchor.
  So does any move that gets far enough, even a straight one.

### Aiming again
- After a `back_up`, a change of width or a switch of pictures, the route is aimed at the pointer
  again, as by a move in the pointer's last mode. If that clings and the pointer is on the border,
  as after a click there, it counts as pointing at that side.
- Setting the width that will be in force by its turn does nothing, and leaves nothing to wait for.
- The search only starts again if the window, the band, the last anchor or the tolls have changed,
  or a picture has been set, even the one in use. So switches in a row each finish their own search.
  A different trail or width that gives the same pixels is the same band.

### The window and the route
- With no width, the window is a box that extends twice the margin to each side of the last anchor,
  and doubles on a side until the pointer has its margin. It then only grows, until an anchor is laid
  or removed, the route is straight or a width is set. So after an overshoot the route may take an
  edge that's further off.
- Where equally cheap routes have equally strong edges too, the lasso prefers steps near the
  straight line to the pointer on flat ground. On an edge its choice doesn't depend on the pointer.

### The trail
- With a width, a move, click or close that clings first extends the trail to where it's aimed, by
  the pixels of a straight segment, even over ground that it has covered. `trail()` shows that once
  the route has been found.
- After a straight move or a `back_up`, or when there was no width before, the trail is the straight
  segment from the last anchor to the pointer. After any click, it's just that pixel.
- An automatic anchor drops the part of the trail before its first pixel that's within the width of
  that anchor.
- From one width to another, the straight segment from the last anchor to the trail's first pixel is
  put in front of it.

### The mask
- An outline that crosses itself selects all that it winds around, so going around twice doesn't cut
  a hole.
- The outline may run on either side of a sharp edge, and cuts one pixel off a sharp corner.
