# Notes

## Open questions
- **May the work budget change where automatic anchors land?** SPEC.md only says that it can't
  change a finished route. We take the stricter reading: events wait in a queue and none that could
  matter is skipped, so the budget changes nothing but the wait. The price is that a lasso with too
  small a budget falls behind the pointer. On 24 megapixels a fling takes up to 950 frames, and
  holding the key that backs up while the hand sweeps away took 3,400. Skipping stale moves would
  end that, but a slow machine would then lay other anchors than a fast one.
- **Should `back_up` remove the last anchor that's on show?** It waits its turn like any event, so
  if the lasso is behind, it may remove an automatic anchor that nobody has seen, and seem to do
  nothing. The alternative also makes the outline depend on the budget.
- **Should a small object get automatic anchors?** With the default options, one that's under about
  50 pixels across may get none. The route then flips to the near side when the hand is halfway
  around, and the mask is a thin line. The person has to click, or the caller has to lower
  `steady_for` and `min_stretch`. Lower defaults would leave more anchors to back up over.
- **Should the picture's border be an edge?** It isn't, so where it cuts off a small object, the
  route goes back around the object and not along the border, unless it's straight. If it were,
  routes near the border would be drawn to it.
- **What is the search window?** SPEC.md doesn't say. Here it's a box around the last anchor that
  always takes in the pointer and a margin, so no pointer is too far away. It doesn't shrink when the
  pointer comes back, so after an overshoot the route may take an edge that's further off.
- **What's inside an outline that crosses itself?** We select whatever it winds around, so going
  around twice doesn't cut a hole.

## Rules that must always hold
1. My outline never has a gap, and never leaves the picture, even while a search is under way.
2. Once the search has finished, no route inside its window is cheaper than the one that I see, or
   the one that my click or `close` anchors.
3. What I've anchored stays exactly as it is until I back up over its anchor.
4. I get the same outline on a slow machine as on a fast one: the budget only changes the wait.
5. A frame never takes more steps than I allowed, no step hides a long job, and with any budget the
   lasso catches up in the end.
6. The lasso anchors by itself what has stopped changing, and nothing else.
7. The mask is my outline and what it encloses, and nothing else.

## Other rules
- A click on the last anchor adds nothing, so a double click takes one `back_up` to undo.
- A click on the first anchor doesn't close the outline. The caller decides what's near enough, and
  calls `close`.
- `close` adds an anchor on top of the first, and does nothing if there's no first. A closed outline
  ignores moves and clicks.
- After a `back_up`, the route to the pointer is straight if the last move or click was.
- A click, a `back_up` or a straight move starts the watch for steadiness again. So an automatic
  anchor that was removed only comes back if the pointer goes on away from it.
- A window extends twice the margin to each side of the anchor, and doubles on a side until the
  pointer has its margin. It then only grows, until an anchor is laid or removed or the route is
  straight.
- Of equally cheap routes across flat ground, the lasso prefers steps near the straight line to the
  pointer. On an edge its choice doesn't depend on the pointer, so a shaky hand doesn't shake the
  route.
- Where an edge is blurred over 8 pixels or more, or offers two routes that cost nearly the same, the
  route can still waver with the hand. The last anchor may then be some hundreds of pixels behind.
- The mask has no soft edge, and includes the outline's own pixels. The outline may run on either
  side of a sharp edge, and cuts one pixel off a sharp corner.
