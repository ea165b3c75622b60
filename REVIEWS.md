# Reviews
These describe the code as it was. Bugs 1, 2, 4, 5 and 6 have since been fixed, README.md now gives the cost in bug 3, and the owner has settled each question.

## 2027-01-09, after `set_picture` (a2e4a9b)
Everything was run through a separate program that imports the package. Points are (x, y), options are the defaults and events cling, unless it says otherwise.

### Bugs, worst first
**1. Tracing a shape that's drawn with a pen can select almost nothing, though the pointer never leaves the ink.**
- Input: a picture of 260 by 260 has brightness 255, with a square frame of 0 that's 3 pixels thick (x and y from 30 to 230, less x and y from 33 to 227). Click (130, 31). Go along the middle of the ink a pixel at a time, by (229, 31), (229, 229), (31, 229) and (31, 31) to (129, 31), and close. Move number i, from 1, is off the middle by d, which is added to y on the top and bottom and to x on the sides.
- Right answer: about 40,400 pixels. README.md says that one click and a careful hand are enough for a square, and SPEC.md is about shaky hands on scans. It gives 40,397 with d = 0, and on a filled square with either hand below.
- With d = round(sin(2πi / 20)), **the mask has 100 pixels**, and no anchor is laid after (213, 30). A period of 8, 12, 16, 24 or 28 does the same. A width of 4 saves this case.
- With d = 1 for even i and -1 for odd i, **the mask has 1 pixel**, with no width or a width of 4 or 10. So it has for frames from 41 to 1,001 pixels across, and with a pen of 5.
- With a move every 3 pixels and a random d, under 2,000 pixels were selected in 10 of 50 runs for d up to 1, and 25 of 50 for d up to 2. With noise of 8 levels, it was 7 and 16. Rings drawn with a pen of 5 and some rectangles drawn with a pen of 1 failed too.
- NOTES.md allows that the last anchor may be "some hundreds of pixels behind" where two routes cost nearly the same. It doesn't allow for losing the selection.

**2. With a width, a hand that shakes by a pixel on flat ground leaves the lasso two minutes behind.**
- Input: a picture of 6000 by 4000 that's all 255, like a clipped sky or blank paper, and a width of 10. Click (500, 500). For i from 1 to 1,500, move to (500 + 2i, 500 + i + d), where d is 1 for odd i and -1 for even i, and call `work(100_000)`.
- Right answer: it keeps up. README.md says "Automatic anchors keep the trail short, so that's cheap", and warns of falling behind with a long trail only where they're off. It does keep up with d = 0 (8.5 million steps, 131 anchors), on noise, and with no width.
- It lays no automatic anchor, the trail grows to 3,750 pixels, and it takes 934 million steps (18 s of work). After the last move it needs **7,977 more frames**, or 133 s at 60 a second. With a random shake of up to 1 in x and y, four runs needed 2,762 to 7,073 more.
- Bug 1's frame at 1,001 pixels across, with its second hand and a width of 4, takes 830 million steps too.

**3. A move with a narrow width costs 5 to 10 times what README.md says.** This one is minor.
- Input: a width of 1 and no automatic anchors, on a picture of 6000 by 4000. Click (100, 100), move to (1100, 100) and catch up. Then count the steps for a move to (1101, 100).
- Right answer: at most about 8,000, by the rates under "Choosing a width" (1,000 for the trail, 6,000 for the band and 850 for its box).
- It takes 39,845 on noise of 16 levels, and 84,007 on flat ground. The table for a width of 10 is right on noise, but its 60,000 is 104,394 on flat ground.

### For the owner to decide
Both are as README.md or NOTES.md says, but could hurt.
- **Should a switch right after a click on the border make the border an edge?** README.md's advice is to click and then switch. A picture of 120 by 300 has 160 for x up to 39 and y from 50 to 249, and 80 elsewhere. Click (0, 50) and move to (1, 249), and the route goes around the bar (275 pixels). With a switch between the two, even to the same picture, it runs down the border (200 pixels).
- **Should switches in a row each finish their own search?** With a live route 1,000 pixels across and down, 20 switches between noise and flat ground took 541 frames of 100,000 steps, or 9 s. Someone who holds the key that changes channel waits for routes that are thrown away at once.

### What else was tried, and held
- 3,000 random sessions of 120 events, with switches, widths, backing up and closing, on pictures from 1 by 1 to 40 by 40, with the largest Int as an option or a point. 184,386 live routes cost just what a separate Sobel and Dijkstra gave. No switch changed the anchors, the trail or the mask, and three small budgets ended with the same outline. Nothing panicked.
- README.md's orange, and the ticket's case 6 with and without a width and the click before the switch. A picture of another size, and one of 1,000,000 by 1.
- Filled discs and turned squares on 24 megapixels, sharp or blurred over up to 16 pixels, faint or noisy, with a shaky hand and a width of 10 or none. Each mask's area was within 1%, and the lasso had kept up by the end, though the last anchor was up to 690 pixels behind.

## 2027-01-09, a second look (be2c164)
This one looked at objects that touch the border, thin objects, backing up, large widths and memory. The code hasn't changed since the review above, so its bugs are still open. The method and the defaults are the same.

### Bugs, worst first
**4. After a click on the border, one more move at that pixel can lose over half of the selection.**
- Input: a picture of 900 by 600 has a sky of 160 above y = 50, and 80 from there on. Click (899, 49). Go a pixel at a time by (899, 0) and (0, 0) to (0, 49), and click there. For i from 0 to 899, move to (i, 49 + round(sin(2πi / 20))), and close.
- Right answer: about 45,000 pixels, since the hand is never more than a pixel off a clean edge. It gives 44,998 if i starts at 1, or if the hand doesn't sway. NOTES.md says that on an edge "a shaky hand doesn't shake the route", but here the route behind the hand keeps flipping between rows 49 and 50.
- **The mask has 19,273 pixels.** The next anchor after the click is (526, 0), on the top border, 49 pixels from the hand. Periods of 8, 12, 16, 24 and 28 do about the same. With a random sway of up to 1, it failed in 47 of 50 runs, and in 14 with a move every 2 pixels. Noise of 2 levels didn't help, but 4 did.
- A width of 10 saves the mask, but then the lasso falls behind. Make the picture 6000 by 4000, with the sky above y = 1000, and call `work(100_000)` after each move along the horizon. It lays no anchor in those 6,000 pixels, and needs **4,038 more frames**, or 67 s. If i starts at 1, it lays 249 and keeps up.
- It doesn't take a click there. On a picture of 300 by 200 with the sky above y = 20, one click and a random shake of up to 1 in x and y lost over a tenth of the sky from 71 of 198 starts, and often two thirds.

**5. A long, thin object can select almost nothing, even with a perfect hand.**
- Input: a picture of 500 by 130 has brightness 100, with a bar of 120 for x from 50 to 449 and y from 50 to 57. Click (250, 50). Go along the bar's outermost pixels one at a time, by (449, 50), (449, 57), (50, 57) and (50, 50) to (249, 50), and close.
- Right answer: about 3,200 pixels, which it gives with a click at each corner. README.md only warns about objects under 13 pixels across, and the bar of 16 below isn't one.
- **The mask has 337 pixels, all in row 50.** Unlike in bug 1, anchors keep being laid, but on the wrong side: they go out to (417, 50), back over the same pixels to (81, 50), and out again. Of the 400 starts along the top, 302 lose over half of the bar.
- A bar of 110 that's 16 thick gives 313 of 6,400. One of 160 on 80 that's 3 thick gives 337 of 1,200. A width of 2 saves the first two bars, and a width of 10 only the thickest. With noise of 4 levels, the perfect hand succeeded, but one that shakes by a pixel failed in up to 12 of 20 runs.

**6. With a hand that trembles by 2 pixels either way, backing up may never reach the start.**
- Input: a picture of 400 by 100 has 160 above y = 50, and 80 from there on. Click (50, 49), and move a pixel at a time to (350, 49), which makes 19 anchors. Then repeat: `back_up`, move to (346, 49), and move to (350, 49).
- Right answer: it's empty after 19 rounds, as it is with 347 for 346. With `early` false it takes one round for each anchor, even with 340. NOTES.md says that a removed anchor "only comes back if the pointer goes on away from it", and this one never goes beyond where it was.
- **After 1,000 rounds the anchors are (50, 49), (54, 49) and (346, 49).** Nearly all of the outline is anchored again each time. That follows README.md's rule for `early`, but 4 pixels is one on the screen when a photograph is shown at a quarter of its size.
- On a disc with 13 anchors and 15 moves between presses, a random tremble of up to 2 took 41 to 173 presses. With up to 3, none of 10 runs had finished after 300.

### For the owner to decide
- **Should pointing at one side make an edge of a side that's far from the object?** NOTES.md allows it "within a few pixels", but it reaches as far as the window does. On bug 4's picture, clicks at (0, 49), (899, 49), (899, 0) and (0, 0) and a close select 998 pixels of 45,000, since the horizon is routed around the top. With no automatic anchors, tracing the horizon between the clicks doesn't help. On 6000 by 4000, with a horizon that slopes from (0, 999) to (5999, 400), four such clicks select 7,399 of 4,203,000. A width of 10 saves both.
- **Should a width of 100 or more keep up?** README.md says that automatic anchors make a move cheap, and advises changing the width with the zoom. Along 2,000 pixels of clean edge, a pixel to a move and 16 moves to a frame of 100,000 steps, widths of 10 and 40 kept up. One of 100 ended 280 frames behind, and one of 250 ended 2,133 behind (36 s).
- **Is one click meant to be enough for a small object with a soft edge?** README.md promises it from 13 pixels across, and only tests clean edges. Take a disc of 160 on 80, with a radius of 10 and an edge that fades over 8 pixels, and a move to its edge every 10 degrees. From 8 of 36 starts the mask had under 95 pixels, where others gave about 200. Discs with a radius of 40 or 70 never failed.

### What else was tried, and held
- One click on clean discs, squares and diamonds from 13 to 29 pixels across, from every start, at three contrasts and with a width of 2, 10 or none. A first click or a whole trace up to 8 pixels off the edge. A star, a wedge, a U, a ring with its hole, and objects that one to four sides cut off.
- 3,000 random polygons of straight segments. Each pixel was within half a pixel of its line, and `anchors()` and `Mask.count()` were right. A mask of all 24 million pixels counted right too.
- 64 lassos on one picture through `tasks.map`, each copied and put back after every move, often in the middle of a search, had the same outlines as plain ones.
- The largest search and band on flat, noisy, striped and ruled pictures. No frame took over 10 ms. Memory is a little over README.md's figures: up to 255 MB for the search, 350 MB for the band, and 440 MB at the next move after a click.
