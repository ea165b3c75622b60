# Reviews

## 2027-01-09, after `set_picture` (a2e4a9b)
Everything was run through a separate program that imports the package. Points are (x, y), options are the defaults and events cling, unless it says otherwise.

### Bugs, worst first
**1. Tracing a shape that's drawn with a pen can select almost nothing, though the pointer never leaves the ink.**
- Input: a picture of 260 by 260 has brightness 255, with a square frame of 0 that's 3 pixels thick (x and y from 30 to 230, less x and y from 33 to 227). Click (130, 31). Go along the middle of the ink a pixel at a time, by (229, 31), (229, 229), (31, 229) and (31, 31) to (129, 31), and close. Move number i, from 1, is off the middle by d, which is added to y on the top and bottom and to x on the sides.
- Right answer: about 40,400 pixels. README.md says that one click and a careful hand are enough for a square, and SPEC.md is about shaky hands on scans. It gives 40,397 with d = 0, and on a filled square with either hand below.
- With d = round(sin(2πi / 20)), **the mask has 100 pixels**, and no anchor is laid after (213, 30). A period of 8, 12, 16, 24 or 28 does the same. A width of 4 saves this case.
- With d = 1 for even i and -1 for odd i, **the mask has 1 pixel**, with no width or a width of 4 or 10. So it has for frames from 41 to 1,001 pixels across, and with a pen of 5.
- With a move every 3 pixels and a random d, under 2,000 pixels were selected in 10 of 50 runs for d up to 1, and 25 of 50 for d up to 2. With noise of 8 levels, it was 7 and 16. Rings drawn with a pen of 5 and some rectangles drawn with a pen of 1 failed too.
- NOTES.md allows that the last anchor may be "some hundreds of pixels behind" where two routes cost nearly the same. It doesn't allow for losing the selection.

**2. With a width, a hand that shakes by a pixel on flat ground leaves the lasso two minutes behind.**
- Input: a picture of 6000 by 4000 that's all 255, like a clipped sky or blank paper, and a width of 10. Click (500, 500). For i from 1 to 1,500, move to (500 + 2i, 500 + i + d), where d is 1 for odd i and -1 for even i, and call `work(100_000)`.
- Right answer: it keeps up. README.md says "Automatic anchors keep the trail short, so that's cheap", and warns of falling behind with a long trail only where they're off. It does keep up with d = 0 (8.5 million steps, 131 anchors), on noise, and with no width.
- It lays no automatic anchor, the trail grows to 3,750 pixels, and it takes 934 million steps (18 s of work). After the last move it needs **7,977 more frames**, or 133 s at 60 a second. With a random shake of up to 1 in x and y, four runs needed 2,762 to 7,073 more.
- Bug 1's frame at 1,001 pixels across, with its second hand and a width of 4, takes 830 million steps too.

**3. A move with a narrow width costs 5 to 10 times what README.md says.** This one is minor.
- Input: a width of 1 and no automatic anchors, on a picture of 6000 by 4000. Click (100, 100), move to (1100, 100) and catch up. Then count the steps for a move to (1101, 100).
- Right answer: at most about 8,000, by the rates under "Choosing a width" (1,000 for the trail, 6,000 for the band and 850 for its box).
- It takes 39,845 on noise of 16 levels, and 84,007 on flat ground. The table for a width of 10 is right on noise, but its 60,000 is 104,394 on flat ground.

### For the owner to decide
Both are as README.md or NOTES.md says, but could hurt.
- **Should a switch right after a click on the border make the border an edge?** README.md's advice is to click and then switch. A picture of 120 by 300 has 160 for x up to 39 and y from 50 to 249, and 80 elsewhere. Click (0, 50) and move to (1, 249), and the route goes around the bar (275 pixels). With a switch between the two, even to the same picture, it runs down the border (200 pixels).
- **Should switches in a row each finish their own search?** With a live route 1,000 pixels across and down, 20 switches between noise and flat ground took 541 frames of 100,000 steps, or 9 s. Someone who holds the key that changes channel waits for routes that are thrown away at once.

### What else was tried, and held
- 3,000 random sessions of 120 events, with switches, widths, backing up and closing, on pictures from 1 by 1 to 40 by 40, with the largest Int as an option or a point. 184,386 live routes cost just what a separate Sobel and Dijkstra gave. No switch changed the anchors, the trail or the mask, and three small budgets ended with the same outline. Nothing panicked.
- README.md's orange, and the ticket's case 6 with and without a width and the click before the switch. A picture of another size, and one of 1,000,000 by 1.
- Filled discs and turned squares on 24 megapixels, sharp or blurred over up to 16 pixels, faint or noisy, with a shaky hand and a width of 10 or none. Each mask's area was within 1%, and the lasso had kept up by the end, though the last anchor was up to 690 pixels behind.
