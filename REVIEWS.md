# Reviews

## 2027-01-08, of e93c8cd
Rectangles are (x, y, width, height). The area is (40, 40, 1840, 1000), ids count from 1, and the options are the defaults unless a case gives one.

### Bugs
Both leave an enlarged preview smaller than was asked for, with no sign of it. Neither breaks a proved rule, and both are rare at the sizes that a shell would ask for.

**1. An enlarged preview stops growing when it isn't hemmed in, with its caption beside a lower preview.**
- Input: with a gap of 8, arrange (700, 700, 700, 300), (300, 0, 1200, 500), (600, 100, 600, 900) and (0, 0, 1920, 1080), with captions 200, 100, 200 and 50 wide and 20 high. Preview 4 is (776, 315, 927, 521). Call `enlarged(4, 40)`.
- Right answer: (768, 307, 967, 544), with its caption at (1226, 857, 50, 20). The ticket grows it by all of the pixels, and README.md says that it only stops "when it's hemmed in, or at life size". This overlaps nothing, and is reached a pixel at a time, each size covering the last, so it needs no jump.
- What it did: (768, 307, 955, 537), which is 28 of the 40 pixels, and the same for any more. Nothing touches its right or its bottom, and its caption, at (1220, 850, 50, 20), is 5 pixels clear of preview 1. Nothing was diagonally in its way, so the open question in NOTES.md doesn't cover this.
- With the default gap: arrange (700, 600, 400, 400), (800, 0, 1100, 900) and (600, 100, 1200, 800), with captions 150, 150 and 250 wide and 20 high. `enlarged(3, 160)` should be (84, 40, 1014, 676). It's (102, 40, 996, 664), with its caption 13 pixels clear of anything.
- How often: about 1 in 400 previews of drawn desktops of 3 to 12 captioned windows stopped at least 10 pixels short, with the caption touching nothing. Where it was 5 or more pixels clear, the earliest stop was at 64 pixels with the default gap, and at 28 with a gap of 8.

**2. An enlarged preview stops level with a diagonal preview that it never meets.**
- Input: without captions, arrange (0, 0, 1920, 1080), (0, 200, 1100, 800), (600, 0, 900, 500), (500, 300, 1200, 400), (100, 300, 400, 600), (0, 100, 1400, 700), (0, 0, 900, 900) and (1500, 300, 300, 300). Preview 8 is (1541, 424, 160, 160). Call `enlarged(8, 140)`.
- Right answer: 300 by 300 with its bottom at 608, such as (1471, 308, 300, 300). It isn't hemmed in, and needs no jump. NOTES.md only lets a diagonal preview hold it to "the side of it that it meets".
- What it did: (1477, 320, 288, 288). Its top stops level with the bottom of preview 3, (1046, 120, 360, 200), which is 71 pixels to its left. There's nothing above it or to either side.
- How often: 7 of 359,000 previews without captions stopped at least 10 pixels short, none before 128 pixels.

### For the owner to decide
These are as README.md or NOTES.md describes them, but could hurt a user.
- **Two previews that are enlarged at once often overlap.** That happens whenever one shrinks back as the next one swells. In README.md's example, `enlarged(1, 20)` ends at x = 939, and `enlarged(2, 20)` starts at 933. At 20 pixels, 357 of 500 drawn desktops of 3 to 12 windows had such a pair.
- **With one or two windows, the selection often doesn't swell at all.** Asked for 20 pixels, none of 2,000 lone windows grew, nor did 44% of those in pairs, as they were at life size or hemmed in. With 6 to 20 windows, every one grew in full. This bears on the first open question in NOTES.md.
- **A window that's large for a moment leaves every preview small.** Arrange four windows of 900 by 500, at (0, 0), (960, 0), (0, 540) and (960, 540), with captions of 100 by 20. The previews are 832 long. Change the first to 3840 by 2160 and back, and all four are 312 long, and neither call says `is_afresh`. The floor only binds a new overview and a fall in scale, and README.md only advises arranging again after closes.

### What was tried
All of it went through a separate program that imports the package, and was checked against models written for this review.
- 20,000 drawn overviews, from 3 pixels to a billion across, each with 60 or more openings, changes and closes. The sizes, each fall in scale, arranging afresh, the refusals and the centering in rows all matched the model. Shuffling the windows, or changing only a group, moved nothing.
- Arranging an overview's own previews again. They stayed put, except in 25 tiny cases with a gap of 0 and windows of no width or height, which I don't count as a bug.
- Over a million previews enlarged without limit, each then grown a pixel at a time to see whether it was hemmed in. That found both bugs.
- Up to 100,000 windows that were scattered, identical, points, cascaded, in pairs, at the limits of 32 bits, or had ids in multiples of 2^40. Nothing panicked. Arranging took at most 1.3 s, an opening or a change at most about as long as arranging, and enlarging about as long as a close.
- README.md's example and the demo both run. A negative `Growth` panics, as README.md says.

## 2027-01-08, of d2d8d77
This looks where the review above didn't: at which rows are chosen, where a newcomer goes, the arrow keys, and an enlarged preview from frame to frame. The code hasn't changed since, so that review's two bugs are still open. Rectangles, the area, ids and options are as they are there. Captions are 150 by 20 unless a case gives them. A preview's *move* is the distance from its center to its window's place.

### Bugs
**1. A group is cut across rows for nothing, when keeping it whole gives previews as large or larger, and moves as short or shorter.** It's rare, and breaks no proved rule. NOTES.md only lets a group be cut "for larger previews or shorter moves", and the ticket on the floor (48f23de) says to go on preferring whole groups above it. Each better answer below is a cut of the same top-to-bottom order.
- Input: arrange (200, 0, 400, 800), (900, 200, 500, 500), (200, 200, 900, 600), (100, 100, 1200, 800) and (500, 100, 1300, 700), in groups 0, 1, 2, 1 and 2.
- Right answer: no group is cut. Rows 1 3 5 and 4 2 have a longest preview of 751, and moves of 1,305 pixels in all.
- What it did: rows 1 5 and 3 4 2, which part 3 from 5. The previews are the same size, and the moves are 1,564.
- It can cost size too. Arrange (0, 300, 1200, 600), (200, 500, 800, 200), (300, 200, 400, 800), (1400, 200, 300, 500), (400, 100, 1200, 500), (900, 100, 1000, 900), (800, 100, 500, 800), (500, 300, 1000, 700) and (100, 100, 1400, 700), in groups 3, 0, 2, 3, 1, 3, 0, 2 and 2. Rows 5, then 1 2 7 6 4, then 3 9 8 keep every group whole, at 557 with moves of 1,991, and it finds those rows if the desktop is turned upside down. It gave 5 6 4, then 1 2 7, then 3 9 8, which cuts group 3, at 489 with moves of 2,233.
- With maximized windows: arrange ten of (0, 0, 1920, 1080), in groups 1, 2, 3, 3, 4, 4, 4, 4, 5 and 6. Rows of four, four and two keep every group whole. It gave two, four and four, which cuts group 4, with the same size and the same moves.
- How often: 26 of 180,000 drawn desktops of 3 to 12 grouped windows, and 14 of the 4,092 ways to deal 3 to 13 maximized windows, in order, into at most six groups.

### For the owner to decide
These are as README.md or NOTES.md describes them, but could hurt a user.
- **A caption often shakes from side to side while its preview swells.** In README.md's example, `enlarged(2, pixels)` for 0, 1, 2 and so on up to 20 puts the caption at x = 1274, 1275, 1274, 1275, turning back on every frame. About 3 in 10 captioned previews of drawn desktops turned back at least ten times in 20 pixels. Each frame follows NOTES.md, which moves the caption as little as it must from its ordinary place, but the ticket wants text that doesn't jump. Staying at 1275 from the first pixel on would also be centered to within half a pixel.
- **Previews can be twice as far from their windows as they need be, for no gain in size.** Without groups, arrange (1000, 200, 300, 400), (0, 100, 900, 600), (300, 200, 500, 600), (800, 300, 600, 600) and (1400, 100, 400, 300). It gives rows 5 and 2 3 4 1, at 692 with moves of 1,492. Rows 2 1 5 and 3 4 give 693 and 744. About 1 in 28 drawn desktops of 3 to 8 windows without groups had rows that were no worse in size or moves, and better in one. README.md only promises the best of the layouts that are tried.
- **Naming a group can do the same, without keeping it any more together.** (400, 500, 1400, 500), (0, 300, 1400, 300) and (500, 100, 1400, 700) get rows 2 3 and 1, with moves of 538. In one group they get rows 2 and 1 3, at the same size, with moves of 1,070.
- **With the default options, titles can ruin or refuse an overview.** Twelve maximized windows with captions 920 wide get previews of 63 by 35, twenty get 2 by 1, and 21 are refused. One caption of 1,841 refuses an overview of four windows. A web page sets its window's title, so a stranger can cause that. README.md advises `trim_captions_to`, but it's off by default.
- **Down and then up often doesn't lead back.** It ended on another preview in 3,773 of 13,890 tries, with 3 to 12 windows. That follows from taking the nearest center.

### What was tried
All of it went through a separate program that imports the package, and was checked against models written for this review.
- 6,000 overviews on three screens. Every arrow key, and the rows' top-to-bottom order, matched the model. Those with groups all reached the floor, found by trying every cut.
- 27,000 overviews against every cut into at most four rows, and the grouped desktops above against every cut that keeps groups whole. Where the 27,000 had the model's rows, they had its rectangles to the pixel. That found the bug.
- 4,200 openings, mixed with closes, against trying every place and every pixel. The scale fell in half of them, where the tests don't compare the least move. The choices matched, to within rounding after a fall. One exact fit, after a fall, was too tight for the model's rounding.
- Grids of up to 6 by 5 with up to 20 pixels of jitter, which all kept their rows. Also columns, stripes, cascades, a main window beside a stack, several monitors, and a window parked far off the screen.
- 37,000 previews enlarged by each of 0 to 60 pixels. Only one was off center where it could have been centered, by a pixel.
- 100,000 windows in one group, in a group each, and in pairs numbered in multiples of 2^40. Arranging took at most 1.9 s, and an opening 0.3 s.
