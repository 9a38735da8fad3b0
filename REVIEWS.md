# Reviews

## 2027-01-08, of e93c8cd
Rectangles are (x, y, width, height). The area is (40, 40, 1840, 1000), ids count from 1, and the options are the defaults unless a case gives one.

### Bugs
Both leave an enlarged preview smaller than was asked for, with no sign of it. Neither breaks a proved rule, and both are rare at the sizes that a shell would ask for.

**1. An enlarged preview stops growing when it isn't hemmed in, with its caption beside a lower preview.**
- Input: with a gap of 8, arrange (700, 700, 700, 300), (300, 0, 1200, 500), (600, 100, 600, 900) and (0, 0, 1920, 1080), with captions 200, 100, 200 and 50 wide and 20 high. Preview 4 is (776, 315, 927, 521). Call `enlarged(4, 40)`.
- Right answer: (768, 307, 967, 544), with its caption at (1226, 857, 50, 20). The ticket grows it by all of the pixels, and README.md says that it only stops "when it's hemmed in, or at life size". This overlaps nothing, and is reached a pixel at a time, each size covering the last, so it needs no jump.
- What it did: (768, 307, 955, 537), which is 28 of the 40 pixels, and the same for any more. Nothing touches its right or its bottom, and its caption, at (1220, 850, 50, 20), is 5 pixels clear of preview 1. Nothing was diagonally in its way, so the open question in NOTES.md doesn't cover this.
- With the default gap: arrange (700, 600, 400, 400), (800, 0, 1100, 900) and (600, 100, 1200, 800), with captions 150, 150 and 250 wide and 20 high. `enlarged(3, 160)` should be (84, 40, 1014, 676). It's (102, 40, 996, 664), with its caption 13 pixels clear of anything.
- How often: about 1 in 400 previews of drawn desktops of 3 to 12 captioned windows stopped at least 10 pixels short, with the caption touching nothing. Where it was 5 or more pixels clear, the earliest stop was at 64 pixels with the default gap, and at 28 with a gap of 8.

**2. An enlarged preview stops level with a diagonal preview that it never meets.**
- Input: without captions, arrange (0, 0, 1920, 1080), (0, 200, 1100, 800), (600, 0, 900, 500), (500, 300, 1200, 400), (100, 300, 400, 600), (0, 100, 1400, 700), (0, 0, 900, 900) and (1500, 300, 300, 300). Preview 8 is (1541, 424, 160, 160). Call `enlarged(8, 140)`.
- Right answer: 300 by 300 with its bottom at 608, such as (1471, 308, 300, 300). It isn't hemmed in, and needs no jump. NOTES.md only lets a diagonal preview hold it to "the side of it that it meets".
- What it did: (1477, 320, 288, 288). Its top stops level with the bottom of preview 3, (1046, 120, 360, 200), which is 71 pixels to its left. There's nothing above it or to either side.
- How often: 7 of 359,000 previews without captions stopped at least 10 pixels short, none before 128 pixels.

### For the owner to decide
These are as README.md or NOTES.md describes them, but could hurt a user.
- **Two previews that are enlarged at once often overlap.** That happens whenever one shrinks back as the next one swells. In README.md's example, `enlarged(1, 20)` ends at x = 939, and `enlarged(2, 20)` starts at 933. At 20 pixels, 357 of 500 drawn desktops of 3 to 12 windows had such a pair.
- **With one or two windows, the selection often doesn't swell at all.** Asked for 20 pixels, none of 2,000 lone windows grew, nor did 44% of those in pairs, as they were at life size or hemmed in. With 6 to 20 windows, every one grew in full. This bears on the first open question in NOTES.md.
- **A window that's large for a moment leaves every preview small.** Arrange four windows of 900 by 500, at (0, 0), (960, 0), (0, 540) and (960, 540), with captions of 100 by 20. The previews are 832 long. Change the first to 3840 by 2160 and back, and all four are 312 long, and neither call says `is_afresh`. The floor only binds a new overview and a fall in scale, and README.md only advises arranging again after closes.

### What was tried
All of it went through a separate program that imports the package, and was checked against models written for this review.
- 20,000 drawn overviews, from 3 pixels to a billion across, each with 60 or more openings, changes and closes. The sizes, each fall in scale, arranging afresh, the refusals and the centering in rows all matched the model. Shuffling the windows, or changing only a group, moved nothing.
- Arranging an overview's own previews again. They stayed put, except in 25 tiny cases with a gap of 0 and windows of no width or height, which I don't count as a bug.
- Over a million previews enlarged without limit, each then grown a pixel at a time to see whether it was hemmed in. That found both bugs.
- Up to 100,000 windows that were scattered, identical, points, cascaded, in pairs, at the limits of 32 bits, or had ids in multiples of 2^40. Nothing panicked. Arranging took at most 1.3 s, an opening or a change at most about as long as arranging, and enlarging about as long as a close.
- README.md's example and the demo both run. A negative `Growth` panics, as README.md says.
