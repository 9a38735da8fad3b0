# overview
This Stet package lays out a view of everything that's open at once, as desktop shells and drawing programs offer. You give it overlapping windows and an area of the screen. It gives each window a scaled, separate preview, so that the previews fill the area and stay near where the person remembers their windows. It only does the geometry, in whole pixels, and you do the drawing.

## Arranging a few windows
Add the package to your project with `stet add FOLDER desktop/overview`, where FOLDER is this one. If you have no project yet, `stet new shell tool empty` makes one in the folder shell. Then put this in src/main.stet, and run it with `stet run src/main.stet`.

```stet
import desktop/overview { Rect, Window, arrange }

fn main() {
  // A rectangle is (x, y, width, height). These three windows overlap.
  windows = [
    Window { id: 1, frame: Rect(0, 0, 1400, 900) },
    Window { id: 2, frame: Rect(700, 100, 1200, 800) },
    Window { id: 3, frame: Rect(1500, 600, 200, 100) },
  ]

  // Previews can touch the edges of the area, so this leaves a margin around the screen.
  layout = arrange(windows, Rect(40, 40, 1840, 1000))
  for preview in layout.previews {
    Rect { x, y, width, height } = preview.frame
    Console.print("draw window {preview.window.id} at ({x}, {y}), {width} by {height}")
  }
}
```

It prints where to draw each window.

```text
draw window 1 at (40, 99), 978 by 629
draw window 2 at (1042, 134), 838 by 559
draw window 3 at (1509, 752), 160 by 80
```

Each window needs an `id` of its own, and a `frame`, which is where it really is. It can also have a `caption`, which is the room that its title needs below the preview, and a `group`, which is a number that it shares with the windows that it should stay near. The order in which you pass the windows doesn't matter.

For a minimized window, pass the rectangle that it would be restored to. Some systems park such a window far off the screen, and that would pull the other previews aside.

`arrange` can take `Options` as a third argument.

| Option | Default | Meaning |
|-|-|-|
| `gap` | 24 | The least space between two windows' previews or captions. |
| `caption_gap` | 6 | The space between a preview and the caption below it. |
| `recognizable_size` | 160 | Windows shrink by one factor, but a small one stops when its longer side is down to this. It only gets smaller if the largest preview does too. |
| `trim_captions_to` | none | Cuts a caption to this width or its preview's, whichever is greater, and you shorten the text to match. Without it, captions get their full size, so long titles can shrink every preview to a speck. Set it unless you limit titles yourself. |

## While the overview is up
A layout can also follow the arrow keys, enlarge the selected preview, and make way as windows close, open and change. No call alters the layout that it's given.

```stet
import desktop/overview { Extent, Options, Rect, Window, arrange }

fn main() {
  windows = [
    Window { id: 1, frame: Rect(0, 0, 1400, 900), caption: Extent(180, 20) },
    Window { id: 2, frame: Rect(700, 100, 1200, 800), caption: Extent(90, 20), group: 7 },
    Window { id: 3, frame: Rect(1500, 600, 200, 100), group: 7 },
  ]

  // Previews can touch the edges of the area, so leave a margin around it.
  var layout = arrange(windows, Rect(40, 40, 1840, 1000), Options { trim_captions_to: 200 })
  for preview in layout.previews {
    Console.print("draw {preview.window.id} at {preview.frame}, titled at {preview.caption}")
  }

  if layout.neighbor(1, :right) is some(id) { Console.print("to the right of 1 is {id}") }

  // The pointer reaches a preview, which swells over a few frames. Draw it in place of the other.
  for pixels in 0..=20 by 5 {
    if layout.enlarged(1, pixels) is some(preview) {
      Console.print("draw 1 at {preview.frame}, titled at {preview.caption}")
    }
  }

  layout = layout.without(2)
  for preview in layout.previews {
    Console.print("slide {preview.window.id} to {preview.frame}")
  }

  // A dialog opens, and is then resized. If either call fails, `layout` is still good.
  dialog = Window { id: 4, frame: Rect(600, 300, 500, 300), group: 7 }
  layout = layout.with_opened(dialog).layout
  update = layout.with_changed(Window { ..dialog, frame: Rect(600, 300, 700, 400) })
  if update.is_afresh { Console.print("any preview may have gone anywhere") }
  for preview in update.layout.previews {
    Console.print("move {preview.window.id} to {preview.frame}")
  }
}
```

It prints this.

```text
draw 1 at Rect { x: 40, y: 287, width: 879, height: 565 }, titled at Rect { x: 389, y: 858, width: 180, height: 20 }
draw 2 at Rect { x: 943, y: 318, width: 753, height: 502 }, titled at Rect { x: 1274, y: 826, width: 90, height: 20 }
draw 3 at Rect { x: 1720, y: 542, width: 160, height: 80 }, titled at Rect { x: 1800, y: 622, width: 0, height: 0 }
to the right of 1 is 2
draw 1 at Rect { x: 40, y: 287, width: 879, height: 565 }, titled at Rect { x: 389, y: 858, width: 180, height: 20 }
draw 1 at Rect { x: 40, y: 286, width: 884, height: 568 }, titled at Rect { x: 392, y: 860, width: 180, height: 20 }
draw 1 at Rect { x: 40, y: 284, width: 889, height: 572 }, titled at Rect { x: 394, y: 862, width: 180, height: 20 }
draw 1 at Rect { x: 40, y: 282, width: 894, height: 575 }, titled at Rect { x: 397, y: 863, width: 180, height: 20 }
draw 1 at Rect { x: 40, y: 281, width: 899, height: 578 }, titled at Rect { x: 399, y: 865, width: 180, height: 20 }
slide 1 to Rect { x: 428, y: 287, width: 879, height: 565 }
slide 3 to Rect { x: 1331, y: 542, width: 160, height: 80 }
move 1 to Rect { x: 40, y: 287, width: 879, height: 565 }
move 4 to Rect { x: 943, y: 457, width: 439, height: 251 }
move 3 to Rect { x: 1406, y: 542, width: 160, height: 80 }
```

## The calls
| Call | What it returns |
|-|-|
| `arrange(windows, area, options)` | A layout. It fails with `:duplicate_id(id)`, or with `:no_room` if the captions and gaps don't leave a pixel for each preview, in any rows that keep the top-to-bottom order. |
| `layout.preview(id)` | One window's preview, or none. |
| `layout.enlarged(id, pixels)` | That preview with its longer side grown by zero or more pixels, around its center, or none. Its caption keeps its size, and stays centered below it. The layout doesn't change. |
| `layout.neighbor(id, direction)` | The id to the `:left` or `:right` in the same row, or of the nearest center one row `:up` or `:down`, where a tie goes to the left. It's none at an edge. |
| `layout.without(id)` | The layout after that window is closed. The rest of its row slides over the hole, or the other rows do if it was alone. Nothing grows, so call `arrange` again when the person has finished closing windows. |
| `layout.with_opened(window)` | An `Update`, which has the `layout` after that window opens, and says whether it `is_afresh`. The window joins a row or starts one. It fails with `:duplicate_id(id)`, or with `:no_room` if it has to arrange afresh and that's refused. |
| `layout.with_changed(window)` | The same, after the window with that id gets a new rectangle, caption or group. It stays in its row, unless that's afresh. An unknown id changes nothing. |

## What you can read
| Value | What it is |
|-|-|
| `layout.previews` | Every preview, row by row from the left. |
| `layout.area`, `layout.gap` | The area and the gap that it was arranged with. |
| `preview.window` | The window, as you passed it. |
| `preview.row` | Its row, counted from 0 at the top. |
| `preview.frame`, `preview.caption` | Where to draw the window's contents, and its title. |
| `preview.bounds` | The smallest rectangle that holds both. |
| `update.layout`, `update.is_afresh` | The layout after an opening or a change, and whether it's a new overview, in which any preview may have gone anywhere. |
| `rect.x`, `rect.y`, `rect.width`, `rect.height` | A `Rect`'s top left corner and its size. x grows to the right, and y grows downward. |
| `rect.right()`, `rect.bottom()` | `x + width` and `y + height`, which are just past its last pixels. |
| `rect.is_empty()` | Whether it has no width or no height. |
| `rect.overlaps(other)` | Whether some pixel is in both. Rectangles that only touch don't overlap, and an empty one overlaps nothing. |
| `rect.extent()` | Its size, as an `Extent`. |
| `extent.width`, `extent.height`, `extent.long_side()` | An `Extent`'s sides, and the longer of the two. |
| `"{problem}"` | The text of the `Problem` that a call failed with, such as "two windows have the id 7" or "the captions and gaps leave no room for the previews". |

You can compare layouts, previews and rectangles with `==`.

## How the previews are laid out
### Homes and rows
A window's *home* is the point in the area where a person would first look for it. The box around all of the windows is moved and squeezed into the area, as little as it has to be, and the home is where that puts the window's center. So if all of the windows are inside the area, each one's home is its own center. A preview's *move* is the straight distance from its center to its window's home.

The package puts the windows in order from top to bottom, with a group's members one after another, and *cuts* that order into rows. It tries several row counts, and keeps the one with the best mix of large previews, short moves and unbroken groups.

### The floor
Of all the ways to cut that order into rows, take the one that allows the largest previews, counting captions, gaps and the recognizable size. The longest side of any preview there is the *best length*, and the *floor* is four fifths of it.

**In a new overview, the longest preview is never under the floor,** even if a group has to take several rows for it.

### Groups
**With up to 12 windows, a new overview only cuts a group for larger previews or shorter moves.** Every cut of the order is tried, and none parts fewer groups with a longest preview at least as long and a total move that's no longer. Half a pixel of each preview's move is put down to rounding. With more than 12 windows, a group can be cut for nothing.

### The scale
All windows shrink by one factor, except that small ones stop at a size where they can still be recognized. That factor and that size are the overview's *scale*. A close doesn't alter it, an opening or a change can lower it, and it only rises by arranging afresh.

### Opening and changing a window
An opening or a change keeps the overview steady. The window is drawn at the overview's scale, and the others slide as little as they can to make room. If sliding isn't enough, the scale falls for all previews, as little as will do.

A newcomer has a choice of *spots*: one in each row, and a row of its own above or below any of them. It prefers a row with a member of its group, then the spot that moves the others least, and then the one nearest its home.

These calls only arrange afresh in the following cases.
- The overview was empty.
- Nothing fits at any scale.
- The fall in scale would take the longest preview under the floor.
- The overview was at its floor or above before a change, and would be under the new floor after it, as when a maximized window is restored.

### Enlarging a preview
An enlarged preview spreads into the gap and any other empty space, and the others don't make way. If it reaches the area's edge, or another preview or caption, it grows away from that, and so goes off center. **It stops growing when it's hemmed in, or at life size.** Hemmed in means that no preview a pixel longer could cover it and keep the rules. So mark the selection in some other way too, as the demo does with an outline, since a preview that's already at life size doesn't swell.

## Speed
Arranging a hundred windows takes about a millisecond, and 100,000 about two seconds (bench/main.stet). Twelve or fewer can take several milliseconds if a group is cut, which is still within a frame. An opening or a change usually takes a fraction of that, and up to about twice as long if it arranges afresh. Enlarging takes about as long as a close, however many pixels you ask for, and that long again for each corner that it has to stop at and slip past, which few previews do. `preview`, `enlarged`, `neighbor` and `without` each go through the previews, so to visit them all, loop over `layout.previews`.

## The demo and the checks
The demo draws a desktop, its overview, an enlarged preview, a close, an opening and a change: `stet build demo/main.stet -o tmp/demo && tmp/demo > tmp/demo.svg`.

To check the package, run `stet prove --thorough` and then `stet test --thorough --scripts` in this folder.

## What's proved
For every layout that's returned, by `arrange` or after any mix of openings, changes and closes:
- Every open window has exactly one preview.
- A preview is never larger than life, and keeps its proportions: its shorter side is rounded to the nearest pixel, or up to 1.
- A caption is centered below its preview, to within half a pixel. It has the size that was asked for, or the width that `trim_captions_to` gives it.
- No preview or caption overlaps another, and all are inside the area.
- Within a row, previews are in the left-to-right order of their windows' centers.
- Rows are numbered from 0, with none skipped.
- A caption that has any height is `caption_gap` below its preview.
- After a close, the other previews and captions keep their sizes, their order and their companions in a row. None moves by more than half of the hole, rounded up, where the hole is the closed preview's `bounds` and a gap. Other rows only move if a row is emptied.
- Left and right lead to the next preview in the row, whenever there is one.
- Up and down lead to the next row that way, whenever there is one. They choose the preview whose center is nearest from left to right, and the left one of two.
- The arrow keys reach every preview from any other (proved.stet).

For `arrange`:
- It reports a duplicate id exactly when there is one, and the id is one that two windows share.
- Otherwise it fails with `:no_room` exactly when no cut of the top-to-bottom order into rows fits, even with a pixel for each preview. So it never refuses windows that would fit in one row.
- The longest preview is at least four fifths of the best length.
- All windows shrink by one factor, except that a small one stops at the recognizable size. If even the longest preview is under that size, a small one stops at that preview's length instead.

For an opening or a change:
- If it says that it arranged afresh, the layout is exactly what `arrange` gives for the windows now open. Opening into an empty overview always does.
- Otherwise the other previews keep their order and their companions in a row, none is larger, and a changed window stays in its row. Every preview is drawn at one scale, which never rises, and which a close doesn't alter.
- If that scale holds, the others keep their sizes. Only the window's row moves sideways, by at most its width plus the gap, and nothing else moves up or down by more than its height plus the gap. Both count its caption.
- If the scale falls, the longest preview is at least four fifths of the best length. The code checks that on every such call, and arranges afresh if it isn't.
- A change never takes an overview from four fifths of the best length, or more, to under it. That's checked on every call in the same way. There's no such floor for a close, or for an opening while the scale holds, and an overview that they leave under it can stay there.
- Opening reports a duplicate exactly when the id is already there. Neither call fails with `:no_room` unless `arrange` would.
- Changing an unknown id, or a window to what it is, returns the same layout.

For an enlarged preview, in any of those layouts:
- There is one exactly when the window is open, and it has the same window and row. Asking can't change the layout, which the call only reads.
- It covers the ordinary preview, and the one for any fewer pixels (proved.stet). With zero pixels, it has the ordinary frame and caption.
- Its longer side grows by all of the pixels, unless it's at life size or hemmed in, and never by more. It's hemmed in if every preview that's a pixel longer and covers it would break a rule in this list. Its shorter side is rounded as for any preview.
- Its caption keeps its size and its distance below, and is centered to within half a pixel. From one pixel to the next, it only moves sideways as far as it must for that (proved.stet).
- It and its caption are inside the area, and it keeps its order in the row.
- Neither overlaps another window's ordinary preview or caption. Two previews that are enlarged at once can overlap.
- If it has room, it grows by all of the pixels and stays centered, with an odd pixel to the right or the bottom. It has room if it wouldn't pass life size, and half of the pixels, rounded up, is no more than the gap or the distance from its `bounds` to any edge of the area. Without that room, as for any preview at the area's edge, it isn't proved which way it grows.

The claims define the order, the sizes and what fits in src/order_rules.stet, src/size_rules.stet and src/cut_rules.stet, a steady overview in src/steady_rules.stet, and an enlarged preview in src/enlarging_rules.stet. The proofs take those definitions on trust, so the floor and the refusals are also tested against a separate, plain model (tests/model.tests).

Every call ends, and none panics, given enough memory. Building a value is the exception: sizes can't be negative, and a rectangle's edges have to fit in 32 bits. That's checked at run time as you build a `Rect`, an `Extent` or `Options`, which panics if it's false, so give numbers from outside to `Rect.of(x, y, width, height)` or `Length.of(n)`, which return none instead. The pixels for `enlarged` are a `Growth`, which can't be negative either, so if an animation can overshoot, pass `max(0, pixels)`.

**Your program can say `must only panic explicitly`, whichever calls it makes.** That promise is about your own code. `must not panic` covers the package's code too, and a release refuses it if you call `enlarged`, `with_opened` or `with_changed`: the package's own release proves that they don't panic, but the compiler doesn't carry that over to your program. You can say it if you only call `arrange`, `preview`, `neighbor` and `without`.

## What's only tested
No claim covers the following, so tests check it on examples and generated desktops.
- Which of the layouts that reach the floor is chosen: that it fills the screen, stays near the windows' homes and keeps groups together.
- That with up to 12 windows, a group is only cut for larger previews or shorter moves. That's compared with laying out every cut (src/search.tests).
- That windows which are already apart, in centered rows, stay where they are.
- That when the floor rules out the best mix, every group stays in one row if that can reach the floor.
- That a new overview's rows follow the top-to-bottom order, and that the order in which windows are passed doesn't matter.
- That `bounds` is no larger than it has to be, and that previews are centered in the height of their row.
- That previews do slide over the hole after a close.
- That an opening or a change finds room wherever there is some. So it's only tested that the scale falls no more than it must, and that nothing else arranges afresh.
- Which spot it takes, that the others move as little as they can, and that previews stay near where they were when the scale falls. These are compared with a plain model that tries every spot (tests/steady_model.tests), though the least move is only compared while the scale holds.
- That an enlarged preview which needs more than the gap, or meets the area's edge, is as large and as near to centered as it can be. That's compared with a plain model (tests/enlarging_model.tests) until something diagonal is in its way. How it slides along that is only tested by examples.
- That a program which has added the package can be proved and released, and which promises it can make. test/importers.sh releases the examples above, compares what they print with what's shown, and proves a program that makes every call, using a copy of the package without its `must` lines, which is quicker to add. slow/first_import.sh uses the package as it is, with an empty cache, and also tries each call alone and the promises.
- The speed. test/large.stet, test/patterns.stet, test/steady.stet and test/enlarging.stet only catch a great slowdown, and test/frame.stet holds a slow desktop of 12 windows to 16 ms.
