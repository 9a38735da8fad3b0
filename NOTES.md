# Notes
README.md defines the words that are used here, such as home, floor, scale and spot.

## Open questions
None.

## Rules that must always hold
Rules 1 to 7 hold in a new overview, and after any mix of openings, changes and closes.

1. Every window that I have open gets exactly one preview.
2. A preview has its window's proportions, to the nearest pixel, and is never larger than life.
3. No preview or caption overlaps another.
4. Within a row, previews are in the left-to-right order of their windows' centers.
5. Nothing is drawn outside the available area.
6. A caption has all the room that its text needs, unless I asked for it to be trimmed.
7. An arrow key takes me the way that it points, and the arrow keys reach every preview.
8. Windows are only refused for lack of room if no cut of their top-to-bottom order into rows fits.
9. A new overview's longest preview is never under the floor, which is four fifths of the best length. An opening or a change never lowers the scale so far that it is. Nor does a change, in any way, take an overview from the floor or above to under it.
10. In a new overview of up to 12 windows, no other cut of the top-to-bottom order cuts fewer groups, with a longest preview at least as long and a total move that's no longer.
11. When I close a window, the other previews keep their sizes, their order and their companions in a row.
12. Unless I'm told that it was arranged afresh, an opening or a change leaves the other previews in their order, with their companions in a row, and none larger.
13. Asking for an enlarged preview changes nothing in the overview, and the preview that I get keeps to all of this:
    - It covers all of the ordinary one, and keeps rules 2 to 6 among the other, ordinary previews.
    - More pixels never make it smaller.
    - From one pixel to the next, its caption stays where it was from side to side, unless that would leave it more than half a pixel off center. Then it moves as little as it must.
    - It only has fewer pixels than I asked for at life size, or when it's hemmed in: no preview a pixel longer could cover it and keep the rest of this rule.
14. No call crashes or hangs my program.
15. A program that has added the package can be proved and released, whichever calls it makes, with no edit to the package and no extra step. That includes each example in README.md, just as it's shown.

## Other rules that a user would notice
### A new overview
- Among windows without a group, one whose center is higher is never put in a lower row. A group counts as being at the mean of its members' centers.
- Windows whose centers are level are dealt into rows from the left. In a row, those whose centers are one above another keep the top-to-bottom order. The last ties go by id.
- The left-to-right order beats groups, so another window in the row can come between a group's members.
- If a group takes several rows, the rows between its first and last hold nothing else.
- If the best mix of size, moves and groups is under the floor, then among the layouts that are tried and reach it, those that cut the fewest groups come first. If any layout reaches the floor with every group in one row, apart from groups that are too wide for a row at the floor, such a layout is chosen. If none does, the number of groups that are cut may not be the least possible.
- If several cuts would mend a break of rule 10, it takes the one that cuts the fewest groups, and then the best mix of size, moves and groups.
- Above the floor, every preview can be under the recognizable size when it needn't be.
- Spare room is used to keep previews near their homes, so rows aren't centered. A lone window that's inside the area, with room for its caption, doesn't move. Nor do windows without groups that are already laid out as previews would be, in centered rows, with captions of one height in each row.
- A preview and its caption are centered together in the height of their row.
- A window with no width or height still gets a preview, which has none either.
- A caption with no height takes its width, but no caption gap.

### Closing
- If the hole has an odd number of pixels, the previews to its right, or the rows below it, slide the odd one.
- A close only takes up the room of the preview that's closed. If a row's tallest is closed first, the extra height stays empty, even after the rest of that row has gone.
- Closing an id that isn't in the layout changes nothing, and such an id has no neighbors.

### Opening and changing
- A newcomer's home is worked out among the windows that are open then.
- In a row, a newcomer goes after any window with the same center. It only chooses among the spots that allow the largest scale. The last ties go to a row that's already there, and then to the higher one.
- A changed window's new center decides its spot in its row, and on a tie it stays put. The others move as little as they can, and then its preview's center does.
- The least move of the others is the least in total: the pixels that each slides, across and up or down, are added up.
- The window is centered in the height of its row, even if the row has to move for it.
- The scale falls in steps of a pixel of the longest preview. Each preview shrinks about its center, and then slides if it must. Small windows only go under the size where they stopped if the longest preview does too.
- If no cut of an overview's top-to-bottom order would fit, it has no best length, and doesn't count as under the floor.

### Enlarging
- An enlarged preview may touch another preview or caption, and its `bounds` may overlap another's. It never reaches past the near side of the next preview in its row.
- It never jumps around a corner. If another preview or caption is diagonally in its way, it slides along the side of it that it meets. So it can be hemmed in sooner, or be further off center, than a jump would allow.
- Its caption never passes through another preview or caption on its way down, but may slide off one and go on.
- A caption with no width or height isn't drawn, so only the area stops it, and it's in nothing's way. The same goes for such a preview, except that it keeps its order in its row, and grows away from the others before it grows through them.
