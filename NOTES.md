# Notes

## Open questions
- **What should a group do when another window lies between its members?** SPEC.md doesn't say what groups are for, and its left-to-right rule has no exception. So that rule wins: a group is drawn into the same row, but another window in that row can come between its members.
- **Should previews grow when a window is closed?** "Gentler" is taken to mean that they don't, so that the next preview is still where the person was about to click. The caller arranges again to fill the screen.
- **What if the captions and gaps alone don't fit?** "Every window gets a preview" and "never overlap" can't both hold then, so the call fails. It never leaves a window out.

## Rules that must always hold
1. Every window that I have open gets exactly one preview.
2. A preview has its window's proportions, to the nearest pixel, and is never larger than life.
3. No preview or caption overlaps another.
4. Within a row, previews are in the left-to-right order of their windows' centers.
5. Nothing is drawn outside the available area.
6. When I close a window, the other previews keep their sizes, their order and their companions in a row.
7. An arrow key takes me the way that it points, and the arrow keys reach every preview.
8. A new overview's longest preview is never under four fifths of the best length, which README.md defines.
9. Windows are only refused if no cut of their top-to-bottom order into rows fits.

## Other rules that a user would notice
- Among windows without a group, one whose center is higher is never put in a lower row. A group counts as being at the mean of its members' centers. `:no_room` means that no rows in that order fit, even if a shuffled order would.
- The order in which windows are passed doesn't matter. Ties go by id.
- If the best mix of size, moves and groups is under the floor, then among the layouts that are tried and reach it, those that cut the fewest groups come first. If any layout reaches the floor with every group in one row, apart from groups that are too wide for a row at the floor, such a layout is chosen. If none does, the number of groups that are cut may not be the least possible.
- A group may take several rows, and then the rows between its first and last hold nothing else.
- Spare room is used to keep previews near their windows, so rows aren't centered. A lone window that's inside the area, with room for its caption, doesn't move.
- A caption is centered below its preview, and the two together are centered in the height of their row.
- A window with no width or height still gets a preview, which has none either.
- Closing an id that isn't in the layout changes nothing, and such an id has no neighbors.
