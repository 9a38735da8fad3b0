# Notes

## Open questions
- **Above the floor, should a whole group always beat size and short moves?** "Go on preferring" is taken to mean the same mix as without a floor. So a layout that reaches the floor can still cut a group, for larger previews or shorter moves, when another would have kept it in one row. That happened in about 1 in 22 drawn desktops of 2 to 11 grouped windows. Putting groups first would cost up to a fifth of the previews' length.
- **Should a window that's far off the screen pull the others aside?** The box around all of the windows is squeezed into the area, which suits several screens or a large drawing. But one window that's parked at (-32000, -32000), as some systems do with minimized ones, sends four from the screen's corners into its bottom right, up to 1,046 pixels across. The alternative is to leave windows that are in the area at home, and bring only the others to its edge.
- **Should captions be trimmed by default?** They aren't. With 30 windows whose titles are 80 to 980 pixels wide, in an area of 1840 by 1000, the longest preview is nearly always under 80 pixels. With 60, most calls fail with `:no_room`. A default for `trim_captions_to` would avoid both, but every caller would have to shorten its text.
- **Should the recognizable size be a second floor?** Today only four fifths of the best length is. So where the best length is between 160 and 198, every preview can be under 160 when it needn't be. That happened in 4 of 1,835 drawn desktops of 20 to 69 windows, down to 147.
- **Should another order be tried before `:no_room`?** It isn't. Captions that are 700, 700, 200 and 200 wide from top to bottom are refused in an area of 1000 by 100, though two rows of 700 and 200 would fit. Shuffling would put some windows in the wrong rows.

## Rules that must always hold
1. Every window that I have open gets exactly one preview.
2. A preview has its window's proportions, to the nearest pixel, and is never larger than life.
3. No preview or caption overlaps another.
4. Within a row, previews are in the left-to-right order of their windows' centers.
5. Nothing is drawn outside the available area.
6. When I close a window, the other previews keep their sizes, their order and their companions in a row.
7. An arrow key takes me the way that it points, and the arrow keys reach every preview.
8. A new overview's longest preview is never under four fifths of the best length, which README.md defines.
9. Windows are only refused if no cut of their top-to-bottom order into rows fits.
10. A caption has all the room that its text needs, unless I asked for it to be trimmed.
11. No call crashes or hangs my program.

## Other rules that a user would notice
- Among windows without a group, one whose center is higher is never put in a lower row. A group counts as being at the mean of its members' centers. `:no_room` means that no rows in that order fit, even if a shuffled order would.
- The left-to-right order beats groups, so another window in the row can come between a group's members.
- If the captions and gaps alone don't fit, the call fails. It never leaves a window out.
- The order in which windows are passed doesn't matter. Windows whose centers are level are dealt into rows from the left. In a row, those whose centers are one above another keep the top-to-bottom order. The last ties go by id.
- If the best mix of size, moves and groups is under the floor, then among the layouts that are tried and reach it, those that cut the fewest groups come first. If any layout reaches the floor with every group in one row, apart from groups that are too wide for a row at the floor, such a layout is chosen. If none does, the number of groups that are cut may not be the least possible.
- A group may take several rows, and then the rows between its first and last hold nothing else.
- Spare room is used to keep previews near their windows, so rows aren't centered. A lone window that's inside the area, with room for its caption, doesn't move. Nor do windows without groups that are already laid out as previews would be, in centered rows, with captions of one height in each row.
- A caption is centered below its preview, and the two together are centered in the height of their row.
- A window with no width or height still gets a preview, which has none either.
- A close only takes up the room of the preview that's closed. If a row's tallest is closed first, the extra height stays empty, even after the rest of that row has gone.
- Closing an id that isn't in the layout changes nothing, and such an id has no neighbors.
