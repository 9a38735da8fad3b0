# Notes

## Open questions
None.

## Rules that must always hold
1. Every window that I have open gets exactly one preview.
2. A preview has its window's proportions, to the nearest pixel, and is never larger than life.
3. No preview or caption overlaps another.
4. Within a row, previews are in the left-to-right order of their windows' centers.
5. Nothing is drawn outside the available area.
6. When I close a window, the other previews keep their sizes, their order and their companions in a row.
7. An arrow key takes me the way that it points, and the arrow keys reach every preview.
8. A new overview's longest preview is never under four fifths of the best length, which README.md defines.
9. Windows are only refused if no cut of their top-to-bottom order into rows fits.
10. A caption has all the room that its text needs, unless I asked for it to be trimmed.
11. No call crashes or hangs my program.
12. Unless I'm told that it was arranged afresh, an opening or a change leaves the other previews in their order, with their companions in a row, and none larger.
13. An opening or a change never lowers the scale so far that the longest preview is under four fifths of the best length. Nor does a change, in any way, take an overview from four fifths of the best length, or more, to under it.
14. Rules 1 to 5, 7 and 10 hold after any mix of openings, changes and closes.
15. An enlarged preview covers all of the ordinary one, and keeps rules 2 to 5 and 10 among the other, ordinary previews.
16. Asking for more pixels never gives me a smaller preview.
17. Asking for an enlarged preview changes nothing in the overview.
18. From one pixel to the next, an enlarged preview's caption stays where it was from side to side, unless that would leave it more than half a pixel off center. Then it moves as little as it must.
19. In a new overview of up to 12 windows, no other cut of the top-to-bottom order cuts fewer groups, with a longest preview at least as long and a total move that's no longer.
20. An enlarged preview only has fewer pixels than I asked for at life size, or when it's hemmed in: no preview a pixel longer could cover it and keep rules 15 and 18.
21. A program that has added the package can be proved and released, whichever calls it makes, with no edit to the package and no extra step. That includes README.md's example, just as it's shown.

## Other rules that a user would notice
- In a new overview, among windows without a group, one whose center is higher is never put in a lower row. A group counts as being at the mean of its members' centers. `:no_room` means that no rows in that order fit, even if a shuffled order would.
- The box around all of the windows is squeezed into the area, and a window's place is where that puts its center. A newcomer goes near its place among the windows that are open then.
- The left-to-right order beats groups, so another window in the row can come between a group's members.
- If the captions and gaps alone don't fit, the call fails. It never leaves a window out.
- The order in which windows are passed doesn't matter. Windows whose centers are level are dealt into rows from the left. In a row, those whose centers are one above another keep the top-to-bottom order. The last ties go by id.
- A preview's move is the straight distance from its center to its window's place.
- If several cuts would mend a break of rule 19, it takes the one that cuts the fewest groups, and then the best mix of size, moves and groups.
- Above the floor, every preview can be under the recognizable size when it needn't be.
- If the best mix of size, moves and groups is under the floor, then among the layouts that are tried and reach it, those that cut the fewest groups come first. If any layout reaches the floor with every group in one row, apart from groups that are too wide for a row at the floor, such a layout is chosen. If none does, the number of groups that are cut may not be the least possible.
- A group may take several rows, and then in a new overview the rows between its first and last hold nothing else.
- Spare room is used to keep previews near their windows, so rows aren't centered. A lone window that's inside the area, with room for its caption, doesn't move. Nor do windows without groups that are already laid out as previews would be, in centered rows, with captions of one height in each row.
- A caption is centered below its preview, and the two together are centered in the height of their row.
- A window with no width or height still gets a preview, which has none either.
- A close only takes up the room of the preview that's closed. If a row's tallest is closed first, the extra height stays empty, even after the rest of that row has gone.
- Closing an id that isn't in the layout changes nothing, and such an id has no neighbors.
- An overview has a scale: the factor that its windows were shrunk by, and the size at which small ones stop. A window that's opened or changed is drawn at it. A close doesn't alter it, and it only rises by arranging afresh.
- If there's no room even by sliding the others, the scale falls as little as will do, in steps of a pixel of the longest preview. Each preview shrinks about its center, and then slides if it must. Small windows only go under the size where they stopped if the longest preview does too.
- A newcomer joins any row, after any window with the same center, or starts a row. Of the places that allow the largest scale, it prefers a row with a member of its group, then the least move of the others, and then the nearest to its place. The last ties go to a row that's already there, and then to the higher one.
- The least move of the others is the least in total: the pixels that each slides, across and up or down, are added up.
- A window that's opened or changed is centered in the height of its row, even if the row has to move for it.
- A changed window stays in its row, where its new center decides its place, and on a tie it stays put. The others move as little as they can, and then its preview's center does. Changing a window to what it is, or changing an unknown id, does nothing.
- While the scale holds, only the window's own row moves sideways, by at most its new width plus the gap. No other preview moves up or down by more than its new height plus the gap. Both count its caption.
- An opening or a change arranges afresh only if the overview is empty, if nothing fits at any scale, or if it would otherwise break rule 13. It only fails for lack of room if that new overview is refused. Opening an id that's already there is a duplicate.
- If no cut of an overview's top-to-bottom order would fit, it has no best length, and doesn't count as under the floor.
- An enlarged preview may use any empty space, and not only the gap. It may touch another preview or caption, and its `bounds` may overlap another's. It never reaches past the near side of the next preview in its row.
- It never jumps around a corner. If another preview or caption is diagonally in its way, it slides along the side of it that it meets. So it can be hemmed in sooner, or be further off center, than a jump would allow.
- Its caption never passes through another preview or caption on its way down, but may slide off one and go on. A caption with no width or height isn't drawn, so only the area stops it, and it's in nothing's way. The same goes for such a preview, except that it keeps its place in its row.
- Each preview is enlarged as if it were the only one, so two that are enlarged at once may overlap.
