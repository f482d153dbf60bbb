# Notes

## Rules that must always hold
These hold at all allowed sizes, and for compact stalls too.

1. Every counted stall lies wholly inside the lot, and overlaps no other stall, aisle, tree, island or entrance.
2. Every stall is at least as large as its own layout's sizes say, and has enough clear aisle behind it to back out. There, the aisle is also clear for the narrowest two-way or one-way width, whichever it is. Elsewhere only the 8 ft lane has to be clear.
3. Angled stalls face the way that the aisle's traffic goes.
4. Stalls with no way in or out are always flagged, and an obstacle that leaves an entrance 8 ft clear cuts off none. A change from one one-way aisle to another never takes a car back against their traffic. This rule has two limits:
   - Beyond an entrance's ground, a median down the middle of an aisle blocks it. An aisle down each side clears the warning.
   - There's no warning for opposite one-way aisles on the same pavement, or for an entrance that's walled off outside the lot.
5. Every accessible stall has its striped side space, and a path from there to the door. The path overlaps no stall, tree or island, inside the lot or outside it, and leaves the lot once at most.
6. The program never says that there's no room with a path to the door while the missing accessible stalls would fit, and have a way to it that's 4 ft wide.
7. No accessible stall has a longer walk than it would have at another place where it fits and cars can reach, beyond the allowances below. A walk is measured from the middle of the side space all the way to the door. In a rare lot it may be a few feet longer, 4 ft at most, than from a place that's out of step with its row and right against an earlier stall's path, since the search doesn't try those.
8. A crew that follows the tape measurements paints the stalls that were counted. No compact stall is ever counted or painted as a standard one.
9. A saved layout comes back as it was saved. It's never lost or changed without a word, and nor is other work. Once the screen says that a layout is saved, it's in the file. So is any other change that the screen has shown, or else the screen says NOT SAVED.
10. A resized copy has exactly the stalls and paths that opening its layout and entering the same sizes by hand would give. Making it doesn't change the drawing on the map, even if that isn't saved.

## Other rules

### Sizes
| Size | At first | Range | Step |
|-|-|-|-|
| Standard stall's width | 9'0" | 8'0" to 10'0" | 1" |
| Its length | 18'0" | 16'0" to 20'0" | 1" |
| Compact stall's width | 8'0" | 7'6" to the standard's | 1" |
| Its length | 16'0" | 15'0" to the standard's | 1" |
| Aisle behind 90°, 75°, 60°, 45° and 30° | 24, 22, 18, 14, 12 ft | from 20, 18, 14, 11, 11 ft, to 30 ft | 6" |
| Narrowest two-way aisle | 24 ft | 20 to 30 ft | 6" |
| Narrowest one-way aisle | 12 ft | 11 to 30 ft | 6" |
| Most stalls that may be compact | 25% | 0 to 100% | 1% |

- A change that would put any size outside its range is refused, with the reason. A file with such a size, or with one between two steps, is a bad file. A file with no sizes has the first ones.
- Sizes belong to the drawing. Each change of one is a step for undo, and they outlast a new boundary.

### The drawing
- The drawing area reaches 1,000 ft each way from where the cursor starts in a new file, in whole inches.
- A new boundary replaces the old one. While a boundary runs into itself, the lot has no stalls.
- A tree keeps an octagon clear, 4 ft from its trunk at first and 1 ft at least. An island is a rectangle that's square to the compass.
- An entrance is two-way, and keeps clear ground that's as wide as the narrowest two-way aisle, and 3 ft deeper than a standard stall is long. If it or the boundary is moved, it opens the nearest point of the boundary.
- An aisle is straight, as wide as its needier side asks, and no less than the narrowest one-way or two-way aisle. Any angled side makes it one-way, in the direction that it was drawn.

### Rows
- Rows fill from the start of their aisle. Where two want the same ground, the aisle that was drawn first has it.
- A row is just deep enough to hold its stall's rectangle: length × sin + width × cos. A stall's frontage is width / sin. Both round up to the inch. A stripe ends on a whole inch too, and at a few sizes, at 30° or 60°, the row needs one inch more for that.
- Stalls are parallelograms, so the heads of two angled rows don't interlock.
- A car backs out along its stripes, so an angled row starts a little way down its aisle.
- The width that rule 2 keeps clear is measured square across from the stall's mouth, and from all the ground that its car backs over. A side space needs it too.
- A compact side needs the same aisle behind it as a standard one. It stays compact at every angle, even while it has no stalls, and stays with its ground when the aisle is reversed.
- The share of compact stalls is taken of all counted stalls, and rounded down.

### Where cars can reach
- A stall is cut off unless an 8 ft lane down the middle of the aisles leads to it from an entrance, and back to one. The lane comes straight in, anywhere across the entrance's opening, and then goes straight to an aisle that touches the entrance's ground. It keeps inside the lot, and off trees, islands and any ground where a stall could go.
- To get around a tree or an island on an entrance's ground, the lane may come 4 ft farther in, and a car may go either way on that ground. Beyond it, and square behind a stall, whatever stands in the middle of an aisle blocks its lane.
- Aisles are joined wherever the lane of one reaches the pavement of the other. Between one-way aisles a car only changes going forward, unless they head 135° or more apart. Then each may be the other's way back.

### Accessible stalls
- How many a lot needs is from the 2010 ADA Standards, table 208.2. Compact stalls count toward that.
- They're never compact, and are as deep as a standard row at their angle. They may go in a compact row wherever that depth fits, even on ground that the row behind would have had.
- Two square ones may share a side space. An angled one has its own.
- They go where the walk to the door is shortest, after allowing 20 ft for each stall that a path displaces, 20 ft for a side space that isn't shared, and 9 ft for one that's out of step with its row. In an angled compact row, one that's in step may start an inch after the stall before it. A path needn't bend just to spare a standard stall.
- The nearest are placed first, and each goes where cars can't reach only as a last resort. They don't move when a later path clears standard stalls from a shorter way.
- A path may cross or follow an aisle, even behind parked cars.
- A foot outside the lot counts the same as a foot inside. A path has left the lot when its middle has, so its side may brush the boundary. Outside, all ground is open but for the trees and islands that are drawn.
- A path ends on clear ground that's 3'6" across. If trees and islands leave none within 2 ft of the door, as they do inside a wall or in the very corner where two meet, a shortage is blamed on the door and not on a lack of room.

### Saved layouts
- A saved layout is a snapshot. Saving over one, opening one and deleting one are steps for undo, until the program ends. Saving under a new name drops nothing that can be redone. An undo or a redo asks first if it would remove or change a saved layout.
- A deleted layout's name is new again. If it's reused, undoing the deletion asks before it brings back the earlier layout.
- A resized copy is saved like any other layout, so it's a step for undo only if its name was taken. A copy of "Mixed resized" is "Mixed resized resized". There's no copy of a layout that has the drawing's twelve sizes already.
- In the comparison, layouts with the same count are in the order that they were first saved.
- If several saved layouts are the same as the drawing, the sidebar and the sheet name the one that was last saved or opened. A copy that differs from the drawing doesn't count as that.

### The file and the sheet
- While the file can't be written, the program keeps trying. If it succeeds before the next key, the screen then says that the layout is saved.
- A file that someone else has changed meanwhile isn't overwritten. Work that can't be saved at the end goes to rescued-lot.json, or is printed if that fails too, and the exit code is 1.
- On the sheet, a row with two depths is in parts, each with its own pins and marks. The sheet lists only the sizes that its layout uses, and no line of it is over 80 characters.
- Writing the sheet replaces an earlier sheet or an empty file, but nothing else.
