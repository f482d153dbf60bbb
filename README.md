# School Parking Stripes

This is a full-screen terminal program for planning a school's parking lot before it's repaved. You draw
the boundary, entrances, trees, islands and aisles, and stalls fill in wherever they fit, with the
accessible ones near the school door. You can save several layouts, compare their counts, and print tape
measurements for the painting crew.

The program warns of stalls that a car can't get to or can't leave, of too few accessible stalls and of
too many compact ones. Such a lot is still counted, and the map, the comparison and the sheet show the
warning with the count.

## Laying out a lot
You need a terminal of 80 by 24 or more that shows braille characters. Build the program, and start it on
a new file:

    stet build
    tmp/main tmp/lot.json

The arrows or `hjkl` move the cursor 5 ft, or 50 ft with Shift, and `?` shows all the keys. Type these for
a first lot of 43 stalls:

| Keys | To |
|-|-|
| `b` `LLLL` `Kkkk` `b` | draw a boundary of 200 by 65 ft |
| `jjjjjjj` `e` | put an entrance on its east side |
| `a` `HHHH` Enter `e` | draw an aisle west, to a second entrance |
| `LLK` `d` | place the school door |

Every change is saved to the file before the screen shows it. If that fails, the screen says NOT SAVED.

## Comparing layouts
Now save that lot as a layout, try another angle, and compare the two:

| Keys | To |
|-|-|
| `s` `Square` Enter | save the drawing as Square |
| `J` `]` | go back to the aisle, and turn the stalls on its right to 75° |
| `s` `Angled` Enter | save that as Angled |
| `c` | compare them |
| `q` `q` | go back to the map, and quit |

In the comparison, Enter opens the chosen layout. A layout with a new name stays when you undo, so you can
try something, save it, and take it back with `u`. You can also compare from the command line:

    $ tmp/main tmp/lot.json --compare
    Layout  Stalls  Accessible  Needed  Cut off  Angles  Compact  Standard size
    Square      43           2       2        0  90            0  9'0" by 18'0"
    Angled      40           2       2        0  75/90         0  9'0" by 18'0"

## Printing for the crew
On the map, `p` shows the crew's sheet for the drawing. Then `w` writes it to crew-sheet.txt, or to the
file that you named with `--sheet`. You can also print the sheet of a saved layout, which begins like this:

    $ tmp/main tmp/lot.json --print Square
    STRIPING SHEET: Square
    43 stalls: 41 standard and 2 accessible

For a larger example, open a copy of Maple School, which has the layouts Mixed, Sixty and Square:

    cp examples/maple-school.json tmp/maple.json
    tmp/main tmp/maple.json

## Your town's sizes
`z` opens the sizes of the stalls and aisles, and the share of stalls that may be compact. They start as
common US ones, so check them against your local code. [NOTES.md](NOTES.md) has their ranges.

| Keys | To |
|-|-|
| Up and Down, or `k` and `j` | choose a size |
| Left and Right, or `h` and `l`, or `-` and `+` | change it by a step, and see the count follow |
| `u` and `U` | undo and redo |
| Esc or `z` | go back to the map |

Each saved layout keeps its own sizes. On an aisle, `{` and `}` switch the driver's left and right side
between standard and compact. The map marks a compact stall with an orange `c`. In the comparison, a
layout that has too many is yellow, and its warning shows when you choose it.

To bring a saved layout to your sizes, enter them on the map, press `c`, choose the layout and press `z`.
That saves a copy of it with all twelve sizes of the drawing on the map, and leaves that drawing alone.
The copy of Mixed is called "Mixed resized". If a different layout has that name, you're asked before it's
replaced. Nothing is moved to suit the sizes, so the copy may have fewer stalls, or warnings of its own.

## The path to the door
A path is 3 ft wide, and leaves the lot once at most, wherever that makes its walk shortest. If the door
is in the lot, it may go out and come back. It bends around trees and islands, inside the lot and outside
it, so draw the building as an island. The map shows all of it. The sheet has a pin for every bend, and
one just before the path first reaches the boundary, which is its way out.

An opening of 4 ft or more is always found, and one under 3 ft is never used. Between those, the limit
is 3'6" for a path that has to turn into or out of the opening, and up to 4 ft if the opening is at the
edge of the lot or between two corners. A path that's already lined up with it needs only 3 ft.

## Limits
- An aisle's width is only enforced behind each counted stall. Elsewhere only an 8 ft lane is checked, so
  the boundary, a tree or an island may narrow the aisle with no warning. The sheet gives the width as drawn.
- Beyond an entrance's ground, a median down the middle of an aisle blocks it. An aisle down each side
  clears the warning.
- There's no warning for opposite one-way aisles on the same pavement, or for an entrance that's walled
  off outside the lot.
- The first accessible stall may leave the next one room only where cars can't reach, and one in a compact
  row may cost the row behind several stalls.
- The sheet may send the tape through an island, or measure from a very short edge. It leaves out an aisle
  with no stalls. Its step 3 means a stripe from a mark on one chalk line to the same mark on the other.
- Work that's NOT SAVED is lost if rescued-lot.json already exists and the terminal is closed.

## Speed
A lot of 1,000 stalls is laid out again in about 50 ms. One that fills the whole drawing area, with
13,000, takes up to 10 s for each change. A long fence between the lot and the door can double those.
With the smallest sizes and every side compact, that area holds 18,700, and takes about 40 s.

Many trees between the door and the nearest room for accessible stalls take longer. With one every 20 ft
between the rows, a lot of 300 to 400 stalls takes up to 2 s, and one of 550 up to 3 s.

## What's proved
Every stall is checked as it's added, and it's proved that none gets into a lot without these:
- It's beside an aisle of the drawing, and leans at that side's angle, to the inch.
- It's as wide and as long as the drawing's own sizes say for its kind. An accessible stall is 11 ft wide
  and has room for a whole standard one, and a side space is 5 ft wide.
- Unless it's accessible, it's compact on a compact side and standard on any other.
- It overlaps no other stall or side space, and no outline of an aisle, entrance, tree or island. The
  boundary doesn't cut into it.
- It has room to back out, along its stripes and as far into the aisle as its angle needs. No tree, island
  or edge of the boundary cuts into that ground.
- Its aisle is drawn as wide as the sizes say for one-way or two-way traffic. If that's more than the car
  needs, the rest of that width is clear too, all along the ground that it backs over.
- If it's angled, its aisle is one-way, and it leans the way that that aisle's traffic goes. Nothing checks
  the direction of a second aisle that's drawn over the first.
- If it's accessible, it shares a stripe with a side space, on the passenger's side if it's angled. An
  unbroken path runs from there to within 2 ft of the door, and its outline overlaps no stall, tree or
  island, inside the lot or outside it.
- If the boundary cuts into that path, the path first has a bend within 2 ft of the boundary, as its way out.

A lot with no stalls would meet all of those, so the tests have to show that stalls are found. It isn't
proved that a car can get to a stall and out again.

It's also proved that:
- Those checks are against the whole drawing: every edge of the boundary, tree, island, aisle and
  entrance, and the door. An island's outline has its four corners, and a tree's has its whole radius.
- The standard, compact, accessible and total counts are those of the checked stalls, and are never out of
  date. The sidebar, the sheet's heading and the comparison give those counts.
- A lot with more than its share of compact stalls has a warning, and so has one with too few accessible
  stalls. How many it needs is only tested.
- Changing a size changes no other, and a change that's refused changes none.
- Saving or deleting a layout changes no layout with another name, and opening one gives the drawing
  that was saved, under its own name.
- Each change is kept for undo, and what's undone can be redone, until you make a new change.
- Saving under a new name isn't a step for undo, and the layout stays when you undo or redo. The exception
  is a deleted layout's name: undoing that deletion brings back the earlier layout in its place.
- A resized copy is its layout in all but the sizes, which are those of the drawing on the map. Saving it
  changes neither that drawing nor any layout with another name. Asking for a copy is never enough to
  replace a saved layout. That you're then asked whether to replace it is only tested.
- After every key, either a save of all your finished work has succeeded, or the program has noted that
  it failed. That the screen then says NOT SAVED, and doesn't say "Saved", is only tested.

These proofs stop short of the keys and of what's in the file. It's only tested that each key does the
right one of these things, and that the file gives your work back.

## What's only tested
The tests draw random lots of several kinds, at the first sizes and at random ones, and measure the results
with geometry of their own. Their allowances and rare exceptions are explained beside them. They show that:
- Stalls appear wherever they fit, though the count isn't promised to be the highest possible.
- Each size has its range and step, each angle goes by its own aisle's size, and no row is deeper than it
  needs to be.
- The outlines of aisles, entrances and paths have the right sizes and places, an inch along a slanting
  aisle is a true inch, and stalls and paths are on the inner side of the boundary.
- A car can get to every stall that isn't flagged, and one-way aisles with no way out are flagged. What
  stands in an entrance cuts stalls off only if it leaves less than 8 ft clear.
- A lot gets the accessible stalls that it needs, whenever they fit and have a way to the door that's 4 ft
  wide. The search doesn't try every arrangement, so it could miss one in a lot that's unlike those tested.
- Accessible stalls are where cars can reach, and have the shortest walk to the door, by the allowances in
  NOTES.md. Each path takes the shortest way from its side space, and leaves the lot once at most.
- A shortage is blamed on the door just when trees and islands leave it no clear ground.
- A lot with many trees is counted in 3 s, and the shortcut for such lots moves no stall or path.
- Following the sheet puts every stripe within an inch of the plan. The sheet labels each compact stall,
  states its sizes and fits 80 columns, and both it and the map give each aisle's direction.
- A resized copy has the stalls and paths that keying in its sizes by hand gives.
- Undo and redo ask before they lose a saved layout, and each screen with a count has its warnings.
- The keys, the screen and the file work as described, even with a failing disk or two people changing
  one file.
- A fixed set of 160 lots keeps exactly the same stalls and paths from one version to the next.

To check a change, run `stet prove` and `stet test --scripts`. [AGENTS.md](AGENTS.md) says where things are
in the code, and [NOTES.md](NOTES.md) has the rules.
