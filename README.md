# School Parking Stripes

A full-screen terminal program for laying out a school's parking lot. Draw the boundary, entrances,
trees, islands and aisles, and stalls fill in wherever they fit, with the accessible ones near the
school door. Save layouts, compare their counts, and print tape measurements for the painting crew.

The program warns of stalls that a car can't get to or can't leave, of too few accessible stalls and of
too many compact ones. Such a lot is still counted, and the map, the comparison and the sheet show the
warning with the count.

## Running it
Build it with `stet build`. It needs a terminal of 80 by 24 or more that shows braille characters.

    tmp/main tmp/lot.json

The file is made if it's missing, and every change is saved to it before the screen shows it. If that
fails, the screen says NOT SAVED. Press `?` for all the keys. The arrows or `hjkl` move 5 ft, or 50 ft
with Shift. For a first lot of 43 stalls, type:

| Keys | To |
|-|-|
| `b` `LLLL` `Kkkk` `b` | draw a boundary of 200 by 65 ft |
| `jjjjjjj` `e` | put an entrance on its east side |
| `a` `HHHH` Enter `e` | draw an aisle west, to a second entrance |
| `LLK` `d` | place the school door |

Then press `J` to get back on the aisle, and try `]` for another angle on its right. `s` saves a layout,
`c` compares them, and `p` shows the crew's sheet. A layout with a new name stays when you undo, so you
can try something, save it, and take it back with `u`. There's also a finished example:

    cp examples/maple-school.json tmp/maple.json
    tmp/main tmp/maple.json
    tmp/main tmp/maple.json --compare
    tmp/main tmp/maple.json --print Mixed

## Your town's sizes
`z` opens the sizes of the stalls and aisles, and the share of stalls that may be compact. They start as
common US ones, so check them against your local code. [NOTES.md](NOTES.md) has their ranges.

| Keys | To |
|-|-|
| Up and Down, or `k` and `j` | choose a size |
| Left and Right, or `h` and `l`, or `-` and `+` | change it by a step, and see the count follow |
| `u` and `U` | undo and redo |
| Esc or `z` | go back to the map |

An aisle's width is only enforced behind each counted stall. Elsewhere only an 8 ft lane is checked, so the
boundary, a tree or an island may narrow the aisle there with no warning. The sheet gives the width as drawn.

Each saved layout keeps its own sizes. On an aisle, `{` and `}` switch the driver's left and right side
between standard and compact. The map marks a compact stall with an orange `c`. In the comparison, a
layout that has too many is yellow, and its warning shows when you choose it.

To bring a saved layout to your sizes, enter them on the map, press `c`, choose the layout and press `z`.
That saves a copy of it with all twelve sizes of the drawing on the map, and leaves that drawing alone.
The copy of Mixed is called "Mixed resized". If a different layout has that name, you're asked before it's
replaced. Nothing is moved to suit the sizes, so the copy may have fewer stalls, or warnings of its own.

## Speed
A lot of 1,000 stalls is laid out again in about 50 ms. One that fills the whole drawing area, with
13,000, takes up to 10 s for each change. A long fence between the lot and the door can double those.
With the smallest sizes and every side compact, that area holds 18,700, and takes about 40 s.

Many trees between the door and the nearest room for accessible stalls take longer. With one every 20 ft
between the rows, a lot of 300 to 400 stalls takes up to 2 s, and one of 550 up to 3 s.

## The path to the door
A path is 3 ft wide, and leaves the lot once at most, wherever that makes its walk shortest. If the door
is in the lot, it may go out and come back. It bends around trees and islands, inside the lot and outside
it, so draw the building as an island. The map shows all of it. The sheet has a pin for every bend, and
one just before the path first reaches the boundary, which is its way out.

An opening of 4 ft or more is always found, and one under 3 ft is never used. Between those, the limit
is 3'6" for a path that has to turn into or out of the opening, and up to 4 ft if the opening is at the
edge of the lot or between two corners. A path that's already lined up with it needs only 3 ft.

## What's proved
Every stall is checked as it's added, and it's proved that none gets into a lot without these:
- It's beside an aisle of the drawing, and leans at that side's angle, to the inch.
- It's as wide and as long as the drawing's own sizes say for its kind. An accessible stall is 11 ft wide
  and has room for a whole standard one, and a side space is 5 ft wide.
- Unless it's accessible, it's compact on a compact side and standard on any other.
- It overlaps no other stall or side space, and no outline of an aisle, entrance, tree or island. The
  boundary doesn't cut into it.
- It has room to back out, along its stripes and as far into the aisle as its angle needs. No tree, island
  or edge of the boundary cuts into that ground.
- Its aisle is drawn as wide as the sizes say for one-way or two-way traffic. If that's more than the car
  needs, the rest of that width is clear too, all along the ground that it backs over.
- If it's angled, its aisle is one-way, and it leans the way that that aisle's traffic goes. Nothing checks
  the direction of a second aisle that's drawn over the first.
- If it's accessible, it shares a stripe with a side space, on the passenger's side if it's angled. An
  unbroken path runs from there to within 2 ft of the door, and its outline overlaps no stall, tree or
  island, inside the lot or outside it.
- If the boundary cuts into that path, the path first has a bend within 2 ft of the boundary, as its way out.

A lot with no stalls would meet all of those, so the tests have to show that stalls are found. It isn't
proved that a car can get to a stall and out again.

It's also proved that:
- Those checks are against the whole drawing: every edge of the boundary, tree, island, aisle and
  entrance, and the door. An island's outline has its four corners, and a tree's has its whole radius.
- The standard, compact, accessible and total counts are those of the checked stalls, and are never out of
  date. The sidebar, the sheet's heading and the comparison give those counts.
- A lot with more than its share of compact stalls has a warning, and so has one with too few accessible
  stalls. How many it needs is only tested.
- Changing a size changes no other, and a change that's refused changes none.
- Saving or deleting a layout changes no layout with another name, and opening one gives the drawing
  that was saved, under its own name.
- Each change is kept for undo, and what's undone can be redone, until you make a new change.
- Saving under a new name isn't a step for undo, and the layout stays when you undo or redo. The exception
  is a deleted layout's name: undoing that deletion brings back the earlier layout in its place.
- A resized copy is its layout in all but the sizes, which are those of the drawing on the map. Saving it
  changes neither that drawing nor any layout with another name. Asking for a copy is never enough to
  replace a saved layout. That you're then asked whether to replace it is only tested.
- After every key, either a save of all your finished work has succeeded, or the program has noted that
  it failed. That the screen then says NOT SAVED, and doesn't say "Saved", is only tested.

These proofs stop short of the keys and of what's in the file. It's only tested that each key does the
right one of these things, and that the file gives your work back.

## What's only tested
Random lots are inspected with separate geometry, at the first sizes and at random ones with compact
sides. Some are crooked, some have things all around the door, some are drawn on a grid, some wrap around
the school and some are mazes.
- That lots with the first sizes have the stalls and paths that they had before sizes could change.
- That each size has its range and step, that each angle goes by its own aisle's size, and that a row is
  no deeper than it needs to be. Every size of stall is tried at every angle.
- That the outlines of aisles, entrances and paths have the right sizes and places, that an inch along
  a slanting aisle is a true inch, and that a stall or a path is on the inner side of the boundary.
- That stalls appear wherever they fit. The count isn't promised to be the highest possible.
- That a car can get to every stall that isn't flagged, with the other stalls full.
- That one-way aisles that all lead away from the only entrance are flagged, however they overlap or fork,
  and that ones that lead on to another entrance aren't. A car beside an entrance's ground may turn out there.
- That trees and islands on an entrance's ground cut off no stall if they leave 8 ft clear, and do if they
  leave less. NOTES.md has the limits of that. Along an aisle, the lane's 8 ft is tested on examples alone.
- How many accessible stalls a lot needs, and that it has them. A random lot may be short only if no two
  neighboring standard stalls could make room for one with a way to the door.
- That they have the shortest walk to the door, and are where cars can reach. No such place may be a foot
  nearer, by the allowances in NOTES.md and one more stall's if the walk from it bends. For a place that's
  out of step with its row it's 3 ft, since the search doesn't try every inch, or 4 ft if it's also right
  against an earlier stall's path. Of 262,144 lots with random sizes, one needed that, at 3'5". In one
  other, the test asks a path to bend just to spare two stalls, which it needn't. A lot that's so cramped
  that its accessible stalls have to be packed in is tested for this on one example alone.
- That lots with many trees are counted in 3 s, and that the shortcut for them moves no stall or path. It
  assumes that a walk that has got 60 ft from its side space doesn't come back past it.
- That accessible stalls are found whenever they fit and have a way 4 ft wide. Mazes are built around one
  stall, two, or as many as two rows of up to 66 ft will take. The search doesn't try every arrangement,
  so it could still miss one in a lot that's unlike those.
- That a path is the shortest from its side space, by the same measure, and leaves the lot once at most.
  Its crossings of the boundary are checked as it's added, but counting them is only tested.
- That a shortage is blamed on the door just when trees and islands leave it no clear ground.
- That following the sheet puts every stripe within an inch of the plan, and that the sheet and the
  map's arrows give each aisle's direction. An aisle with no stalls isn't on the sheet.
- That the sheet labels each compact stall, states its sizes, and has no line over 80 characters.
- That a copy has the stalls and paths that keying in its sizes by hand gives, and that the comparison
  puts it in order, chooses it and gives both counts in its message.
- That undo and redo ask before they lose a saved layout, and that each screen with a count has its
  warnings.
- The keys, the screen and the file, including a failing disk and two people changing one file.
