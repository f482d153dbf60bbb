# Reviews

## 2027-01-08, at 0f68288
Two bugs. Type each case's keys into a new file. The spaces only group them.

### 1. An aisle is narrower than the town's minimum, and the sheet says that it meets it
Type `bLLLL 2KKKKkk b Jje 3aHHHH` Enter `e LLKd`. That's a lot of 200 by 42 ft, with a two-way aisle at
31 ft north. Then type `z jjjjjjjjj llll z`, which makes the narrowest two-way aisle 26 ft.

- **Right answer:** no stalls, or a warning. An 18 ft row and a 26 ft aisle need 44 ft, and the lot has 42.
  Rule 11 says that every aisle is at least as large as the sizes say.
- **The program:** counts 21 stalls, with no warning on the map, in `--compare` or on the sheet. The sheet
  says `The aisle is 26'0" wide and two-way`, though there are 24 ft from the stalls to the boundary.

One-way aisles do it too. Type `bLLLL 2KKKkkkkk b 3je aHHHH` Enter `e LLKd J [[[ ]]]`, and set the
narrowest one-way aisle to 20 ft, as for a fire lane. There are 11 stalls and no warning. The sheet says
that the aisle is 20'0" wide, and only 15 ft of it is in the lot.

### 2. Stalls with no way out aren't flagged when two one-way aisles overlap
Type `bLLLLKkkkb jjjjjjje aHHHH` Enter `LLKd J [[[ ]]]`. A one-way aisle runs west from the only entrance
to a dead end, and the program rightly says "No way in or no way out for 23 stalls". Now type
`LL aHHHHk` Enter `[[[ ]]]`. That adds a second one-way aisle from the same entrance, which also runs west,
and ends 5 ft north of the first.

- **Right answer:** the warning stays. All the traffic still goes away from the only entrance, and NOTES.md
  says that a stall is cut off unless a lane leads back to one.
- **The program:** counts 23 stalls with no warning on the map or the sheet, and `--compare` has 0 cut off.

The warning also goes if the second aisle is the same as the first, but 6 inches farther west. In a deeper
lot, where the two dead ends fork until they're 25 ft apart, only 14 of the 24 stalls are flagged.

### For the owner to decide
I saw each of these. The rules allow them, or don't speak of them, but they could hurt a user.
- Two islands can pinch a 24 ft two-way aisle to 8 ft, on the only way to 33 stalls, with no warning. That
  meets the rule on the 8 ft lane, but not a town's minimum. Should rule 11 hold where there are no stalls?
- Two one-way aisles can go opposite ways on the same 14 ft of pavement, with no warning, and each counts as
  the other's way out. To see it, add `HH aLLLL` Enter `[[[ ]]]` as the second aisle of bug 2.
- An entrance still counts as open when an island just outside the boundary walls it off. README.md tells
  the planner to draw the building as an island.
- An aisle with no stalls isn't on the sheet. So the crew isn't told that aisles 1 and 4 of Maple School's
  Mixed are one-way, or which way they go.
- If the file can't be saved, an earlier rescued-lot.json exists, and the terminal is closed, the unsaved
  work is lost. NOT SAVED is on the screen until then.

### Tried, with no bug found
- Copies: `z` twice, `z` after the sizes change again, other keys during its question, bursts of keys, undo
  and redo of a replaced copy, deleting every layout and getting them back, and a long name in mixed scripts.
- Files that were linked, cut short or replaced in use, and closing the terminal just after a copy.
- 20,000 random lots at random sizes, some crooked or curved, with compact sides. I rebuilt each from its
  printed sheet with separate geometry, and checked the count, overlaps, backing room, direction, side
  spaces and paths. Nothing was off by more than rounding to the inch explains. The slowest took 0.4 s.
- Rule 8, by brute force, on 450 lots with no trees or islands that had "no room" for any accessible stall.
  Only two had room, and in both the door was drawn on that very ground.
- Fenced, enclosed and distant doors among 112 trees, and compact lots of 2,100 stalls. None was slow.
- The lot that fills the whole drawing area, by slow/largest_lot.sh, which passes in 50 s.
