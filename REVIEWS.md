# Reviews
Of the bugs below, only the later review's fourth is still there. The owner chose to leave it, and the points
under "For the owner to decide".

## 2027-01-09, at a8eda71
Four more bugs. The code is the same as at the review below, so its two are still open. Type keys into a new
file unless a case names one. The spaces only group them. Bugs 1 and 2 use the trees.json that this writes:

```python
import json
p = lambda x, y: {"x": int(x * 12), "y": int(y * 12)}
lot = {"corners": [p(0, 0), p(400, 0), p(400, 531), p(0, 531)], "entrances": [p(12, 0), p(388, 0)],
  "door": p(193, 465), "islands": [{"from": p(181, 465), "to": p(203, 515)}],
  "trees": [{"at": p(x, y)} for y in range(59, 531, 59) for x in range(40, 370, 20)],
  "aisles": [{"from": p(12, y + 29.5), "to": p(388, y + 29.5), "left": "deg60", "right": "deg60"}
             for y in range(0, 531, 59)] + [{"from": p(x, 0), "to": p(x, 531)} for x in (12, 388)]}
json.dump({"draft": {}, "layouts": {"Trees": lot}}, open("trees.json", "w"))
```

### 1. A layout is lost after the screen has said that it's saved
Run `tmp/main trees.json`. Type `bLLLLKkkkb jjjjjjje aHHHH` Enter `e LLKd`, and then `sNew` Enter. The screen
says "Saved as New. Press c to compare layouts." Press `c` at once, as I did after 0.15 s. The program is now
busy counting, and doesn't answer Ctrl-C. Wait 10 s, and close the terminal.

- **Right answer:** New is in the file. Rule 7 says that a saved layout is never lost without a word, and
  README.md that every change is saved.
- **The program:** leaves a file that has only Trees. It showed no NOT SAVED, and wrote no rescued-lot.json.
  With a pause of 1 s before `c`, New is kept.

It doesn't take bug 2. With five saved layouts that fill the drawing area, at the speed that README.md gives,
the same `s` and `c` lost New when I closed the terminal a second later.

### 2. A lot of 316 stalls takes nearly five minutes to count
Run `tmp/main trees.json --compare`. The lot is 400 by 531 ft, with nine 60° aisles and a tree every 20 ft
between the rows. The door is in a building of 22 by 50 ft, which stands across the last aisle.

- **Right answer:** seconds at most. README.md gives 50 ms for 1,000 stalls, and 10 s for 13,000. With the
  building's far wall at 490 ft in place of 515, this lot takes 0.03 s.
- **The program:** takes 290 s, and `c` freezes the screen while it counts. With the door outside the lot, at
  `p(193, 540)`, it takes 74 s.

A lot with no warnings can be slow too. One of 400 by 600 ft, with ten 90° aisles, such trees, no building and
its door at 110 ft east and 285 ft north, has 389 stalls and takes 60 s. Of about 2,900 lots with a tree every
20 or 30 ft, and a door inside the lot or on its edge, 23 took over 10 s.

### 3. Every stall is said to be cut off, though cars can drive straight in
Type `bLLLLKkkkb jjjjjjj aHHHH` Enter `LLKd Jjjjjjj e`. That's 39 stalls and no warning, with an entrance in the
middle of the south side. Now type `2h illK` Enter, which puts a median of 2 by 10 ft in that entrance.

- **Right answer:** no warning. There are 11 ft of clear ground on each side of the median, all the way to the
  aisle, and NOTES.md asks only for an 8 ft lane that comes straight in.
- **The program:** says "No way in or no way out for 39 stalls", and `--compare` has 39 cut off.

One tree does it too, at 107 ft east and 3 ft north, though that leaves 15 of the entrance's 24 ft clear.

### 4. An accessible stall goes where cars can't reach, though there's room where they can
Type `bLLLLKKkkkkkkb HHhhhhhhe HhhhhJkkkke aLllll` Enter `[[[[[ ]]] akkkkkk` Enter `[[[[[ ]]]]] Jjjhhd JkkHll`
`aLLLllllll` Enter. Aisle 1 has a short 45° row that cars can reach, aisle 3 is joined to nothing, and the
door is on the open ground between them. The lot needs two accessible stalls.

- **Right answer:** both are on aisle 1. NOTES.md says that they go where cars can't reach only as a last
  resort. Both do fit there, as `HHHKjjd` shows by moving the door 10 ft west.
- **The program:** puts one on aisle 1 and the other on aisle 3. It warns of 39 stalls with no way in, but says
  "2 accessible, needs 2", and only the map shows that one of the two is among them.

### For the owner to decide
- The sheet can send the tape through the school. Type `bLLLLKKb Jjjjje aHHHH` Enter `Lhh kkkkkk iLLllllK` Enter
  `Jhh Hd p`. The building is an island that juts into the lot, as README.md says to draw it. Both pins of the
  path are measured from a spot inside it, and all four of their checks go through it. The south edge is clear.
- Step 3 of the sheet says to "paint a stripe centered between each pair of marks". It means a mark on each
  chalk line. But the table's columns are Mark, Next mark and Between them, so a crew could read it as a stripe
  down the middle of each stall.
- On a curved boundary, a pin may be squared off a very short edge. I saw an offset of 20'11" from an edge of
  5'3", so an inch of error in one corner would move the pin by 4 inches.

### Tried, with no bug found
- 4,500 other generated lots of up to 600 by 660 ft, for panics and time, with rounded corners, medians, hedges,
  fences with narrow gates and compact rows. None panicked, and the slowest two took about 10 s.
- Saving and printing layouts with 17 odd names, such as `--compare`, `Draft`, quotes, joined emoji and Persian.
- Files with a repeated layout, a misspelled field, a fraction or nothing in them, which are all refused, and
  with a byte-order mark, which is read. A missing folder is reported and rescued, and permissions are kept.
- Terminals from 1 by 1 to 300 by 90, three warnings and all five angles at 80 by 24, pasted text, and Ctrl-Z.

## 2027-01-08, at 0f68288
Two bugs. Type each case's keys into a new file. The spaces only group them.

### 1. An aisle is narrower than the town's minimum, and the sheet says that it meets it
Type `bLLLL 2KKKKkk b Jje 3aHHHH` Enter `e LLKd`. That's a lot of 200 by 42 ft, with a two-way aisle at
31 ft north. Then type `z jjjjjjjjj llll z`, which makes the narrowest two-way aisle 26 ft.

- **Right answer:** no stalls, or a warning. An 18 ft row and a 26 ft aisle need 44 ft, and the lot has 42.
  Rule 11 says that every aisle is at least as large as the sizes say.
- **The program:** counts 21 stalls, with no warning on the map, in `--compare` or on the sheet. The sheet
  says `The aisle is 26'0" wide and two-way`, though there are 24 ft from the stalls to the boundary.

One-way aisles do it too. Type `bLLLL 2KKKkkkkk b 3je aHHHH` Enter `e LLKd J [[[ ]]]`, and set the
narrowest one-way aisle to 20 ft, as for a fire lane. There are 11 stalls and no warning. The sheet says
that the aisle is 20'0" wide, and only 15 ft of it is in the lot.

### 2. Stalls with no way out aren't flagged when two one-way aisles overlap
Type `bLLLLKkkkb jjjjjjje aHHHH` Enter `LLKd J [[[ ]]]`. A one-way aisle runs west from the only entrance
to a dead end, and the program rightly says "No way in or no way out for 23 stalls". Now type
`LL aHHHHk` Enter `[[[ ]]]`. That adds a second one-way aisle from the same entrance, which also runs west,
and ends 5 ft north of the first.

- **Right answer:** the warning stays. All the traffic still goes away from the only entrance, and NOTES.md
  says that a stall is cut off unless a lane leads back to one.
- **The program:** counts 23 stalls with no warning on the map or the sheet, and `--compare` has 0 cut off.

The warning also goes if the second aisle is the same as the first, but 6 inches farther west. In a deeper
lot, where the two dead ends fork until they're 25 ft apart, only 14 of the 24 stalls are flagged.

### For the owner to decide
I saw each of these. The rules allow them, or don't speak of them, but they could hurt a user.
- Two islands can pinch a 24 ft two-way aisle to 8 ft, on the only way to 33 stalls, with no warning. That
  meets the rule on the 8 ft lane, but not a town's minimum. Should rule 11 hold where there are no stalls?
- Two one-way aisles can go opposite ways on the same 14 ft of pavement, with no warning, and each counts as
  the other's way out. To see it, add `HH aLLLL` Enter `[[[ ]]]` as the second aisle of bug 2.
- An entrance still counts as open when an island just outside the boundary walls it off. README.md tells
  the planner to draw the building as an island.
- An aisle with no stalls isn't on the sheet. So the crew isn't told that aisles 1 and 4 of Maple School's
  Mixed are one-way, or which way they go.
- If the file can't be saved, an earlier rescued-lot.json exists, and the terminal is closed, the unsaved
  work is lost. NOT SAVED is on the screen until then.

### Tried, with no bug found
- Copies: `z` twice, `z` after the sizes change again, other keys during its question, bursts of keys, undo
  and redo of a replaced copy, deleting every layout and getting them back, and a long name in mixed scripts.
- Files that were linked, cut short or replaced in use, and closing the terminal just after a copy.
- 20,000 random lots at random sizes, some crooked or curved, with compact sides. I rebuilt each from its
  printed sheet with separate geometry, and checked the count, overlaps, backing room, direction, side
  spaces and paths. Nothing was off by more than rounding to the inch explains. The slowest took 0.4 s.
- Rule 8, by brute force, on 450 lots with no trees or islands that had "no room" for any accessible stall.
  Only two had room, and in both the door was drawn on that very ground.
- Fenced, enclosed and distant doors among 112 trees, and compact lots of 2,100 stalls. None was slow.
- The lot that fills the whole drawing area, by slow/largest_lot.sh, which passes in 50 s.
