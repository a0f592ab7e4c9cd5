# Reviews

## 2027-01-06, at 7207f86

One bug was found. Lengths are in centimeters, "at 0, 60" means 0 from left and 60 from top, and
pieces face down unless it says otherwise.

### Bug: a long "Left out" notice is cut off, so a piece leaves a saved arrangement untold

**Input,** in an 80 × 24 terminal:
1. Start a plan of `500 x 400`, with a door 80 wide in wall 1, 20 from the corner.
2. Add a Bookcase, Sideboard, Wardrobe, Chest of drawers, Dressing table and Armchair, each 70 × 40,
   and slide them into a row against the bottom wall. Add a Piano of 150 × 60, in the middle.
3. Save "Sofa by the window 1", and so on up to "Sofa by the window 7".
4. Slide the Piano to the right wall, save "Sofa by the window 8", and slide it 100 back.
5. Press `w`, and change the walls to `499 x 399`.

**Right answer:** I'm told that the Piano is left out of "Sofa by the window 8". Rule 8 in NOTES.md
says of a piece in any arrangement, "It stays, or I'm told that it's left out." README.md agrees.

**What it did:** the notice fills the screen, and stops at `Armchair in "Sofa by the window 2",
Armchai…`. It never names the Piano, and "u undoes it" is cut off too. PgDn doesn't scroll it, but
clears it, as any key does. The sidebar then shows the Piano as "reachable", and after `q` its place
in that arrangement is gone from the file.

### For the owner to decide

Each of these follows a written rule or limit, so none is counted as a bug.
1. **A side that's nearly all covered is "reachable".** In `400 x 300`, a Wardrobe of 200 × 60 is at
   0, 0, with no working space given, and a Chest of 170 × 50 is flat against it at 0, 60. It says
   "Nothing is blocked." So it does with that Chest 1 cm in front of a sliding closet 200 wide.
   Should more of a side have to be clear?
2. **One mark that has to wait can send another to the very end.** In `600 x 150`, with a door 80
   wide in wall 3, 260 from the corner, a Desk of 120 × 60 is at 0, 0. A Piano of 100 × 60 is at
   150, 0, facing right, and a Bed of 90 × 200 that comes apart is at 400, 0, facing left. With just
   the Bed marked, it's first. Mark the Piano too, and the order is Desk, Piano, Bed, although the
   Bed is in nobody's way. Should it stay first?
3. **The list doesn't always say that the order gave way,** as the open question in NOTES.md might
   suggest. It's silent when only unmarked pieces change places. Marked pieces can also be forced to
   change places with each other, and it then names only the unmarked piece between them.
4. **Marks can turn an answer into "not checked".** A 12 × 10 m room had 30 benches, a sofa that's
   stuck at the doorway, and 8 chests that fill the passage to the door. It was answered in 0.3 s.
   With the chests marked, it took 11 s, said "not checked", and no longer told of the sofa. A like
   plan of 6 × 4.5 m went from 0.1 to 1.8 s, so marks can cost far more than twice the time. Should
   what's stuck still be shown?
5. **A piece that comes apart needs no way in at all.** In `100 x 400`, with a ceiling of 240 and
   all of wall 3 as the door, a Wardrobe of 100 × 60 and 240 high is at 0, 250. A Bed that comes
   apart is behind it. The list is Wardrobe, Bed and "Nothing is stuck", though the Wardrobe seals
   the room. The Bed is reported as cut off. Should parts go in ahead of what seals them off?

The limits that you've already accepted were tried too, and held no surprise: pinches with a wall
just outside the door, a hall closed off by wings, and which wall moves when a room is widened.

### What else was tried, on the built program
- 8,000 small, crowded plans in six shapes of room, each printed with and without marks. Marks never
  changed what's stuck or anything above the list. Unless the list named a piece brought in early,
  the marked ones came first, in the order that they have alone.
- 500 rooms of up to 6 × 5 m with up to 15 pieces of real sizes. All were checked. The slowest took
  3 s, or 7.5 s with marks. The largest room with 100 small pieces, half of them marked, took 2 s.
- The pinches in 4,000 such rooms, by printing again for a person just narrower and just wider than
  each gap that was named. None was contradicted.
- 300 sessions of 250 random key presses, in terminals from 1 × 1 to 200 × 50. None panicked, and
  each file opened again.
- Marking and undoing it, a marked piece changed to a rug and back, deleting an arrangement and
  undoing it, a list longer than the screen, twelve walls, and a name in Persian with emoji.
- Ctrl-C, signals and a closed terminal straight after a change. A file that's empty, cut short,
  doubled, replaced while open, or deleted behind a link, and a printout piped back in as a plan.
  No work was lost, and no other file was overwritten.

## 2027-01-06, a second review, at cd73763

Two more bugs were found. Lengths and places are written as above.

### Bug: closing the terminal during a long comparison loses an arrangement that was just saved

**Input:**
1. Start a plan of `600 x 500`, with a door 80 wide in wall 3, 260 from the corner.
2. Add six sofas, each 240 × 90 and 70 high, and leave them where they land.
3. Save 20 arrangements, so that `c` takes about 14 s. The screen doesn't change while it works.
4. Save one more, "Best". At `Saved as "Best". Press c to compare.`, press `c` at once.
5. Two seconds later, close the terminal, as if the program had hung.

**Right answer:** "Best" is in the file. I was told that it was saved, the help says "the file is
saved as you go", and rule 7 in NOTES.md says "My plan comes back as I left it".

**What it did:** the program ended 5 s later, and "Best" wasn't in the file. With `c` pressed 0.4 s
after Enter, that happened in 6 tries of 10. It was also lost with `p` in place of `c`, and with
SIGTERM in place of closing, which printed "stopped: the grace period after a signal ran out". It
was kept when I waited 1.2 s before `c`, or used Ctrl-C, which waits for the comparison to end.

### Bug: wall numbers run together in the door's form, so the door's wall can't be read

**Input,** in an 80 × 24 terminal: start a plan with a chimney breast and a recess for the door,
`right 130, down 30, right 120, up 30, right 150, down 400, left 300, down 20, left 80, up 20, left 20`.
The door's form opens, and asks for "The wall's number on the plan."

**Right answer:** I can read that the back of the recess, which is 80 long, is wall 9.

**What it did:** the bottom of the plan is `█1119██8█████7█████████`, so that wall reads as "1119",
and there's no 10. Counting the walls gets around it, and so does Esc, for the larger drawing.

### For the owner to decide

Each of these follows a written rule, so none is counted as a bug.
1. **An ordinary bookcase is called stuck.** In `400 x 300`, with a ceiling of 240 and a door 80 wide
   and 200 high in wall 3, 160 from the corner, a Bookcase of 120 × 30 and 210 high is at 0, 0. It's
   "stuck because of the ceiling", since it goes in on end, and tipping from there takes 242. Laid
   on its back once it's inside, it would need only 213. Should a piece be allowed to roll over?
2. **A piece that blocks nothing is named among those that block each other.** In `200 x 400`, with
   a door 80 wide in wall 3, 60 from the corner, A and B are each 100 × 60, at 0, 340 and 100, 340.
   A Stool of 30 × 30 is at 0, 0. It says "Stool, A and B are stuck because they block each other",
   though the Stool could go in first. Should only A and B be named?
3. **A piece behind a wall "blocks" a door.** The room is `right 400, down 300, left 400, up 70,
   right 150, up 5, left 150`, with a door 90 wide, hinged left, in wall 3, 20 from the corner. A
   Desk of 120 × 60 is at 0, 165, facing up, on the far side of the partition. It says "Desk blocks
   Door", though the door meets the partition and can never touch it. Should a swing stop at a wall?

### What else was tried, on the built program
- 1,500 drawn plans in six shapes of room, each printed twice more, mirrored, turned, with its walls
  in another order, or in inches. What's reachable, cut off or blocked never changed. Moving day
  differed in 13, as the 2 cm allowance permits. In the three where a piece was stuck alone one way
  round and not the other, it was stuck once it was 1 cm larger. I didn't measure the other ten.
- 833 boxes whose answer was worked out by formula, around a corner or from a hall through a door.
  None with 2 cm to spare was called stuck, and none that's too long for its corner got in.
- 60 plans with 40 random changes each. Undoing them all brought back the same file, accepting each
  form untouched changed nothing, and `p` wrote just what `--print` does, even after comparing.
- Feet and inches in the forms, pasting, long lists of problems and of arrangements, odd file names,
  a missing folder, and Ctrl-Z followed by closing the terminal. No work was lost. A pasted name
  with a tab in it is refused with the puzzling words "Give it a name."
