# Reviews

## 2027-01-06, at 7207f86

One bug was found. Lengths are in centimeters, "at 0, 60" means 0 from left and 60 from top, and
pieces face down unless it says otherwise.

### Bug: a long "Left out" notice is cut off, so a piece leaves a saved arrangement untold

**Input,** in an 80 × 24 terminal:
1. Start a plan of `500 x 400`, with a door 80 wide in wall 1, 20 from the corner.
2. Add a Bookcase, Sideboard, Wardrobe, Chest of drawers, Dressing table and Armchair, each 70 × 40,
   and slide them into a row against the bottom wall. Add a Piano of 150 × 60, in the middle.
3. Save "Sofa by the window 1", and so on up to "Sofa by the window 7".
4. Slide the Piano to the right wall, save "Sofa by the window 8", and slide it 100 back.
5. Press `w`, and change the walls to `499 x 399`.

**Right answer:** I'm told that the Piano is left out of "Sofa by the window 8". Rule 8 in NOTES.md
says of a piece in any arrangement, "It stays, or I'm told that it's left out." README.md agrees.

**What it did:** the notice fills the screen, and stops at `Armchair in "Sofa by the window 2",
Armchai…`. It never names the Piano, and "u undoes it" is cut off too. PgDn doesn't scroll it, but
clears it, as any key does. The sidebar then shows the Piano as "reachable", and after `q` its place
in that arrangement is gone from the file.

### For the owner to decide

Each of these follows a written rule or limit, so none is counted as a bug.
1. **A side that's nearly all covered is "reachable".** In `400 x 300`, a Wardrobe of 200 × 60 is at
   0, 0, with no working space given, and a Chest of 170 × 50 is flat against it at 0, 60. It says
   "Nothing is blocked." So it does with that Chest 1 cm in front of a sliding closet 200 wide.
   Should more of a side have to be clear?
2. **One mark that has to wait can send another to the very end.** In `600 x 150`, with a door 80
   wide in wall 3, 260 from the corner, a Desk of 120 × 60 is at 0, 0. A Piano of 100 × 60 is at
   150, 0, facing right, and a Bed of 90 × 200 that comes apart is at 400, 0, facing left. With just
   the Bed marked, it's first. Mark the Piano too, and the order is Desk, Piano, Bed, although the
   Bed is in nobody's way. Should it stay first?
3. **The list doesn't always say that the order gave way,** as the open question in NOTES.md might
   suggest. It's silent when only unmarked pieces change places. Marked pieces can also be forced to
   change places with each other, and it then names only the unmarked piece between them.
4. **Marks can turn an answer into "not checked".** A 12 × 10 m room had 30 benches, a sofa that's
   stuck at the doorway, and 8 chests that fill the passage to the door. It was answered in 0.3 s.
   With the chests marked, it took 11 s, said "not checked", and no longer told of the sofa. A like
   plan of 6 × 4.5 m went from 0.1 to 1.8 s, so marks can cost far more than twice the time. Should
   what's stuck still be shown?
5. **A piece that comes apart needs no way in at all.** In `100 x 400`, with a ceiling of 240 and
   all of wall 3 as the door, a Wardrobe of 100 × 60 and 240 high is at 0, 250. A Bed that comes
   apart is behind it. The list is Wardrobe, Bed and "Nothing is stuck", though the Wardrobe seals
   the room. The Bed is reported as cut off. Should parts go in ahead of what seals them off?

The limits that you've already accepted were tried too, and held no surprise: pinches with a wall
just outside the door, a hall closed off by wings, and which wall moves when a room is widened.

### What else was tried, on the built program
- 8,000 small, crowded plans in six shapes of room, each printed with and without marks. Marks never
  changed what's stuck or anything above the list. Unless the list named a piece brought in early,
  the marked ones came first, in the order that they have alone.
- 500 rooms of up to 6 × 5 m with up to 15 pieces of real sizes. All were checked. The slowest took
  3 s, or 7.5 s with marks. The largest room with 100 small pieces, half of them marked, took 2 s.
- The pinches in 4,000 such rooms, by printing again for a person just narrower and just wider than
  each gap that was named. None was contradicted.
- 300 sessions of 250 random key presses, in terminals from 1 × 1 to 200 × 50. None panicked, and
  each file opened again.
- Marking and undoing it, a marked piece changed to a rug and back, deleting an arrangement and
  undoing it, a list longer than the screen, twelve walls, and a name in Persian with emoji.
- Ctrl-C, signals and a closed terminal straight after a change. A file that's empty, cut short,
  doubled, replaced while open, or deleted behind a link, and a printout piped back in as a plan.
  No work was lost, and no other file was overwritten.
