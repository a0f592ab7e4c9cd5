# Notes

## Rules that must always hold
1. Two solid pieces never overlap, in any arrangement.
2. No piece sticks through a wall.
3. A place where a piece fits is never refused. Rugs and working space are in nobody's way.
4. A piece is called reachable only if I can walk from the door to its usable side at my full width.
5. If a piece blocks a door or a drawer, or something is cut off, I'm told what's in the way.
6. A saved arrangement stays as I saved it while I move the furniture around.
7. My plan comes back as I left it. What I've been told is saved is never lost, even by leaving
   during a wait, and a file that isn't my plan is never overwritten.
8. Measuring the room again never moves a piece off its spot of floor, in any arrangement. It stays,
   or it's left out. I can always read of every piece that measuring the room or a piece left out.
9. A door whose stretch of wall is still there never moves.
10. If I follow the moving day list, each piece that's carried whole, rolled or not, reaches its
    place without ever passing through a wall, the ceiling or an earlier piece.
11. No piece is called stuck if the rules for carrying get everything in, with 2 cm (1 in) to spare.
12. Marking a piece to go in first never moves anything on the plan, in any arrangement.

## Other rules
- Lengths are whole centimeters or half inches. Anything finer is refused rather than rounded. The
  unit is chosen with the room, and can't be changed.
- No length or room may be over 100 m (5,000 in), which keeps the arithmetic exact. In a room that
  large, with 100 pieces, a key takes about half a second, or up to five if most are cut off.
- In width x length, a width with no unit is in meters or feet if the length has them. So `4 x 3m`
  is 4 m wide, and `400 x 3m` is refused as too large. Every other length is read by itself.
- A room's last wall may be left off if it's straight. Walls may slant, but a door has to be in one
  that runs straight across or down the plan.
- A name can't hold a tab or another control character. One that's pasted with a tab in it is
  refused as a blank one is, with "Give it a name."
- A position is that of a piece's top left corner, from the room's leftmost and topmost points.
- The person is a circle, 60 cm or 24 in wide to begin with. A straight gap of exactly that width is
  enough, but a diagonal one may need up to 1 cm (half an inch) to spare.
- A side is reached when the person can touch it with their center opposite some part of it, or
  with all of it within their width. A closet or another door is reached in the same way, so
  either may be nearly all covered and still be reachable.
- A person in the doorway is half outside the room. A wall of the room that's just outside the door
  can be in their way, and they can't reach anything out there.
- Walks start from one door, the way in. It's the first that was added, unless another is chosen.
- An open door or drawer doesn't narrow a walkway, and a door's swing may share working space.
- A door that swings into a wall isn't reported, since no arrangement changes that.
- A door's swing doesn't stop at a wall, so a piece behind a thin partition can be said to block it.
- A door that slides or opens outward is blocked only by a piece right against its opening.
- If there are several ways to something that's cut off, the pinch is the narrowest gap on the best.
  Of equals, it's the one nearest the door. A straight gap that the person fits is never blamed.
- If it's the place to stand that's too tight, what crowds it is named in place of a gap. A side
  that's flat against a wall or one piece is told so, whatever else is on the way.
- A slide stops at the first thing that it meets. A turn nudges the piece aside if it has to, or
  else lifts it. A lifted piece stays partly over the plan, and goes back to where it was unless
  it's put down.
- All arrangements share one room, one list of furniture and one person. A new piece is left out of
  those already saved, and a deleted one goes from them all. These, and what's left out by measuring
  again, are the only exceptions to rule 6.
- If a doorway's stretch of wall is still there, but is typed as two walls that meet inside the
  opening, the new walls are refused. Keeping the wall's number would move the door, against rule 9.
- Saving under a name that's taken replaces that arrangement. Undo covers this and every other
  change, back to the start of the session.
- The file is written once a second, and as soon as an arrangement is saved.
- Deleting or undoing in the comparison is a wait, as `c` is, and saves the plan first. A signal
  ends a wait at once, but Ctrl-C takes its turn with the other keys.
- If the file can't be saved, or something else has changed it, a warning stays on the screen. The
  plan is then written to standard output at exit. A file that's deleted while it's open is written
  again.
- A file whose corners don't start at 0, 0 is moved there as it's opened, and is only rewritten once
  the plan changes.
- A device is refused as a plan, and so is a pipe that gives over 64 MB. A file may be any size.
- A wall's number is as near the middle of its wall as the doors, pieces, pinches and other numbers
  allow. Numbers don't touch, even at a corner. If there's no room for two, the shorter wall's is
  left off, or the higher if they're equal. A wall that's all door has its number in front of it.
- `p` writes FILE.txt in the working folder. It replaces an earlier printout, but no other file.
- The printout is 80 columns wide. If a table is wider, each name goes on a line above its figures.

### Moving day
- Every door keeps a height and a hall, but only those of the way in count. A piece that's changed
  to a rug loses its height, its "comes apart" and its "goes in first", once the form is accepted. A
  rug is listed as "rolled up", and is never stuck.
- A piece may start in the hall facing any way. Which end to take in first is left to the user.
- If wings of the room close the hall off on both sides of the way in, a piece may still start
  between them, wherever it fits.
- Pieces that block each other count as "already in" in finding the order of the rest, but not in
  how those are carried or by what route, since they never arrive.
- When marks change the order, how each piece is carried, and its route, are worked out for the new
  order.
- Once some pieces block each other, every piece that can't get in past them all is named with them,
  even if it's in nobody's way and could go in first.
- A marked piece that has to wait for another holds up the marked pieces that come after it.
- The list doesn't say when only unmarked pieces change places. If marked pieces have to change
  places with each other, it names only the unmarked pieces that go in ahead of one.
- A piece that comes apart needs no way in at all, even if earlier pieces seal the room.
- The wall over the doorway is in the way. So once a piece is tipped upright, it may swing back into
  the doorway only if it's no taller than the door.
- The floor for rolling or tipping is all inside the room, and can't reach through the doorway.
- An exact fit is looked for at every 5 mm (quarter inch). That only matters beside a slanted wall.
- The limit for "not checked" is on work and not on time, so a plan gets the same answer on every
  machine. It covers the whole arrangement, and no piece is then listed or called stuck.
- A printed page ends with its list, so with many pieces it may run onto a second sheet.
