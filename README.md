# Will the Sofa Fit

This program lets you try out a room before you move in. You enter the room's walls and the sizes of
your furniture, and arrange the pieces in the terminal. It shows which doors, drawers and walkways
each position would block, and whether each piece can be carried to its place on moving day.

## Will this sofa get in?

Build the program, and start a new plan in a terminal of 80 × 24. The plan is saved as you go, and
the same command opens it again.

    stet build
    tmp/main room.json

1. It asks for the room, in centimeters. Type `400 x 300`, and press Enter.
2. It asks for the door. Press Tab, type `3` for the wall, Tab, `160` for the distance from the
   corner, Tab, `80` for the width, and Enter.
3. Press `a` to add a piece. Type `Sofa`, Tab, `200`, Tab, `90`, and Enter. The sofa lands in the
   middle. The shading is the floor that a person can reach from the door, the double line is the
   sofa's front, and the dots are the door's swing.

                                                         Person: 60 cm wide
       ███████████████████████1████████████████████████  Sofa                 reachable
       ██ ░░░░░░░░░░░░░░░░░░░░░░░░░░░░░░░░░░░░░░░░░░ ██  Door                 reachable
       ██░░░░░░░░░░░░░░░░░░░░░░░░░░░░░░░░░░░░░░░░░░░░██  ──────────────────────────────
       ██░░░░░░░░░░░░░░░░░░░░░░░░░░░░░░░░░░░░░░░░░░░░██  Nothing is blocked.
       ██░░░░░░░░░░░░░░░░░░░░░░░░░░░░░░░░░░░░░░░░░░░░██
       ██░░░░░░░░░░░░░░░░░░░░░░░░░░░░░░░░░░░░░░░░░░░░██
       ██░░░░░░░░░░░░░░░░░░░░░░░░░░░░░░░░░░░░░░░░░░░░██
       ██░░░░░░░░░░░┌────────────────────┐░░░░░░░░░░░██
       ██░░░░░░░░░░░│                    │░░░░░░░░░░░██
       4█░░░░░░░░░░░│        Sofa        │░░░░░░░░░░░2█
       ██░░░░░░░░░░░│                    │░░░░░░░░░░░██
       ██░░░░░░░░░░░└════════════════════┘░░░░░░░░░░░██
       ██░░░░░░░░░░░░░░░░░░░░░░░░░░░░░░░░░░░░░░░░░░░░██
       ██░░░░░░░░░░░░░░░░░░░░░░░░◦░◦░░░░░░░░░░░░░░░░░██
       ██░░░░░░░░░░░░░░░░░░░░◦░◦░◦░◦░░░░░░░░░░░░░░░░░██
       ██░░░░░░░░░░░░░░░░░░░░◦░◦░◦░◦░░░░░░░░░░░░░░░░░██
       ██░░░░░░░░░░░░░░░░░░◦░◦░◦░◦░◦░░░░░░░░░░░░░░░░░██
       ██  ░░░░░░░░░░░░░░░░◦░◦░◦░◦░◦░░░░░░░░░░░░░░░░ ██
       ███████████████████3  Door   ███████████████████


       Sofa: 200 × 90 cm, 100 from left, 105 from top, facing down
       ←↑↓→ slide r turn Tab next a add e edit s save c compare m moving ? help q quit

4. Press `m` for moving day. It says "Sofa is stuck because of the doorway." The sofa is 90 deep,
   the door is 80 wide, and a piece with no height is only carried upright.
5. Press Esc to go back, and `e` to edit the sofa. Press Up three times to get to "Height", type
   `70`, and press Enter.
6. Press `m` again. Now the sofa gets in, and its route is drawn.

              ███████████████████████████████████        Moving day
              ██                               ██        1. Sofa, on its back
              ██                               ██        Nothing is stuck.
              ██                               ██
              ██                               ██
              ██        ┌─────────────┐░░      ██
              ██        │    Sofa     │░░      ██
              ██        │             │░░      ██
              ██        └══════↻══T═══┘░░      ██
              ██             ░░↻░░░░░░░░░      ██
              ██             ░░↻░░░░░░░░░      ██
              ██             ░░↑░░░░░░░░░      ██
              ██             ░░↑░░░░░░░░░      ██
              ██████████████ ▒▒↑▒▒███████████████
                             ▒▒↑▒▒
                             ▒▒↑▒▒
                             ▒▒↑▒▒
                             ▒▒▒▒▒
                             ▒▒▒▒▒
                             ▒▒▒▒▒


       ▒ start  ←↑↓→ route of its middle  ↻↺ turn  T tip upright, on the floor marked ░
       ↑↓ choose a piece  Esc back

7. Press Esc, and then `q` to quit.

## Arranging a room

A new plan can be in centimeters or inches. For its walls, type `400 x 300` or `4 x 3m`, or go
around the room, as in `right 400, down 250, left 50 down 50, left 350`. If a gap is too narrow to
reach a piece or a closet, it's marked with its width, as in `◄45►`, and the list says what's in the
way.

| Key | What it does |
|-|-|
| `a`, `d`, `w` | Add a piece, add a door or a closet, change the walls |
| Tab, `e`, `x` | Select the next piece or door, edit it, delete it |
| Arrows or `hjkl` | Slide 10 cm or 4 in. With Shift, 1 cm or half an inch |
| `r`, `R` | Turn by a quarter |
| Space, `o` | Lift a piece over the others or put it down, leave it out |
| `+`, `-`, `W` | Change the person's width |
| `s`, `c`, `p` | Save this arrangement, compare the saved ones, write them to a file to print |
| `m` | Moving day: how each piece gets in, and in what order |
| `u`, `?`, `q` | Undo, help, quit |

`c`, `p` and `m` can take a while, and say "Working…" meanwhile. They save the plan first, so
closing the terminal then loses nothing. `tmp/main room.json --print` writes every arrangement as
plain text, without opening the screen.

## Moving day

"Nothing is blocked" is about living in the room. `m` says whether each piece can be carried to its
place: the order, how each is carried, and what's stuck and why. Up and Down choose a piece, and
draw its route among those already in, with an `R` where it's rolled and a `T` where it's tipped.
Each arrangement's printed page has the same list, and the comparison counts what's stuck.

Give a piece's height or mark it "comes apart" with `e`, the ceiling with `w`, and the door's height
and the width of its hall with `e` on the door. A blank limits nothing, but a piece with no height
is only carried upright. None of these ever refuses a piece a place.
- A piece is a box that starts in the hall, outside the way in. It slides and turns, and may touch
  the walls and the solid pieces that are already in. Other doors stay shut.
- It goes upright, or failing that on its back, or failing that on end. It's then tipped upright
  once, square to the plan. That takes clear floor for both footprints, edge to edge, and a ceiling
  as high as the diagonal that it turns through.
- Failing those, it goes "on end, then on its back". It comes in on end, and is rolled onto its back
  once, inside the room and square to the plan. That takes clear floor of height × (depth + width),
  and a ceiling as high as the diagonal of its depth and width. It may slide and turn again, and is
  then tipped upright from its back.
- Rugs go first, and pieces that come apart go last, in parts. Of the rest, the last in is the
  latest in the furniture list that can get in with all the others in place, and so on backward. If
  none can, those that remain block each other.
- A piece that can't get in even when the room is empty is stuck because of the doorway, the
  ceiling, the hall or the walls, whichever applies first. It's in nobody's way.

**To say what goes in first,** set a solid piece's "Goes in first" to yes with `e`. The mark counts
in every arrangement, and moves nothing on the plan.
- Marked pieces come straight after the rugs, ordered by the rules above as if they were the only
  furniture. The others follow in their usual order.
- A marked piece that comes apart is built at its place before the next piece comes in, so those
  after it have to get around it.
- A mark never changes what's stuck or why, even for pieces that block each other. If its order
  would shut a piece out, the unmarked pieces change places. If that isn't enough, those that have
  to go in ahead of a marked piece do, and the list names them.
- If honoring the marks is too much work, the list is the one without them, and says so. The limit
  is as much work again as an arrangement is allowed without marks.

**Its limits.** Walls have no thickness, the carriers take no room, and nothing is carried tilted.
The hall is straight and endless, so stairs and other doors on the way aren't checked. An exact fit
is enough for rolling, tipping, or sliding squarely across or down. Any other way may be missed if
it has under 2 cm (1 in) to spare all around. The route that's drawn works, but may not be the
roomiest.

A 6 × 5 m room with 15 pieces usually takes one to three seconds, and a hard one about seven. The
keys wait meanwhile. `c` and `p` take that long for each arrangement, though `c` remembers its last
answers, and `--print` uses every core. A much larger plan says "not checked", after up to about 15
seconds for each arrangement. Marks can add up to about 15 seconds more for each, even to a plan
that's answered at once without them, as when marked pieces fill the passage to the door.

## Measuring the room again

You can start with a rectangle, arrange things, and add the alcoves later with `w`. The new walls
are lined up with the old, and one `u` undoes it all.
- They're laid over the old, without turning, so that as many corners as possible coincide. Of equal
  ways, the one that changes the pieces' figures least, across plus down, is taken. If that ties,
  it's the one that gives the smaller figures from the left, and then from the top.
- Each piece stays on its spot of floor, facing the same way, in every arrangement. Its figures are
  from the room's leftmost and topmost points, so they may change. If it no longer fits there, it's
  left out and you're told. A list that's over three rows gets a screen of its own, which scrolls,
  and stays until Esc or `u`. The same goes after measuring a piece again.
- A door stays where it is if one new wall, with the room on the same side, holds its whole opening.
  It takes that wall's number, and its distance from that wall's corner.
- A door whose stretch of wall is gone keeps its wall's number and its distance from the corner, if
  there are as many walls as before and that wall has the room on the same side.
- Failing both, or if the door wouldn't fit, the new walls are refused, the door is named, and
  nothing changes. The hinges and the way in always stay as they were.

**The walls alone can't always show what you meant.** If `400 x 300` becomes `450 x 300`, either
side wall could have moved, and it's taken to be the right one, since that changes no figures. If
you correct the width and add an alcove at once, the room may line up by the wall that you moved. So
make one change at a time, and look at the plan afterward.

## What's proved

These hold for every plan. The proofs don't rule out a panic, but if a key causes one, that key is
undone and the work is kept.

**Where pieces stand**
- No two solid pieces overlap in any arrangement, even one that's read from a file.
- Every point inside a piece's footprint is in the room, and none is on a wall. A footprint has the
  piece's own width and depth.
- A piece is refused a place exactly if part of it would be outside the walls, or it and another
  solid piece would share floor. The refusal names something that's really in the way.
- A slide moves just that piece, in a straight line, without turning it. It goes the whole way
  unless its next step is refused for the same reasons, or at the edge of the largest plan.

**What can be reached**
- A piece is called reachable only if each side that it needs has a path to it from the doorway:
  both sides of a bed for two, for instance. The same goes for a closet or another door. At every
  step of that path (5 mm or a quarter inch), a circle of the full width is clear of every wall and
  every solid piece, and it ends within a step of touching some part of the side. The rest of that
  side may be covered.
- Each side lies along the correct edge of its piece, and each doorway is where it was measured.

**What's blocked**
- A piece is reported as blocking a door exactly if it's solid, and is under the door's swing or
  right against its opening.
- A working space is reported as blocked by just those solid pieces that stand in it, and by a wall
  exactly if part of it is outside the room.
- Each of these, and each thing that's found to be cut off, is in the list of problems. While no
  piece is lifted, that list is for the plan as it is now.

**What's kept**
- Sliding, turning, lifting or leaving out a piece, changing the person's width, and opening an
  arrangement change no saved arrangement. The comparison is given each as it was saved.
- Saving or deleting one leaves those of other names as they were, and changing the doors leaves
  them all.
- Adding or deleting a piece moves no other piece in any arrangement. After a piece is measured
  again, it's left out just where it no longer fits, and the others keep their positions.
- Changing only a piece's "Goes in first" moves nothing in any arrangement.
- The data that's handed over to be saved is enough to bring back the very same plan.
- No key starts to compare, print or work out moving day until it has tried to save.

**New walls**
- Walls that have changed are lined up with the old by the rule above, and no other way is better.
- In every arrangement, each piece then keeps its spot of floor and faces the same way. It's left
  out exactly if part of that spot is outside the new walls.
- If the walls are accepted, a door doesn't move if one of them holds its whole opening, with the
  room on the same side. Every door keeps its name, width, hinges and place in the list, and faces
  the same way.

**Moving day**
- Once the order without marks has been found, the plan is answered, and bringing the marked pieces
  forward doesn't change what's stuck.
- The route of each piece that's carried whole is checked every time that the list is worked out. A
  route that failed would cause a panic, and wouldn't be shown. These are proved of any that passes:
  - The piece never overlaps one of the room's walls or an earlier solid piece, at any moment of a
    slide or a turn. A marked piece that was built from parts counts as an earlier piece.
  - Wherever it's rolled or tipped, its two footprints are edge to edge, with none of the room's
    walls and no earlier solid piece on that floor.
  - If it has a height, it's no taller than the door or the ceiling as it's carried in, and the
    ceiling is high enough for any rolling and tipping.

## What's only tested

**Walking** is compared with a slow model, on random plans in small rooms. They include an L, a U
and some with slanted walls, and for pinches, some with a wall just outside the door.
- A way through is found when there is one, so nothing is wrongly called cut off.
- The correct side of a door's wall is taken as the inside, which the proofs about paths and door
  swings take as given. A path stays in the room, and nobody reaches through a wall from the
  doorway.
- The pinch that's blamed is truly named and measured, and is the narrowest gap on the best way, to
  within 1 cm (half an inch) if it's diagonal. The search is a heuristic, and can name the wrong
  thing where two walls leave a neck of 1 cm or less, or where both a piece and a wall outside crowd
  the doorway.

**Moving day** is compared with a slow model that has its own geometry, on random plans. So "Nothing
is stuck" is tested, and isn't proved.
- Each piece in the room is either listed or called stuck.
- Every route starts wholly in the hall, clears the hall's far wall and the wall over the door, is
  rolled and tipped inside the room, and ends at the piece's place. The check of each route looks at
  these too, but that part of it is only tested.
- No way of square slides, rolling, tipping and roomy turns is missed, in choosing the order, how a
  piece is carried, or why it's stuck.
- Marks play no part in finding the usual order or what's stuck. The list departs from the marks'
  order only where no such way would let a piece in later.
- Ways at a slant with 2 cm to spare are found around random corners and between random posts.

**Placing and measuring again** are tried on random rooms.
- A new or a turned piece goes to the nearest place where it fits, if there's any. That's compared
  with trying every place.
- New walls are refused just when the rule says so, and a door whose stretch of wall is gone goes
  where it says. You're told what's left out, and `u` undoes it all. That's compared with a slow
  model.

**The screen** has examples, and some random plans and key presses too.
- Each key and form makes the right change to the plan, and no other. Undo brings back what was
  there.
- The words of each finding, the drawing, the comparison's figures and the printout are right.
- However many pieces are left out by measuring again, all can be read at 80 × 24, with how to undo
  it.
- Each wall's number is whole, by its wall, and apart from the others. In a bare room, one is
  missing only near the number of a wall that outranks it.
- The screen says when it's working.

**The file** has examples, and runs on a simulated machine.
- A plan is written as JSON and read back the same, and other files are left alone. The tests
  include a failing disk, a power cut, two copies of the program on one file, and a plan behind a
  link.
- The file holds the latest plan at each wait, so closing the terminal or a signal loses nothing.
- Each file is checked as it's read, and is refused if its walls cross or its doors don't fit them.
  A device or an endless pipe is refused too.
- A file whose corners don't start at 0, 0 opens as the same plan at 0, 0.
