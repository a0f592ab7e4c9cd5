# Will the Sofa Fit

Arrange measured furniture in a room, in the terminal, and see which doors, drawers and walkways
each position would block. The shading is the floor that a person of your chosen width can reach
from the door. Here the chest blocks the closet, and a 45 cm pinch cuts off one side of the bed.

    ███████████████████████1████████████████████████
    ██    ┌─Chest─┐ ░░░░░░░░░░ ┌─────────────┐    ██
    C × × └═══════┘░░░░░░░░░░░░║             ║    ██
    l ×░×░×░░░░░░░░░░░░░░░░░░░░║             ║    ██
    o ×░×░░░░░░░░░░░░░░░░░░░░░░║             ║    ██
    s ×░×░░░░░░░░░░░░░░░░░░░░░░║     Bed     ║    ██
    e ×░×░×░░░░░░┌╌╌╌╌╌╌╌╌╌╌╌╌╌║             ║    ██
    t ×░×░×░░░░░░╎░░░░░░░░░░░░░║             ║    2█
    ██░░░░░░░░░░░╎░░░░░Rug░░░░░║             ║    ██
    7█░░░░░░░░░░░╎░░░░░░░░░░░░░║             ║    ██
    ██░░░░░░░░░░░╎░░░░░░░░░░░░░└─────────────┘    ██
    ██░░░░░░░░░░░└╌╌╌╌╌╌╌╌╌╌╌╌╌╌┘░░░░░░░░░░░░◄45►░██
    ██░░░░░░░░░░░░░░░░░░░░░░░░░░░░░░░░░░░░░░░░░░░░██
    ██░░░░░░░░░░░░░░░░░░░░░░░░░░░░░░░░░░░░░░░░░░░░██
    ██░░░░░░░░░░░░░░░░░░░░░░░░░░░░░░░░░░░░░░░░░░░███
    ██░░░◦░◦░░░░░░░░░•░•░•░•░•░•░░░░░░░░░░░░░░░█3██
    ██░░░◦░◦░◦░░░░░░░•░•░•░•░•░•░ █████4█████████
    ██░░░◦░◦░◦░◦░░░░░┌══════════┐ 5█
    ██ ░░◦░◦░◦░◦░░░░ └─Dresser──┘ ██
    █████  Door  ██6████████████████

## Running it

    stet build
    tmp/main room.json            # starts a plan or opens one, and saves it as you go
    tmp/main room.json --print    # writes every arrangement as plain text, for a printer

A new plan asks for the room, in centimeters or inches. Type `400 x 300` or `4 x 3m`, or go around
the walls: `right 400, down 250, left 50 down 50, left 350`. It then asks for the door. After that:

| Key | What it does |
|-|-|
| `a`, `d`, `w` | Add a piece, add a door or a closet, change the walls |
| Tab, `e`, `x` | Select the next piece or door, edit it, delete it |
| Arrows or `hjkl` | Slide 10 cm or 4 in. With Shift, 1 cm or half an inch |
| `r`, `R` | Turn by a quarter |
| Space, `o` | Lift a piece over the others or put it down, leave it out |
| `+`, `-`, `W` | Change the person's width |
| `s`, `c`, `p` | Save this arrangement, compare the saved ones, write them to a file to print |
| `m` | Moving day: how each piece gets in, and in what order |
| `u`, `?`, `q` | Undo, help, quit |

`c`, `p` and `m` can take a while, and say "Working…" meanwhile. They save the plan first, so
closing the terminal then loses nothing.

## Moving day

"Nothing is blocked" is about living in the room. `m` says whether each piece can be carried to its
place: the order, how each is carried, and what's stuck and why. Up and Down choose a piece, and
draw its route among those already in, with an `R` where it's rolled and a `T` where it's tipped.
Each arrangement's printed page has the same list, and the comparison counts what's stuck.

Give a piece's height or mark it "comes apart" with `e`, the ceiling with `w`, and the door's height
and the width of its hall with `e` on the door. A blank limits nothing, but a piece with no height
is only carried upright. None of these ever refuses a piece a place.
- A piece is a box that starts in the hall, outside the way in. It slides and turns, and may touch
  the walls and the solid pieces that are already in. Other doors stay shut.
- It goes upright, or failing that on its back, or failing that on end. It's then tipped upright
  once, square to the plan. That takes clear floor for both footprints, edge to edge, and a ceiling
  as high as the diagonal that it turns through.
- Failing those, it goes "on end, then on its back". It comes in on end, and is rolled onto its back
  once, inside the room and square to the plan. That takes clear floor of height × (depth + width),
  and a ceiling as high as the diagonal of its depth and width. It may slide and turn again, and is
  then tipped upright from its back.
- Rugs go first, and pieces that come apart go last, in parts. Of the rest, the last in is the
  latest in the furniture list that can get in with all the others in place, and so on backward. If
  none can, those that remain block each other.
- A piece that can't get in even when the room is empty is stuck because of the doorway, the
  ceiling, the hall or the walls, whichever applies first. It's in nobody's way.

**To say what goes in first,** set a solid piece's "Goes in first" to yes with `e`. The mark counts
in every arrangement, and moves nothing on the plan.
- Marked pieces come straight after the rugs, ordered by the rules above as if they were the only
  furniture. The others follow in their usual order.
- A marked piece that comes apart is built at its place before the next piece comes in, so those
  after it have to get around it.
- A mark never changes what's stuck or why, even for pieces that block each other. If its order would
  shut a piece out, the unmarked pieces change places. If that isn't enough, those that have to go
  in ahead of a marked piece do, and the list names them.
- If honoring the marks is too much work, the list is the one without them, and says so. The limit
  is as much work again as an arrangement is allowed without marks.

**Its limits.** Walls have no thickness, the carriers take no room, and nothing is carried tilted.
The hall is straight and endless, so stairs and other doors on the way aren't checked. An exact fit
is enough for rolling, tipping, or sliding squarely across or down. Any other way may be missed if
it has under 2 cm (1 in) to spare all around. The route that's drawn works, but may not be the
roomiest.

A 6 × 5 m room with 15 pieces usually takes one to three seconds, and a hard one about seven. The keys
wait meanwhile. `c` and `p` take that long for each arrangement, though `c` remembers its last
answers, and `--print` uses every core. A much larger plan says "not checked", after up to about 15
seconds for each arrangement. Marks can add up to about 15 seconds more for each, even to a plan
that's answered at once without them, as when marked pieces fill the passage to the door.

## Measuring the room again

You can start with a rectangle, arrange things, and add the alcoves later with `w`. The new walls
are lined up with the old, and one `u` undoes it all.
- They're laid over the old, without turning, so that as many corners as possible coincide. Of equal
  ways, the one that changes the pieces' figures least, across plus down, is taken. If that ties,
  it's the one that gives the smaller figures from the left, and then from the top.
- Each piece stays on its spot of floor, facing the same way, in every arrangement. Its figures are
  from the room's leftmost and topmost points, so they may change. If it no longer fits there, it's
  left out and you're told. A list that's over three rows gets a screen of its own, which scrolls,
  and stays until Esc or `u`. The same goes after measuring a piece again.
- A door stays where it is if one new wall, with the room on the same side, holds its whole opening.
  It takes that wall's number, and its distance from that wall's corner.
- A door whose stretch of wall is gone keeps its wall's number and its distance from the corner, if
  there are as many walls as before and that wall has the room on the same side.
- Failing both, or if the door wouldn't fit, the new walls are refused, the door is named, and
  nothing changes. The hinges and the way in always stay as they were.

**The walls alone can't always show what you meant.** If `400 x 300` becomes `450 x 300`, either
side wall could have moved, and it's taken to be the right one, since that changes no figures. If
you correct the width and add an alcove at once, the room may line up by the wall that you moved. So
make one change at a time, and look at the plan afterward.

## What's proved

**Where pieces stand**
- No two solid pieces overlap in any arrangement, even one that's read from a file.
- Every point inside a piece's footprint is in the room, and none is on a wall. A footprint has the
  piece's own width and depth.
- A piece is refused a place exactly if part of it would be outside the walls, or it and another
  solid piece would share floor. The refusal names something that's really in the way.
- A slide moves just that piece, in a straight line, without turning it. It goes the whole way
  unless its next step is refused for the same reasons, or at the edge of the largest plan.

**What can be reached**
- A piece is called reachable only if each side that it needs has a path to it from the doorway:
  both sides of a bed for two, for instance. The same goes for a closet or another door. At every
  step of that path (5 mm or a quarter inch), a circle of the full width is clear of every wall and
  every solid piece, and it ends within a step of touching some part of the side. The rest of that
  side may be covered.
- Each side lies along the correct edge of its piece, and each doorway is where it was measured.
- That the path stays in the room, and that nothing is wrongly called cut off, is only tested.

**What's blocked**
- A piece is reported as blocking a door exactly if it's solid, and is under the door's swing or
  right against its opening.
- A working space is reported as blocked by just those solid pieces that stand in it, and by a wall
  exactly if part of it is outside the room.
- Each of these, and each thing that's cut off, is in the list of problems. While no piece is
  lifted, that list is for the plan as it is now. Its wording, and which pinch it blames, are only
  tested.

**What's kept**
- Sliding, turning, lifting or leaving out a piece, changing the person's width, and opening an
  arrangement change no saved arrangement. The comparison is given each as it was saved.
- Saving or deleting one leaves those of other names as they were, and changing the doors leaves
  them all.
- Adding or deleting a piece moves no other piece in any arrangement. After a piece is measured
  again, it's left out just where it no longer fits, and the others keep their positions.
- Changing only a piece's "Goes in first" moves nothing in any arrangement. That the form changes
  only that is tested.
- What's saved is enough to bring back the very same plan. Writing it to the file and reading it
  back are only tested.
- No key starts to compare, print or work out moving day until it has tried to save. That the file
  then holds the latest plan is only tested.

**New walls**
- Walls that have changed are lined up with the old by the rule above: no other way is better.
- In every arrangement, each piece then keeps its spot of floor and faces the same way. It's left
  out exactly if part of that spot is outside the new walls. That you're told is only tested.
- If the walls are accepted, a door doesn't move if one of them holds its whole opening, with the
  room on the same side. Every door keeps its name, width, hinges and place in the list, and faces
  the same way. Where any other door goes, and when walls are refused, is only tested.

**Moving day**
- Each time the list is worked out, the route of every piece that's carried whole is checked before
  it's shown. The next three rules are proved of any route that passes that check.
- The piece never overlaps one of the room's walls or an earlier solid piece, at any moment of a
  slide or a turn. A marked piece that was built from parts counts as an earlier piece.
- If the piece has a height, it's no taller than the door or the ceiling as it's carried in, and the
  ceiling is high enough for any rolling and tipping.
- A piece that's rolled has its footprints edge to edge as it's rolled, and again as it's tipped,
  with no wall or earlier solid piece on either floor.
- The rest of the check is only tested: that the route starts in the hall and fits in it, is rolled
  and tipped inside the room, and ends at the piece's place, and that a piece which isn't rolled has
  clear floor for tipping.
- Once the order without marks has been found, the plan is answered, and bringing the marked pieces
  forward doesn't change what's stuck. That finding that order takes no notice of marks is only
  tested.
- "Nothing is stuck" isn't proved. That each piece in the room is listed, which are stuck and why,
  and the order, with marks or without, are only tested.

The proofs don't rule out a panic. If a key causes one, that key is undone and the work is kept.

## What's only tested

These are compared with a slow model, on drawn plans in small rooms. The rooms include an L, a U and
some with slanted walls, and for pinches, some with a wall just outside the door.
- That a way through is found when there is one, and so that nothing is wrongly called cut off.
- Which side of a door's wall is the inside, that a path stays in the room, and that nobody reaches
  through a wall from the doorway. The proofs about paths and door swings take the first as given.
- That a pinch is truly named and measured, and is the narrowest gap on the best way, to within
  1 cm (half an inch) if it's diagonal. The search is a heuristic, and can name the wrong thing
  where two walls leave a neck of 1 cm or less, or where both a piece and a wall outside crowd the
  doorway.

That a new or a turned piece is found the nearest place where it fits, if there's any, is compared
with trying every place, in drawn rooms with walls at any angle.

What new walls do to the doors and the pieces, what you're told and undoing it are compared with a
slow model of the rule, on drawn changes to drawn rooms.

Moving day is compared with a slow model that has its own geometry, on drawn plans.
- Every route is followed in small steps, from the hall, through its rolling and tipping, to its
  place.
- No way of square slides, rolling, tipping and roomy turns is missed, in choosing the order, how a
  piece is carried, or why it's stuck.
- With pieces marked, the same ones are stuck, and the order departs from the marks' only where no
  such way would let a piece in later.
- Ways at a slant with 2 cm to spare are found around drawn corners and between drawn posts.

These are read back from the screen or the drawing, on drawn plans.
- However many pieces are left out by measuring again, all can be read at 80 × 24, with how to undo
  it.
- Each wall's number is whole, by its wall, and apart from the others. In a bare room, one is
  missing only near the number of a wall that outranks it.

These have examples, and some have drawn plans or key presses too.
- That each key and form makes the right change to the plan, and tells of pieces that it left out.
- The words of each finding, the drawing, the comparison's figures, the printout and undo.
- Writing and reading the file's JSON, and leaving other files alone, including a failing disk, a
  power cut, two copies of the program on one file, and a plan that's behind a link.
- That the screen says when it's working, and that closing the terminal or a signal during a wait
  loses nothing.
- That a file whose corners don't start at 0, 0 opens as the same plan at 0, 0, and that a device or
  an endless pipe is refused.

## What's checked as it runs

- When a file is read, its walls mustn't cross, its doors have to fit them, and each piece is placed
  again. A file that fails is refused.
- The check of each route also has it start wholly in the hall, clear the hall's far wall and the
  wall over the door, have clear floor in the room to be rolled or tipped on, and end at its place.
  Except as above, those parts of the check are tested, and not proved.
