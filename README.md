# Will the Sofa Fit

Arrange measured furniture in a room, in the terminal, and see which doors, drawers and walkways
each position would block. The shading is the floor that a person of your chosen width can reach
from the door. Here the chest blocks the closet, and a 45 cm pinch cuts off one side of the bed.

    ███████████████████████1████████████████████████
    ██    ┌─Chest─┐ ░░░░░░░░░░ ┌─────────────┐    ██
    C × × └═══════┘░░░░░░░░░░░░║             ║    ██
    l ×░×░×░░░░░░░░░░░░░░░░░░░░║             ║    ██
    o ×░×░░░░░░░░░░░░░░░░░░░░░░║             ║    ██
    s ×░×░░░░░░░░░░░░░░░░░░░░░░║     Bed     ║    ██
    e ×░×░×░░░░░░┌╌╌╌╌╌╌╌╌╌╌╌╌╌║             ║    ██
    t ×░×░×░░░░░░╎░░░░░░░░░░░░░║             ║    2█
    ██░░░░░░░░░░░╎░░░░░Rug░░░░░║             ║    ██
    7█░░░░░░░░░░░╎░░░░░░░░░░░░░║             ║    ██
    ██░░░░░░░░░░░╎░░░░░░░░░░░░░└─────────────┘    ██
    ██░░░░░░░░░░░└╌╌╌╌╌╌╌╌╌╌╌╌╌╌┘░░░░░░░░░░░░◄45►░██
    ██░░░░░░░░░░░░░░░░░░░░░░░░░░░░░░░░░░░░░░░░░░░░██
    ██░░░░░░░░░░░░░░░░░░░░░░░░░░░░░░░░░░░░░░░░░░░░██
    ██░░░░░░░░░░░░░░░░░░░░░░░░░░░░░░░░░░░░░░░░░░░███
    ██░░░◦░◦░░░░░░░░░•░•░•░•░•░•░░░░░░░░░░░░░░░█3██
    ██░░░◦░◦░◦░░░░░░░•░•░•░•░•░•░ █████4█████████
    ██░░░◦░◦░◦░◦░░░░░┌══════════┐ 5█
    ██ ░░◦░◦░◦░◦░░░░ └─Dresser──┘ ██
    █████  Door  ██6████████████████

## Running it

    stet build
    tmp/main room.json            # starts a plan or opens one, and saves it as you go
    tmp/main room.json --print    # writes every arrangement as plain text, for a printer

A new plan asks for the room, in centimeters or inches. Type `400 x 300`, or go around the walls:
`right 400, down 250, left 50 down 50, left 350`. It then asks for the door. After that:

| Key | What it does |
|-|-|
| `a`, `d`, `w` | Add a piece, add a door or a closet, change the walls |
| Tab, `e`, `x` | Select the next piece or door, edit it, delete it |
| Arrows or `hjkl` | Slide 10 cm or 4 in. With Shift, 1 cm or half an inch |
| `r`, `R` | Turn by a quarter |
| Space, `o` | Lift a piece over the others or put it down, leave it out |
| `+`, `-`, `W` | Change the person's width |
| `s`, `c`, `p` | Save this arrangement, compare the saved ones, write them to a file to print |
| `u`, `?`, `q` | Undo, help, quit |

## What's proved

- No two solid pieces' footprints overlap in any arrangement, even one that's read from a file.
- No wall passes through a piece's footprint.
- A piece is refused a place only for the walls, or for floor that it would share with another
  piece when both are solid.
- Moving a piece changes no saved arrangement, and saving one changes none of another name.
- A piece is called reachable only if each side that it needs has a path to it from the doorway. At
  every step of that path (5 mm or a quarter inch), a circle of the full width is clear of every
  wall and every solid piece.

The proofs don't rule out a panic. If a key causes one, that key is undone and the work is kept.

## What's only tested

- Where a footprint, a usable side and a doorway lie, and that a piece is on the inner side of the
  walls.
- That a way through is found when there is one. This is compared with a slow model.
- Which pinch is blamed, and which doors and working spaces are blocked.
- The forms, the drawing, the comparison, the printout, undo and saving, including a failing disk
  and two copies of the program on one file.
