# Notes

## Open questions
- Should a piece turn to any angle? For now it turns by quarters. Walls may slant, but a door has to
  be in a wall that runs straight across or down the plan.
- Should the program say whether a piece can be carried in through the door? It doesn't, since that
  needs heights and the hallway, and the spec gives neither.

## Rules that must always hold
1. Two solid pieces never overlap, in any arrangement.
2. No piece sticks through a wall.
3. A place where a piece fits is never refused. Rugs and working space are in nobody's way.
4. A piece is called reachable only if I can walk from the door to its usable side at my full width.
5. If a piece blocks a door or a drawer, or something is cut off, I'm told what's in the way.
6. A saved arrangement stays as I saved it while I move the furniture around.
7. My plan comes back as I left it, and a file that isn't my plan is never overwritten.
