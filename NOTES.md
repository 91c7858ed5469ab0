# Notes

## Open questions about the spec
- **Must the overloaded steps come in a row?** The spec says "for the set number of steps". Here
  they must: one step at or under the peg's strength starts the count again. That's the stricter
  reading, so a peg that lets go has met the other one too.
- **Does "tears free" mean that the fabric rips?** Here it doesn't. A sheet tears free of its pegs,
  and stays in one piece.

## Rules that must always hold
1. A peg lets go only after its load has exceeded its strength for the set number of steps.
2. A peg that has let go never takes hold again.
3. While a peg holds, its bit of the sheet stays on the line.
4. When a peg lets go, the pegs that are left take its load.
5. The stripes stay where they were woven, however the cloth moves.
6. No cloth sinks below the ground.
7. The same scene and seed give the same frames, and a timeline that agrees with them.
