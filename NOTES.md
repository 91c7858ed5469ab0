# Notes

## Rules that must always hold
1. A peg lets go only after its load has exceeded its strength for the set number of steps in a
   row. One step at or under its strength starts the count again. It never takes hold again, even
   on a loop's way back.
2. While a peg holds, its bit of the sheet stays on the line, and no cloth ever sinks below the
   ground. Both are true in the lead-in too.
3. The stripes stay where they were woven, however the cloth moves.
4. No load is false. The way that a sheet is hung doesn't load its pegs, since the cloth between two
   of them is slack and has room to fold. When a peg lets go, the pegs that are left take its load
   with no spike, and the cloth doesn't jump.
5. The same scene and seed give the same frames and summary, in whatever order the gusts are listed,
   and a timeline that agrees with them.
6. The lead-in only moves the cloth. It opens no peg, counts as no load, and runs with no jump into
   a shot whose wind is the same whatever the lead-in. If it or the breeze is 0, the shot opens on
   the sheets just as they settled.
7. A cued peg is an ordinary peg for the whole shot, of the least strength in thousandths of a
   newton with which it doesn't let go before its cue's step. So writing the printed strengths and
   seed into the scene gives the same frames and timeline, byte for byte.
8. No take that was tried is better than the one that's saved.
9. Played round and round, a loop never jumps or pauses: each picture is the shot's next or previous
   frame, byte for byte. The way back adds nothing to any load.
10. A folder with a timeline holds one whole run. A run doesn't touch the folder until its best take
    is known and its loop is accepted. It then saves only in the folder where it began, even if
    that's renamed, or `--out`'s path is made to lead to another.

## Other rules that a user would notice
- Fabric doesn't rip. A sheet tears free of its pegs, and stays in one piece.
- Cloth stays within 110% of its flat distance from the nearest peg that holds. If it's further than
  that when a peg lets go, it has another tenth to swing in, and is drawn in at 40 cm a second.
- The line sags by a twentieth of its height, or a tenth of its length if that's less. It doesn't
  sway.
- A sheet takes up 90% of its width on the line, with 30 cm between sheets. One that's longer than
  the line is high trails on the ground.
- A lone peg holds the left corner, and its sheet hangs from it.
- A sheet settles until it's at rest, or for ten simulated seconds at most.
- Pegs that are higher on the line's curve bear more. On a short line, a sheet's corner pegs can
  carry most of its weight.
- A gust takes the place of the breeze, and dies away in the last quarter of its time.
- The wind is weaker near the ground, which drags on cloth that slides over it.
- The running time is rounded to a whole frame, and both the start and the end get a frame.
- A failed peg is drawn springing off the line, which has no effect on the cloth.
- A peg that lets go at a frame's very step is drawn still in place in that frame. The timeline
  names that frame, and the peg is first seen off the line in the next.
- A time that's written exactly halfway rounds up: a cue or a lead-in to its step, and the running
  time to its frame. Digits past the fifteenth may not count.
- A cue that's negative is refused even if it would round to 0.
- Each take's line is printed as soon as that take is done, and only cued pegs count in it.
- A peg that lets go at the shot's very last step rules out a loop too. It's still drawn in place,
  but the timeline would list it, and the next frame would show it holding.
- If a peg lets go in the best take, `--loop` is refused after the takes' lines are printed, even if
  another take could be looped. A shot that has only frame 0 is refused before any take.
- Frames' numbers have four digits, or as many as the folder's last frame needs, so a loop's names
  can be longer than its shot's.
- A field that the scene doesn't have is an error.
- A run removes `timeline.csv` and files named like `frame-0123.svg` from its folder, and no others.
  It refuses if the scene is one of them. The timeline is saved last, so an unfinished run has none.
- Runs that save to the same folder take turns: one waits for the other, and then replaces it. If
  its path has come to lead elsewhere by then, it exits with 1, and changes neither folder.
- A peak load has two decimal places, and under 1 N, three significant digits.
