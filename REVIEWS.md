# Reviews

The five bugs below have been fixed. The points for the owner stay as they are.

## 2027-01-08, at acac0d9

Two bugs, each against a line of NOTES.md. No panic, lost data or broken rule of SPEC.md was seen.

### Bugs

**1. Listing the same gusts in another order can change whether a sheet escapes.**

    {"seconds": 8,
     "wind": {"gusts": [
       {"start": 0.5, "seconds": 6, "speed": 7, "rise": 20},
       {"start": 1, "seconds": 5, "speed": 9, "heading": 80},
       {"start": 1.5, "seconds": 6, "speed": 6, "heading": 20, "rise": 30}]},
     "sheets": [{"width_cm": 150, "height_cm": 120, "pegs": [8, 8, 8]}]}

Run that with no options, and again with the first and last gusts swapped.

- Right: the same summary both times. It's the same schedule and seed, and NOTES.md says that gusts
  "can be listed in any order". An animator who tidies her list shouldn't lose her shot.
- Seen: as written, `sheet 1 tore free`, with pegs going at 3.860, 3.977 and 4.453 s. Swapped,
  `sheet 1 stayed on the line`, and all three held. With pegs of 99 N, the six orders give three
  different sets of peak loads.

**2. Some cues that are halfway between two steps are rounded down, so the peg can go a step early.**
This is minor, as a step is 1/600 s.

    {"seconds": 1, "overload_steps": 61,
     "sheets": [{"width_cm": 50, "height_cm": 60, "pegs": [{"cue": 0.1025}, 99]}]}

- Right: 0.1025 s is 61.5 steps, and NOTES.md rounds "upward from halfway". So the peg holds until
  step 62, as it does for a cue of 0.1026, with a strength of 0.427 N.
- Seen: a strength of 0.001 N, and the timeline has it letting go at step 61. A cue of 0.1075, which
  is 64.5 steps, is rounded up as it should be.

### For the owner to decide

Each of these is as README.md or NOTES.md says, but could hurt a user.

- **`--takes` with `--loop` refuses when one of the takes could be looped.** The best take has the
  fewest misses, but a loop needs every cue missed. Take a 3 s shot of a 50 by 60 cm sheet, with
  three pegs cued at 1.7 and the gust `{"start": 0.5, "seconds": 2.4, "speed": 7, "rise": 25}`.
  `--seed 10 --takes 5 --loop` exits 2, though `--seed 10 --loop` works.
- **A peg can let go with a printed peak load that's under its strength,** since only the load is
  rounded to two places. A 150 by 125 cm sheet with no breeze, on `[{"cue": 0.5}, 99]`, prints
  `strength 2.971 N, peak load 2.97 N, let go`. The peg is right, but it reads as a broken rule.
- **Adding a gentle gust weakens a strong one that it overlaps.** A 3 m/s gust around one of 12 m/s
  cut a peg's peak load from 36 N to 14 N. Only NOTES.md says that they're averaged.
- **An `--out` that can't be used is only reported after every take has run,** which can be minutes.
- **The earlier run is removed before the new one is filmed.** Stopping a run leaves neither whole.
- **Pegs can open from loads that the shot doesn't seem to explain.** On a 10 cm line in still air,
  the 31 pegs of a 150 by 10 cm sheet bore 11 times its weight. A lead-in of 0.1 s in a steady
  5 m/s breeze tore off a sheet that holds after the default lead-in.

### What was tried

- 200 random scenes, with values at the ends of the ranges. In each, the summary was the same with
  and without `--out`, the timeline had a row for each failed peg, and the printed strengths gave
  the same files. 71 were looped and matched byte for byte. The rest were refused, with the folder
  unchanged.
- Loads in still air against the cloth's weight, on about 300 shapes and lines. Frames of eight
  scenes were looked at in a browser: lone pegs, a fall, a gale, an updraft, and side and close views.
- An hour's flight in a hurricane, 2,000 gusts, 200 sheets, and 10 m of cloth on a 10 cm line.
- Scenes that were empty, cut short or piped in, repeated and unknown fields, extreme numbers and
  seeds, and many forms of CSS color.
- Folders reached through a link, holding links or holding the scene, six runs at once into one
  folder, a run that was killed, and a full standard output.

## 2027-01-08, a second look, at 0430d1c

Three more bugs. The code hasn't changed since the review above, so its two are still open.

### Bugs

**1. When a peg lets go in a strong wind along the line, the next peg upwind can get 40 times its
load or more, and the sheet can snap back against the wind.**

    {"seconds": 4,
     "wind": {"gusts": [{"start": 0, "seconds": 12, "speed": 12, "heading": 0}]},
     "sheets": [{"width_cm": 200, "height_cm": 200, "pegs": [500, {"cue": 2}, 500]}]}

- Right: a peak of the order of 70 N for peg 1. SPEC.md passes a failed peg's load to the rest, and
  peg 2 never bears more than 16 N. The sheet weighs 12 N. Peg 1 peaks at 64 N if peg 2 holds
  throughout (500), and at 71 N if it goes at once (0.001).
- Seen: `peg 1: strength 500 N, peak load 2793.94 N, held`. Its peak is 41 N when peg 2 lets go, and
  2,794 N one step later. That's the figure by which an animator chooses strengths.
- It can change which pegs fail. With `"overload_steps": 1`, the 500 N peg opens at 1,802 N, one step
  after its neighbor lets go of 13 N. In both runs for comparison, it still bears under 70 N.
- It shows in the frames. Give the sheet `[500, {"cue": 2.6}, {"cue": 2.3}, {"cue": 2}]`, and run
  with `--seed 2 --out shot`. Peg 1's peak goes from 53 N to 14,795 N in a step. Between frames 63
  and 64, the streaming sheet's tail jumps about 80 cm upwind, and the sheet bunches up.

It isn't rare. Of 96 staged shots of bed sheets, in gusts of 8 to 15 m/s, 32 had a peak of over
400 N. Some were at the default heading of 50. It wasn't seen in still air or a face-on wind.

**2. If the folder is replaced during a run, the run succeeds, and leaves a timeline beside frames
that are missing or from another run.**

    {"seconds": 6, "sheets": [{"width_cm": 150, "height_cm": 120, "pegs": [99, 99, 99]}]}

Save that with `--seed 2 --out kept`. Make `current` a link to an empty folder, and run the scene
with `--out current`. Once frame 40 is there, do `ln -sfn kept current`.

- Right: the run finishes in the folder where it began, or exits 1. README.md says that "a folder
  with a timeline holds one whole run".
- Seen: exit 0, and no warning. `kept` has frames 0 to 42 of seed 2, and then the rest of seed 1 with
  its timeline, so neither shot is whole. With a plain folder, `mv shot old; mkdir shot` during the
  run also exits 0, and `shot` has a timeline and frames that start at 45.

**3. Minor: a folder whose path ends in `/.` is refused.** Run any scene with `--out shot/.`, where
`shot` exists.

- Right: it saves in `shot`, as it does for `shot/`, `shot/./` and `.`.
- Seen: exit 1, with `"(an invalid path, such as one with a name that's empty, . or .., or contains
  a slash)": the path or the operation is invalid`.

### For the owner to decide

- **A close-up can't show the pegs.** Zooming in doesn't raise the camera. At a zoom of 2.3 the line
  is at the top edge of the picture, and at 3, a 50 cm sheet's pegs are out of it. Zoom goes to 100.
- **A frame rate that doesn't divide 600 gives unevenly spaced frames.** At 240 a second, as for
  slow motion, they're 2 and 3 steps apart by turns. README.md doesn't warn of it.
- **Two ways to write one heading give different shots.** A 150 by 120 cm sheet in a 6 m/s breeze
  has a peak of 6.93 N on its third peg at a heading of 0, and 9.20 N at 360.

### What was tried

- The loads just before and after a peg lets go, on 100 mixes of sheet, pegs and wind, and then in
  about 170 ordinary shots. Wind from all round, and 20 s of still air, in which loads didn't grow.
- The same moment at five frame rates, which gave the same picture byte for byte. Frames of fallen
  sheets, and views from behind, end on and very close. About 100 frames were parsed as XML.
- A loop's time and memory at 1 to 600 frames a second, on 10 m sheets, and with a million patches.
  The worst took 2.03 times as long as its shot, and a loop four times as long took no more memory.
- Folder names with odd characters, dots and bytes that aren't UTF-8, a limit on file size, signals,
  and a run that was paused for 35 s. Scenes with a byte order mark, in UTF-16, and with bad pegs.
