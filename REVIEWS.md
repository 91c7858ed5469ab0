# Reviews

## 2027-01-08, at acac0d9

Two bugs, each against a line of NOTES.md. No panic, lost data or broken rule of SPEC.md was seen.

### Bugs

**1. Listing the same gusts in another order can change whether a sheet escapes.**

    {"seconds": 8,
     "wind": {"gusts": [
       {"start": 0.5, "seconds": 6, "speed": 7, "rise": 20},
       {"start": 1, "seconds": 5, "speed": 9, "heading": 80},
       {"start": 1.5, "seconds": 6, "speed": 6, "heading": 20, "rise": 30}]},
     "sheets": [{"width_cm": 150, "height_cm": 120, "pegs": [8, 8, 8]}]}

Run that with no options, and again with the first and last gusts swapped.

- Right: the same summary both times. It's the same schedule and seed, and NOTES.md says that gusts
  "can be listed in any order". An animator who tidies her list shouldn't lose her shot.
- Seen: as written, `sheet 1 tore free`, with pegs going at 3.860, 3.977 and 4.453 s. Swapped,
  `sheet 1 stayed on the line`, and all three held. With pegs of 99 N, the six orders give three
  different sets of peak loads.

**2. Some cues that are halfway between two steps are rounded down, so the peg can go a step early.**
This is minor, as a step is 1/600 s.

    {"seconds": 1, "overload_steps": 61,
     "sheets": [{"width_cm": 50, "height_cm": 60, "pegs": [{"cue": 0.1025}, 99]}]}

- Right: 0.1025 s is 61.5 steps, and NOTES.md rounds "upward from halfway". So the peg holds until
  step 62, as it does for a cue of 0.1026, with a strength of 0.427 N.
- Seen: a strength of 0.001 N, and the timeline has it letting go at step 61. A cue of 0.1075, which
  is 64.5 steps, is rounded up as it should be.

### For the owner to decide

Each of these is as README.md or NOTES.md says, but could hurt a user.

- **`--takes` with `--loop` refuses when one of the takes could be looped.** The best take has the
  fewest misses, but a loop needs every cue missed. Take a 3 s shot of a 50 by 60 cm sheet, with
  three pegs cued at 1.7 and the gust `{"start": 0.5, "seconds": 2.4, "speed": 7, "rise": 25}`.
  `--seed 10 --takes 5 --loop` exits 2, though `--seed 10 --loop` works.
- **A peg can let go with a printed peak load that's under its strength,** since only the load is
  rounded to two places. A 150 by 125 cm sheet with no breeze, on `[{"cue": 0.5}, 99]`, prints
  `strength 2.971 N, peak load 2.97 N, let go`. The peg is right, but it reads as a broken rule.
- **Adding a gentle gust weakens a strong one that it overlaps.** A 3 m/s gust around one of 12 m/s
  cut a peg's peak load from 36 N to 14 N. Only NOTES.md says that they're averaged.
- **An `--out` that can't be used is only reported after every take has run,** which can be minutes.
- **The earlier run is removed before the new one is filmed.** Stopping a run leaves neither whole.
- **Pegs can open from loads that the shot doesn't seem to explain.** On a 10 cm line in still air,
  the 31 pegs of a 150 by 10 cm sheet bore 11 times its weight. A lead-in of 0.1 s in a steady
  5 m/s breeze tore off a sheet that holds after the default lead-in.

### What was tried

- 200 random scenes, with values at the ends of the ranges. In each, the summary was the same with
  and without `--out`, the timeline had a row for each failed peg, and the printed strengths gave
  the same files. 71 were looped and matched byte for byte. The rest were refused, with the folder
  unchanged.
- Loads in still air against the cloth's weight, on about 300 shapes and lines. Frames of eight
  scenes were looked at in a browser: lone pegs, a fall, a gale, an updraft, and side and close views.
- An hour's flight in a hurricane, 2,000 gusts, 200 sheets, and 10 m of cloth on a 10 cm line.
- Scenes that were empty, cut short or piped in, repeated and unknown fields, extreme numbers and
  seeds, and many forms of CSS color.
- Folders reached through a link, holding links or holding the scene, six runs at once into one
  folder, a run that was killed, and a full standard output.
