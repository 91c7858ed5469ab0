#!/usr/bin/env python3
# Loops at their real size: the sample that flaps, and the one whose escape can't be looped.
import os, subprocess
from helpers import examples, film, program, read_folder

shot = film(examples / "breeze.json", "shot")
loop = film(examples / "breeze.json", "shot", "--loop")
order = [*range(49), *range(47, 0, -1)]
frames = {f"frame-{at:04}.svg": shot.files[f"frame-{twin:04}.svg"] for at, twin in enumerate(order)}
assert loop.files == frames | {"timeline.csv": shot.files["timeline.csv"]}
assert loop.printed == shot.printed + "loop: 96 frames, turning at frame 48\n"
assert loop.seconds < 2 * shot.seconds, (loop.seconds, shot.seconds)

sample = examples / "escape.json"
for folder in ("shot", "new"):
    run = subprocess.run([program, sample, "--loop", "--out", folder], capture_output=True)
    assert (run.returncode, run.stdout) == (2, b"") and b"--loop" in run.stderr
assert read_folder("shot") == loop.files and not os.path.exists("new")

assert b"--loop" in subprocess.check_output([program, "--help"])
