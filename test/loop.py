#!/usr/bin/env python3
# Loops at their real size: the sample that flaps, and the one whose escape can't be looped.
import os, pathlib, subprocess

program = os.environ["PROGRAM"]
examples = pathlib.Path(__file__).resolve().parent.parent / "examples"


def files():
    return {file.name: file.read_bytes() for file in pathlib.Path("shot").iterdir()}


# Returns what's saved, what's printed, and the processor time that it took.
def film(*options):
    started = os.times().children_user
    command = [program, examples / "breeze.json", "--out", "shot", *options]
    summary = subprocess.check_output(command, text=True)
    return files(), summary, os.times().children_user - started


shot, shot_summary, shot_seconds = film()
loop, loop_summary, loop_seconds = film("--loop")
order = [*range(49), *range(47, 0, -1)]
frames = {f"frame-{at:04}.svg": shot[f"frame-{twin:04}.svg"] for at, twin in enumerate(order)}
assert loop == frames | {"timeline.csv": shot["timeline.csv"]}
assert loop_summary == shot_summary + "loop: 96 frames, turning at frame 48\n"
assert loop_seconds < 2 * shot_seconds, (loop_seconds, shot_seconds)

sample = examples / "escape.json"
for folder in ("shot", "new"):
    run = subprocess.run([program, sample, "--loop", "--out", folder], capture_output=True)
    assert (run.returncode, run.stdout) == (2, b"") and b"--loop" in run.stderr
assert files() == loop and not os.path.exists("new")

assert b"--loop" in subprocess.check_output([program, "--help"])
