#!/usr/bin/env python3
# A loop of a bed sheet at its real size, and the sample, whose escape can't be looped.
import json, os, pathlib, subprocess

program = os.environ["PROGRAM"]
pathlib.Path("scene.json").write_text(json.dumps({
    "seconds": 4, "wind": {"breeze": 3},
    "sheets": [{"width_cm": 150, "height_cm": 120, "pegs": [40, 40, 40]}],
}))


def files():
    return {file.name: file.read_bytes() for file in pathlib.Path("shot").iterdir()}


# Returns what's saved, what's printed, and the processor time that it took.
def film(*options):
    started = os.times().children_user
    summary = subprocess.check_output([program, "scene.json", "--out", "shot", *options], text=True)
    return files(), summary, os.times().children_user - started


shot, shot_summary, shot_seconds = film()
loop, loop_summary, loop_seconds = film("--loop")
order = [*range(97), *range(95, 0, -1)]
frames = {f"frame-{at:04}.svg": shot[f"frame-{twin:04}.svg"] for at, twin in enumerate(order)}
assert loop == frames | {"timeline.csv": shot["timeline.csv"]}
assert loop_summary == shot_summary + "loop: 192 frames, turning at frame 96\n"
assert loop_seconds < 2 * shot_seconds, (loop_seconds, shot_seconds)

sample = pathlib.Path(__file__).resolve().parent.parent / "examples" / "escape.json"
for folder in ("shot", "new"):
    run = subprocess.run([program, sample, "--loop", "--out", folder], capture_output=True)
    assert (run.returncode, run.stdout) == (2, b"") and b"--loop" in run.stderr
assert files() == loop and not os.path.exists("new")

assert b"--loop" in subprocess.check_output([program, "--help"])
