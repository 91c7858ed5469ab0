#!/usr/bin/env python3
# Cues at their real size: the sample, and the most pegs, on the heaviest cloth in a hurricane.
import json, os, pathlib, re, subprocess


# Returns what's saved, what's printed, and the processor time that it took.
def film(name, scene):
    pathlib.Path(f"{name}.json").write_text(json.dumps(scene))
    started = os.times().children_user
    command = [os.environ["PROGRAM"], f"{name}.json", "--out", name]
    summary = subprocess.check_output(command, text=True)
    seconds = os.times().children_user - started
    return {file.name: file.read_bytes() for file in pathlib.Path(name).iterdir()}, summary, seconds


# Films a scene whose first sheet is cued, and again with the printed strengths. Returns the number
# and the delay of each peg that let go, in order of time.
def check(scene):
    files, summary, seconds = film("cued", scene)
    pegs = scene["sheets"][0]["pegs"]
    cues = [round(peg["cue"] * 600) for peg in pegs]
    pegs[:] = map(float, re.findall(r"strength (\S+) N", summary)[:len(pegs)])
    plain_files, _, plain_seconds = film("plain", scene)
    assert files == plain_files
    assert seconds < 2 * plain_seconds, (seconds, plain_seconds)
    rows = [row.split(",") for row in files["timeline.csv"].decode().splitlines()[1:]]
    assert all(row[3] == "1" for row in rows)
    return [(int(row[4]), int(row[1]) - cues[int(row[4]) - 1]) for row in rows]


sample = pathlib.Path(__file__).resolve().parent.parent / "examples" / "cues.json"
releases = check(json.loads(sample.read_text()))
assert [peg for peg, _ in releases] == [1, 2, 3, 4]
assert all(0 <= delay < 0.3 * 600 for _, delay in releases)

releases = check({
    "seconds": 0.5, "frames_per_second": 2, "lead_in_seconds": 0, "overload_steps": 1,
    "wind": {"breeze": 50, "turbulence": 1},
    "sheets": [{"width_cm": 1000, "height_cm": 100, "weight_gsm": 2000,
                "pegs": [{"cue": step / 600} for step in range(201)]}],
})
assert releases and all(delay >= 0 for _, delay in releases)
