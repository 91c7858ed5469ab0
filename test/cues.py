#!/usr/bin/env python3
# Cues at their real size: the sample, and the most pegs, on the heaviest cloth in a hurricane.
import json, re
from helpers import examples, film, write_scene


# Films a scene whose first sheet is cued, and again with the printed strengths. Returns the number
# and the delay of each peg that let go, in order of time.
def check(scene):
    cued = film(write_scene("cued.json", scene), "cued")
    pegs = scene["sheets"][0]["pegs"]
    cues = [round(peg["cue"] * 600) for peg in pegs]
    pegs[:] = map(float, re.findall(r"strength (\S+) N", cued.printed)[:len(pegs)])
    plain = film(write_scene("plain.json", scene), "plain")
    assert cued.files == plain.files
    assert cued.seconds < 2 * plain.seconds, (cued.seconds, plain.seconds)
    rows = [row.split(",") for row in cued.files["timeline.csv"].decode().splitlines()[1:]]
    assert all(row[3] == "1" for row in rows)
    return [(int(row[4]), int(row[1]) - cues[int(row[4]) - 1]) for row in rows]


releases = check(json.loads((examples / "cues.json").read_text()))
assert [peg for peg, _ in releases] == [1, 2, 3, 4]
assert all(0 <= delay < 0.3 * 600 for _, delay in releases)

releases = check({
    "seconds": 0.5, "frames_per_second": 2, "lead_in_seconds": 0, "overload_steps": 1,
    "wind": {"breeze": 50, "turbulence": 1},
    "sheets": [{"width_cm": 1000, "height_cm": 100, "weight_gsm": 2000,
                "pegs": [{"cue": step / 600} for step in range(201)]}],
})
assert releases and all(delay >= 0 for _, delay in releases)
