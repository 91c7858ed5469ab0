#!/usr/bin/env python3
# The most takes that there can be, saved over an earlier run.
import re, subprocess
from helpers import film, program, read_folder, write_scene

scene_file = write_scene("scene.json", {
    "seconds": 3, "frames_per_second": 2,
    "wind": {"gusts": [{"start": 0.5, "seconds": 2.4, "speed": 7, "rise": 25}]},
    "sheets": [{"width_cm": 30, "height_cm": 30, "pegs": [{"cue": 1.7}] * 3}],
})
earlier = film(scene_file, "shot", "--seed", "0")

# A search that's stopped after its first take leaves the earlier run as it was.
command = [program, scene_file, "--takes", "100", "--out", "shot"]
with subprocess.Popen(command, stdout=subprocess.PIPE) as stopped:
    assert stopped.stdout.readline().startswith(b"seed 1: ")
    stopped.kill()
assert read_folder("shot") == earlier.files

best = film(scene_file, "shot", "--takes", "100")
rows = best.printed.splitlines()
takes = [re.fullmatch(r"seed (\d+): (\d) missed, worst delay (.+) s", row) for row in rows[:100]]
assert [int(take[1]) for take in takes] == list(range(1, 101))
missed, delay, seed = min((int(take[2]), float(take[3]), int(take[1])) for take in takes)
assert rows[100] == f"best take: seed {seed}"

alone = film(scene_file, "alone", "--seed", str(seed))
summary = alone.printed.splitlines()
assert rows[101:] == summary
assert best.files == alone.files != earlier.files
assert sum(row.endswith("missed its cue") for row in summary) == missed
assert max(map(float, re.findall(r"(\S+) s after", alone.printed)), default=0) == delay
