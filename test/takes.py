#!/usr/bin/env python3
# The most takes that there can be, saved over an earlier run.
import json, os, pathlib, re, subprocess

program = os.environ["PROGRAM"]
pathlib.Path("scene.json").write_text(json.dumps({
    "seconds": 3, "frames_per_second": 2,
    "wind": {"gusts": [{"start": 0.5, "seconds": 2.4, "speed": 7, "rise": 25}]},
    "sheets": [{"width_cm": 30, "height_cm": 30, "pegs": [{"cue": 1.7}] * 3}],
}))


def run(*options):
    return subprocess.check_output([program, "scene.json", *options], text=True).splitlines()


def files(folder):
    return {file.name: file.read_bytes() for file in pathlib.Path(folder).iterdir()}


run("--seed", "0", "--out", "shot")
earlier = files("shot")

# A search that's stopped after its first take leaves the earlier run as it was.
search = ["--takes", "100", "--out", "shot"]
with subprocess.Popen([program, "scene.json", *search], stdout=subprocess.PIPE) as stopped:
    assert stopped.stdout.readline().startswith(b"seed 1: ")
    stopped.kill()
assert files("shot") == earlier

rows = run(*search)
takes = [re.fullmatch(r"seed (\d+): (\d) missed, worst delay (.+) s", row) for row in rows[:100]]
assert [int(take[1]) for take in takes] == list(range(1, 101))
missed, delay, seed = min((int(take[2]), float(take[3]), int(take[1])) for take in takes)
assert rows[100] == f"best take: seed {seed}"

summary = run("--seed", str(seed), "--out", "alone")
assert rows[101:] == summary
assert files("shot") == files("alone") != earlier
assert sum(row.endswith("missed its cue") for row in summary) == missed
assert max(map(float, re.findall(r"(\S+) s after", "\n".join(summary))), default=0) == delay
