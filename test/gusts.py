#!/usr/bin/env python3
# A sheet that only just tears free does so in the same way, however its gusts are listed.
import itertools, json, os, pathlib, subprocess
from concurrent.futures import ThreadPoolExecutor

gusts = [
    {"start": 0.5, "seconds": 6, "speed": 7, "rise": 20},
    {"start": 1, "seconds": 5, "speed": 9, "heading": 80},
    {"start": 1.5, "seconds": 6, "speed": 6, "heading": 20, "rise": 30},
]


# Returns what's printed, and what's saved.
def film(number, order):
    scene, folder = pathlib.Path(f"{number}.json"), pathlib.Path(f"shot-{number}")
    scene.write_text(json.dumps({
        "seconds": 8, "frames_per_second": 4, "wind": {"gusts": order},
        "sheets": [{"width_cm": 150, "height_cm": 120, "pegs": [8, 8, 8]}],
    }))
    summary = subprocess.check_output([os.environ["PROGRAM"], scene, "--out", folder], text=True)
    return summary, {file.name: file.read_bytes() for file in folder.iterdir()}


with ThreadPoolExecutor(3) as pool:
    shots = list(pool.map(film, range(6), itertools.permutations(gusts)))
assert shots[0][0].startswith("sheet 1 tore free\n")
assert all(shot == shots[0] for shot in shots)
