#!/usr/bin/env python3
# A sheet that only just tears free does so in the same way, however its gusts are listed.
import itertools
from concurrent.futures import ThreadPoolExecutor
from helpers import film, write_scene

gusts = [
    {"start": 0.5, "seconds": 6, "speed": 7, "rise": 20},
    {"start": 1, "seconds": 5, "speed": 9, "heading": 80},
    {"start": 1.5, "seconds": 6, "speed": 6, "heading": 20, "rise": 30},
]


def film_in_order(number, order):
    scene_file = write_scene(f"{number}.json", {
        "seconds": 8, "frames_per_second": 4, "wind": {"gusts": order},
        "sheets": [{"width_cm": 150, "height_cm": 120, "pegs": [8, 8, 8]}],
    })
    return film(scene_file, f"shot-{number}")


with ThreadPoolExecutor(3) as pool:
    first, *others = pool.map(film_in_order, range(6), itertools.permutations(gusts))
assert first.printed.startswith("sheet 1 tore free\n")
assert all((run.printed, run.files) == (first.printed, first.files) for run in others)
