#!/usr/bin/env python3
# Runs the sample scene at its real size, twice, and reads what it saves.
import csv, filecmp, os, subprocess
import xml.etree.ElementTree as xml
from helpers import examples, program

scene = examples / "escape.json"
runs = [subprocess.Popen([program, scene, "--out", out]) for out in ("one", "two")]
assert [run.wait() for run in runs] == [0, 0]

frames = [f"frame-{number:04}.svg" for number in range(9 * 24 + 1)]
assert sorted(os.listdir("one")) == frames + ["timeline.csv"]
assert all(filecmp.cmp(f"one/{name}", f"two/{name}", shallow=False) for name in os.listdir("one"))

with open("one/timeline.csv") as file:
    rows = list(csv.DictReader(file))
assert [(row["sheet"], row["pegs_left"]) for row in rows] == [("1", "2"), ("1", "1"), ("1", "0")]
assert all(float(row["peak_load_n"]) > float(row["strength_n"]) for row in rows)


def pegs(frame):
    root = xml.parse(f"one/{frames[frame]}").getroot()
    assert root.tag == "{http://www.w3.org/2000/svg}svg"
    return {shape.get("d") for shape in root.iter() if shape.get("stroke") == "#ce9248"}


# Each peg is drawn on the line until the frame that the timeline gives, and never again. If it lets
# go at that frame's very step, it has had no time to move, and leaves in the next.
def frame_of_leaving(row):
    frame = int(row["frame"])
    return frame + 1 if int(row["step"]) == frame * 25 else frame


on_the_line = pegs(0)
assert len(on_the_line) == 11
for frame in range(len(frames)):
    failed = sum(frame_of_leaving(row) <= frame for row in rows)
    assert len(pegs(frame) & on_the_line) == 11 - failed, frame
