#!/usr/bin/env python3
# Every combination of the ends of a sheet's ranges, in a hurricane that blows along, down and then
# up. The program panics if the motion stops being finite.
import itertools, subprocess, sys
from concurrent.futures import ThreadPoolExecutor
from helpers import program, write_scene

# More pegs need a finer mesh, so slow/extremes.sh tries the most that there can be, and a lead-in.
peg_limit, lead_in = map(int, sys.argv[1:] or (21, 0))

wind = {
    "breeze": 50,
    "turbulence": 1,
    "gusts": [{"start": start, "seconds": 0.3, "speed": 50, "rise": rise}
              for start, rise in ((0.2, -90), (0.5, 90))],
}


def check(width, height, weight, line_height):
    most = min(width // 5 + 1, peg_limit)
    sheets = [{"width_cm": width, "height_cm": height, "weight_gsm": weight, "pegs": pegs}
              for pegs in ([1e300], [1e300] * most, [1e-300] * 2)]
    scene = {"seconds": 0.8, "lead_in_seconds": lead_in, "line_height_cm": line_height,
             "wind": wind, "sheets": sheets}
    file = write_scene(f"{width}-{height}-{weight}-{line_height}.json", scene)
    run = subprocess.run([program, file], capture_output=True, text=True)
    case = (width, height, weight, line_height, run.stderr)
    assert run.returncode == 0, case
    assert "NaN" not in run.stdout and "Infinity" not in run.stdout, case
    assert [row for row in run.stdout.splitlines() if row.startswith("sheet")] == [
        "sheet 1 stayed on the line", "sheet 2 stayed on the line", "sheet 3 tore free"
    ], case


cases = itertools.product((10, 1000), (10, 1000), (20, 2000), (10, 1000))
with ThreadPoolExecutor(4) as pool:
    list(pool.map(lambda case: check(*case), cases))
