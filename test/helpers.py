# What the scripts in this folder share. Each runs the built program in an empty folder.
import json, os, pathlib, subprocess
from collections import namedtuple

program = os.environ["PROGRAM"]
examples = pathlib.Path(__file__).resolve().parent.parent / "examples"

# What a run printed, what it saved, and the processor time that it took. The time is only right if
# no other run ends meanwhile.
Run = namedtuple("Run", "printed files seconds")


def write_scene(name, scene):
    pathlib.Path(name).write_text(json.dumps(scene))
    return name


def read_folder(folder):
    return {file.name: file.read_bytes() for file in pathlib.Path(folder).iterdir()}


# Saves a scene in a folder, and fails unless the program succeeds.
def film(scene_file, folder, *options):
    started = os.times().children_user
    printed = subprocess.check_output([program, scene_file, "--out", folder, *options], text=True)
    return Run(printed, read_folder(folder), os.times().children_user - started)
