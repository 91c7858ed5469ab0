#!/usr/bin/env python3
# A run finishes in the folder where it began, though --out's path is made to lead elsewhere.
import os, shutil, signal, subprocess, time
from helpers import film, program, read_folder, write_scene

scene_file = write_scene("scene.json", {
    "seconds": 6, "sheets": [{"width_cm": 150, "height_cm": 120, "pegs": [99, 99, 99]}],
})


# Saves in `out`, and calls `change` after frame 40. Returns the exit code and any message.
def disturb(out, change):
    command, pipe = [program, scene_file, "--out", out], subprocess.PIPE
    with subprocess.Popen(command, stdout=pipe, stderr=pipe, text=True) as run:
        while run.poll() is None and not os.path.exists(f"{out}/frame-0040.svg"):
            time.sleep(0.005)
        run.send_signal(signal.SIGSTOP)
        try:
            assert not os.path.exists(f"{out}/timeline.csv")
            change()
        finally:
            run.send_signal(signal.SIGCONT)
        return run.wait(), run.stderr.read()


whole = film(scene_file, "whole").files
kept = film(scene_file, "kept", "--seed", "2").files

os.mkdir("first")
os.symlink("first", "current")
assert disturb("current", lambda: (os.remove("current"), os.symlink("kept", "current"))) == (0, "")
assert read_folder("kept") == kept and read_folder("first") == whole

assert disturb("shot", lambda: (os.rename("shot", "old"), os.mkdir("shot"))) == (0, "")
assert read_folder("shot") == {} and read_folder("old") == whole

# A folder that's removed can't be finished in.
code, message = disturb("gone", lambda: (shutil.rmtree("gone"), os.mkdir("gone")))
assert code == 1 and '"gone/' in message and read_folder("gone") == {}
