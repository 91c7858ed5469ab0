#!/usr/bin/env python3
# A run finishes in the folder where it began, though --out's path is made to lead elsewhere.
import json, os, pathlib, shutil, signal, subprocess, time

pathlib.Path("scene.json").write_text(json.dumps({
    "seconds": 6, "sheets": [{"width_cm": 150, "height_cm": 120, "pegs": [99, 99, 99]}],
}))
command = [os.environ["PROGRAM"], "scene.json"]


def files(folder):
    return {file.name: file.read_bytes() for file in pathlib.Path(folder).iterdir()}


# Saves in `out`, and calls `change` after frame 40. Returns the exit code and any message.
def film(out, change):
    pipe = subprocess.PIPE
    with subprocess.Popen([*command, "--out", out], stdout=pipe, stderr=pipe, text=True) as run:
        while run.poll() is None and not os.path.exists(f"{out}/frame-0040.svg"):
            time.sleep(0.005)
        run.send_signal(signal.SIGSTOP)
        try:
            assert not os.path.exists(f"{out}/timeline.csv")
            change()
        finally:
            run.send_signal(signal.SIGCONT)
        return run.wait(), run.stderr.read()


subprocess.check_output([*command, "--out", "whole"])
subprocess.check_output([*command, "--seed", "2", "--out", "kept"])
whole, kept = files("whole"), files("kept")

os.mkdir("first")
os.symlink("first", "current")
assert film("current", lambda: (os.remove("current"), os.symlink("kept", "current"))) == (0, "")
assert files("kept") == kept and files("first") == whole

assert film("shot", lambda: (os.rename("shot", "old"), os.mkdir("shot"))) == (0, "")
assert files("shot") == {} and files("old") == whole

# A folder that's removed can't be finished in.
code, message = film("gone", lambda: (shutil.rmtree("gone"), os.mkdir("gone")))
assert code == 1 and '"gone/' in message and files("gone") == {}
