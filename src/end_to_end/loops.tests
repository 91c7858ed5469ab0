// What --loop saves, and what it refuses.
import io
import server/scenarios { CommandResult, check_concurrent, read_file, run_command, write_file }
import ../main { expect_summary, with_tool }
import ./saved { SavedRun, saved_run }
import ./scenes { brief_shot, handkerchiefs, rising_gust, tea_towel }

// Makes a shot into a loop, as the animator used to by hand.
fn there_and_back(shot: SavedRun) -> SavedRun {
  forward = shot.frames.values()
  var frames = Map<Text, Text>()
  for at, svg in forward + forward[1..forward.size - 1].reversed() {
    frames["frame-{at.zero_pad(4)}.svg"] = svg
  }

  SavedRun { ..shot, frames }
}

// Saves a scene without --loop and then over that with it, and compares the two.
fn expect_loop(source: Str, summary: Str, last_line: Str) {
  with_tool(() => {
    write_file("scene.json", source)
    expect run_command("scene.json --out shot") == CommandResult { stdout: "{summary}\n" }
    shot = saved_run("shot")
    expect run_command("scene.json --loop --out shot")
      == CommandResult { stdout: "{summary}\n{last_line}\n" }
    expect shot.timeline is not none and saved_run("shot") == there_and_back(shot)
  })
}

const flapping = `
  {
    "seconds": 2, "wind": {"breeze": 3},
    "sheets": [{
      "width_cm": 150, "height_cm": 120, "pegs": [40, 40, 40],
      "stripes": [{"color": "tomato", "width_cm": 10}, {"color": "#fff", "width_cm": 6}]
    }]
  }
  `

test "a loop runs forward and then back, and adds nothing to any load" with scenarios {
  summary = """
    sheet 1 stayed on the line
      peg 1: strength 40 N, peak load 3.69 N, held
      peg 2: strength 40 N, peak load 2.14 N, held
      peg 3: strength 40 N, peak load 2.30 N, held
    """

  expect_loop(flapping, summary, "loop: 96 frames, turning at frame 48")
}

test "a loop is summed up without --out too" with scenarios {
  summary = """
    sheet 1 stayed on the line
      peg 1: strength 40 N, peak load 2.61 N, held
      peg 2: strength 40 N, peak load 2.93 N, held
      peg 3: strength 40 N, peak load 2.10 N, held
    loop: 96 frames, turning at frame 48
    """

  expect_summary(flapping, summary, "--seed 9 --loop")
}

test "a loop turns at the running time's nearest frame" with scenarios {
  source = `
    {
      "seconds": 1.27, "frames_per_second": 10,
      "wind": {"gusts": [{"start": 0.2, "seconds": 1, "speed": 6, "rise": 20}]},
      "sheets": [
        {"width_cm": 40, "height_cm": 50, "pegs": [30, 30]},
        {"width_cm": 40, "height_cm": 50, "pegs": [30]}
      ]
    }
    `

  summary = """
    sheet 1 stayed on the line
      peg 1: strength 30 N, peak load 1.41 N, held
      peg 2: strength 30 N, peak load 0.836 N, held
    sheet 2 stayed on the line
      peg 1: strength 30 N, peak load 1.60 N, held
    """

  expect_loop(source, summary, "loop: 26 frames, turning at frame 13")
}

test "a running time that's halfway between two frames ends at the later" with scenarios {
  summary = """
    sheet 1 stayed on the line
      peg 1: strength 30 N, peak load 0.346 N, held
      peg 2: strength 30 N, peak load 0.283 N, held
    loop: 30 frames, turning at frame 15
    """

  expect_summary(tea_towel(seconds: 0.58, frames_per_second: 25), summary, "--loop")
}

test "the shortest loop has no way back" with scenarios {
  summary = """
    sheet 1 stayed on the line
      peg 1: strength 30 N, peak load 0.346 N, held
      peg 2: strength 30 N, peak load 0.240 N, held
    """

  expect_loop(tea_towel(seconds: 0.03), summary, "loop: 2 frames, turning at frame 1")
}

test "the best take is looped, if its pegs miss their cues" with scenarios {
  source = `
    {
      "seconds": 3, "frames_per_second": 12, "lead_in_seconds": 1,
      "wind": {"breeze": 1, "gusts": [{"start": 0, "seconds": 1.5, "speed": 9}]},
      "sheets": [{"width_cm": 40, "height_cm": 50, "pegs": [{"cue": 2.5}, 30]}]
    }
    `

  printed = """
    seed 1: 1 missed, worst delay 0.000 s
    seed 2: 1 missed, worst delay 0.000 s
    best take: seed 1
    sheet 1 stayed on the line
      peg 1: strength 3.341 N, peak load 5.68 N, held, missed its cue
      peg 2: strength 30 N, peak load 4.02 N, held
    loop: 72 frames, turning at frame 36
    """

  expect_summary(source, printed, "--takes 2 --loop")
}

test "a loop replaces a longer run, and is replaced by a shorter one" with scenarios {
  with_tool(() => {
    write_file("long.json", brief_shot(last_frame: 6, color: "blue", pegs_hold: true))
    write_file("short.json", brief_shot(last_frame: 2, color: "red", pegs_hold: true))
    expect run_command("short.json --out alone").exit_code == 0
    expect run_command("long.json --out shot").exit_code == 0
    expect run_command("short.json --loop --out shot").exit_code == 0
    expect saved_run("shot") == there_and_back(saved_run("alone"))
    expect run_command("short.json --out shot").exit_code == 0
    expect saved_run("shot") == saved_run("alone")
  })
}

test "whatever fails, a loop that has a timeline has its whole way back" with scenarios {
  with_tool(() => {
    write_file("scene.json", brief_shot(last_frame: 2, color: "red", pegs_hold: true))
    expect run_command("scene.json --out plain").exit_code == 0
    outcome = simulate(() => run_command("scene.json --loop --out shot"))
    if outcome.exit_code == 0 or read_file("shot/timeline.csv") is not none {
      expect saved_run("shot") == there_and_back(saved_run("plain"))
    }
  })
}

test "a loop's way back is never copied from another run's frames" with scenarios {
  set_time_limit(120s)
  with_tool(() => {
    write_file("first.json", brief_shot(last_frame: 2, color: "blue", pegs_hold: true))
    write_file("second.json", brief_shot(last_frame: 1, color: "red", pegs_hold: true))
    check_concurrent("first.json --loop --out shot", "second.json --out shot")
  })
}

// Tries to loop a scene with no folder, a new one and one that holds an earlier run.
fn expect_no_loop(source: Str, message: Str, options: Str = "", stdout: Str = "") {
  with_tool(() => {
    write_file("earlier.json", brief_shot(last_frame: 2, color: "blue", pegs_hold: false))
    expect run_command("earlier.json --out shot").exit_code == 0
    earlier = saved_run("shot")
    write_file("scene.json", source)
    for out in ["", "--out new", "--out shot"] {
      expect run_command("scene.json --loop {options} {out}")
        == CommandResult { exit_code: 2, stdout, stderr: "laundry: {message} (see --help)\n" }
    }

    expect saved_run("shot") == earlier
    expect not scenarios.main_host().run_function(() => io.exists("new") catch e { panic("{e}") })
  })
}

test "a shot that has only frame 0 can't be looped, and no take of it is tried" with scenarios {
  message = "--loop needs a shot of at least two frames"
  expect_no_loop(tea_towel(seconds: 0.02), message)
  expect_no_loop(tea_towel(seconds: 0.02, pegs: `30, {"cue": 0}`), message, "--takes 2")
  expect_no_loop(tea_towel(seconds: 0.0), message, "--takes 2")  // It has no cue, either.
}

test "a shot can't be looped if a peg lets go, even at its last step" with scenarios {
  (step, frame) = each((60, 2), (150, 3))
  expect_no_loop(
    handkerchiefs(overload_steps: step, lead_in_seconds: 0.0),
    "--loop needs every peg to hold, but peg 1 of sheet 2 lets go by frame {frame}",
  )
}

test "a shot can't be looped if a peg lets go in still air" with scenarios {
  source = `
    {
      "seconds": 0.25, "overload_steps": 150, "wind": {"breeze": 0},
      "sheets": [
        {"width_cm": 40, "height_cm": 50, "pegs": [30, 30]},
        {"width_cm": 40, "height_cm": 50, "pegs": [30, 0.001]}
      ]
    }
    `

  expect_no_loop(source, "--loop needs every peg to hold, but peg 2 of sheet 2 lets go by frame 6")
}

test "the best take can't be looped if a peg keeps its cue" with scenarios {
  expect_no_loop(
    rising_gust(`50, {"cue": 0}`),
    "--loop needs every peg to hold, but peg 2 of sheet 1 lets go by frame 1",
    "--takes 1",
    stdout: "seed 1: 0 missed, worst delay 0.008 s\nbest take: seed 1\n",
  )
}

test "every take's line is printed before the best take's loop is refused" with scenarios {
  source = `
    {
      "seconds": 1, "wind": {"breeze": 0},
      "sheets": [{"width_cm": 40, "height_cm": 50, "pegs": [30, {"cue": 0}]}]
    }
    `

  printed = """
    seed 1: 0 missed, worst delay 0.050 s
    seed 2: 0 missed, worst delay 0.050 s
    best take: seed 1
    """

  message = "--loop needs every peg to hold, but peg 2 of sheet 1 lets go by frame 2"
  expect_no_loop(source, message, "--takes 2", stdout: "{printed}\n")
}
