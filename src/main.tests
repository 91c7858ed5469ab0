// These tests run the real main on a simulated machine. Each feature has more in end_to_end/.
import server/scenarios { CommandResult, read_file, run_command, write_file }
import ./end_to_end/saved { printed_strengths, saved_run }
import ./end_to_end/scenes { handkerchiefs, rising_gust, tea_towel, three_cues }

pub fn with_tool(commands: fn()) { scenarios.run(main, autostart: false, commands) }

pub fn expect_summary(source: Str, summary: Str, options: Str = "") {
  with_tool(() => {
    write_file("scene.json", source)
    expect run_command("scene.json {options}") == CommandResult { stdout: "{summary}\n" }
  })
}

test "it prints what became of each peg, and saves the timeline" with scenarios {
  with_tool(() => {
    summary = """
      sheet 1 stayed on the line
        peg 1: strength 50 N, peak load 0.0377 N, held
        peg 2: strength 50 N, peak load 0.0411 N, held
      sheet 2 tore free
        peg 1: strength 0.000001 N, peak load 0.0178 N, let go at 0.100 s (frame 2)
        peg 2: strength 0.000001 N, peak load 0.0210 N, let go at 0.100 s (frame 2)
      """

    rows = """
      seconds,step,frame,sheet,peg,strength_n,peak_load_n,pegs_left
      0.100,60,2,2,1,0.000001,0.0178,1
      0.100,60,2,2,2,0.000001,0.0210,0
      """

    write_file("scene.json", handkerchiefs(lead_in_seconds: 0.0))
    expect run_command("scene.json --out shot") == CommandResult { stdout: "{summary}\n" }
    expect read_file("shot/timeline.csv") == "{rows}\n"
  })
}

test "it saves a frame for the start, the end and each moment between" with scenarios {
  with_tool(() => {
    write_file("scene.json", handkerchiefs())
    _ = run_command("scene.json --out shot")
    for frame in 0..=3 {
      svg = read_file("shot/frame-000{frame}.svg") else ""
      expect svg.starts_with("<svg xmlns=") and svg.ends_with("</svg>\n")
    }

    expect read_file("shot/frame-0004.svg") is none
  })
}

test "the frame rate doesn't change the motion" with scenarios {
  with_tool(() => {
    write_file("rough.json", handkerchiefs(frames_per_second: 12))
    write_file("smooth.json", handkerchiefs(frames_per_second: 24))
    _ = run_command("rough.json --out rough")
    _ = run_command("smooth.json --out smooth")
    expect read_file("rough/frame-0003.svg") is some(svg)
      and read_file("smooth/frame-0006.svg") == svg
  })
}

test "a seed repeats its run, and --seed replaces the scene's" with scenarios {
  with_tool(() => {
    write_file("scene.json", handkerchiefs())
    first = run_command("scene.json")
    expect run_command("scene.json --seed 3") == first
    expect run_command("scene.json --seed 4").stdout != first.stdout
  })
}

test "a scene that can't be used exits with 2, and saves nothing" with scenarios {
  with_tool(() => {
    expect run_command("x")
      == CommandResult { exit_code: 2, stderr: "laundry: \"x\": no such file or folder\n" }
    write_file("bad.json", tea_towel(seconds: 0.25, pegs: "50, -1"))
    expect run_command("bad.json --out shot") == CommandResult {
      exit_code: 2,
      stderr: "laundry: \"sheets[0].pegs[1]\": must be more than 0\n",
    }

    expect read_file("shot/timeline.csv") is none
  })
}

test "saving frames doesn't change what's printed" with scenarios {
  with_tool(() => {
    write_file("late.json", handkerchiefs(overload_steps: each(150, 151)))  // It ends at step 150.
    expect run_command("late.json") == run_command("late.json --out shot")
  })
}

test "with no lead-in, the breeze strikes a sheet at rest" with scenarios {
  source = `
    {
      "seconds": 3, "lead_in_seconds": 0,
      "wind": {"breeze": 5, "heading": 90, "turbulence": 0},
      "sheets": [{"width_cm": 150, "height_cm": 120, "pegs": [5, 5, 5]}]
    }
    `

  summary = """
    sheet 1 tore free
      peg 1: strength 5 N, peak load 8.21 N, let go at 0.263 s (frame 7)
      peg 2: strength 5 N, peak load 6.33 N, let go at 0.152 s (frame 4)
      peg 3: strength 5 N, peak load 10.00 N, let go at 0.272 s (frame 7)
    """

  expect_summary(source, summary)
}

test "with no lead-in, eddies and a gust meet a sheet just as it settled" with scenarios {
  source = `
    {
      "seconds": 1, "lead_in_seconds": 0, "seed": 7,
      "wind": {"breeze": 3, "gusts": [{"start": 0.2, "seconds": 2, "speed": 6, "rise": 20}]},
      "sheets": [{"width_cm": 150, "height_cm": 120, "pegs": [50, 50, 50]}]
    }
    `

  summary = """
    sheet 1 stayed on the line
      peg 1: strength 50 N, peak load 4.98 N, held
      peg 2: strength 50 N, peak load 5.14 N, held
      peg 3: strength 50 N, peak load 3.82 N, held
    """

  expect_summary(source, summary)
}

test "with no breeze, the default lead-in changes nothing" with scenarios {
  source = `
    {
      "seconds": 1, "seed": 3,
      "wind": {"breeze": 0, "gusts": [{"start": 0, "seconds": 2, "speed": 6}]},
      "sheets": [{"width_cm": 150, "height_cm": 120, "pegs": [50, 3, 50]}]
    }
    `

  summary = """
    sheet 1 stayed on the line
      peg 1: strength 50 N, peak load 16.21 N, held
      peg 2: strength 3 N, peak load 5.22 N, let go at 0.382 s (frame 10)
      peg 3: strength 50 N, peak load 14.36 N, held
    """

  expect_summary(source, summary)
}

test "a gale in the lead-in neither loads nor opens the weakest pegs" with scenarios {
  source = `
    {
      "seconds": 0, "overload_steps": 1,
      "wind": {"breeze": 20},
      "sheets": [{"width_cm": 150, "height_cm": 120, "pegs": [0.001, 0.001, 0.001]}]
    }
    `

  summary = """
    sheet 1 stayed on the line
      peg 1: strength 0.001 N, peak load 0.00 N, held
      peg 2: strength 0.001 N, peak load 0.00 N, held
      peg 3: strength 0.001 N, peak load 0.00 N, held
    """

  expect_summary(source, summary)
}

test "no load counts in the longest lead-in" with scenarios {
  source = `
    {
      "seconds": 0, "lead_in_seconds": 60,
      "wind": {"breeze": 5, "heading": 90, "turbulence": 0},
      "sheets": [{"width_cm": 30, "height_cm": 30, "pegs": [0.001, 0.001]}]
    }
    `

  summary = """
    sheet 1 stayed on the line
      peg 1: strength 0.001 N, peak load 0.00 N, held
      peg 2: strength 0.001 N, peak load 0.00 N, held
    """

  expect_summary(source, summary)
}

test "a lead-in that isn't 0 to 60 is a bad scene" with scenarios {
  with_tool(() => {
    write_file("bad.json", handkerchiefs(lead_in_seconds: each(-0.5, -0.0001, 60.0001, 60.5)))
    expect run_command("bad.json")
      == CommandResult { exit_code: 2, stderr: "laundry: \"lead_in_seconds\": must be 0 to 60\n" }
  })
}

test "pegs that share a cue let go at it or soon after" with scenarios {
  source = `
    {
      "seconds": 4,
      "wind": {"gusts": [{"start": 2, "seconds": 3, "speed": 8, "rise": 25}]},
      "sheets": [
        {"width_cm": 150, "height_cm": 120, "pegs": [{"cue": 2.5}, {"cue": 2.5}, {"cue": 2.5}]}
      ]
    }
    `

  summary = """
    sheet 1 tore free
      peg 1: strength 3.24 N, peak load 6.09 N, let go at 2.500 s (frame 60), 0.000 s after its cue
      peg 2: strength 1.891 N, peak load 4.07 N, let go at 2.518 s (frame 61), 0.018 s after its cue
      peg 3: strength 2.207 N, peak load 4.40 N, let go at 2.647 s (frame 64), 0.147 s after its cue
    """

  expect_summary(source, summary)
}

test "cues mix with strengths, and a peg may go late or out of turn" with scenarios {
  source = `
    {
      "seconds": 3, "seed": 2,
      "wind": {"gusts": [{"start": 0.5, "seconds": 10, "speed": 12, "rise": 25}]},
      "sheets": [
        {"width_cm": 50, "height_cm": 60, "pegs": [{"cue": 2.2}, {"cue": 1.6}, {"cue": 1}]},
        {"width_cm": 50, "height_cm": 60, "pegs": [50, {"cue": 0}, 50]}
      ]
    }
    `

  summary = """
    sheet 1 tore free
      peg 1: strength 1.041 N, peak load 1.75 N, let go at 2.300 s (frame 56), 0.100 s after its cue
      peg 2: strength 0.5 N, peak load 1.01 N, let go at 2.160 s (frame 52), 0.560 s after its cue
      peg 3: strength 0.38 N, peak load 1.00 N, let go at 2.233 s (frame 54), 1.233 s after its cue
    sheet 2 stayed on the line
      peg 1: strength 50 N, peak load 8.59 N, held
      peg 2: strength 0.001 N, peak load 0.329 N, let go at 0.050 s (frame 2), 0.050 s after its cue
      peg 3: strength 50 N, peak load 5.81 N, held
    """

  expect_summary(source, summary)
}

test "a peg that misses its cue isn't an error" with scenarios {
  source = `
    {
      "seconds": 3, "overload_steps": 1,
      "wind": {"gusts": [{"start": 0.2, "seconds": 1, "speed": 9, "rise": 25}]},
      "sheets": [
        {"width_cm": 50, "height_cm": 60, "pegs": [{"cue": 3}, {"cue": 2.5}]}
      ]
    }
    `

  summary = """
    sheet 1 stayed on the line
      peg 1: strength 4.631 N, peak load 4.63 N, held, missed its cue
      peg 2: strength 4.785 N, peak load 4.78 N, held, missed its cue
    """

  expect_summary(source, summary)
}

test "a cue after the last frame is a bad scene, even within the running time" with scenarios {
  source = `
    {
      "seconds": 1.4, "frames_per_second": 1,
      "sheets": [
        {"width_cm": 50, "height_cm": 60, "pegs": [5, {"cue": 1.2}]}
      ]
    }
    `

  with_tool(() => {
    write_file("bad.json", source)
    expect run_command("bad.json") == CommandResult {
      exit_code: 2,
      stderr: "laundry: \"sheets[0].pegs[1].cue\": is after the shot's last step\n",
    }
  })
}

test "writing the printed strengths into the scene gives the same files" with scenarios {
  with_tool(() => {
    write_file("cued.json", rising_gust(three_cues))
    cued = run_command("cued.json --out cued")
    write_file("plain.json", rising_gust(printed_strengths(cued.stdout)))
    expect run_command("plain.json --out plain").exit_code == 0
    expect saved_run("cued") == saved_run("plain")
    expect read_file("cued/timeline.csv")?.count("\n") == 4
  })
}

test "takes count up from --seed, and the best one's summary follows them" with scenarios {
  source = `
    {
      "seconds": 3, "seed": 99,
      "wind": {"gusts": [{"start": 0.5, "seconds": 2.4, "speed": 7, "rise": 25}]},
      "sheets": [
        {"width_cm": 50, "height_cm": 60, "pegs": [{"cue": 1.7}, {"cue": 1.7}, {"cue": 1.7}]}
      ]
    }
    `

  printed = """
    seed 10: 3 missed, worst delay 0.000 s
    seed 11: 0 missed, worst delay 0.197 s
    seed 12: 0 missed, worst delay 0.543 s
    seed 13: 0 missed, worst delay 0.205 s
    seed 14: 3 missed, worst delay 0.000 s
    best take: seed 11
    sheet 1 tore free
      peg 1: strength 0.771 N, peak load 2.40 N, let go at 1.708 s (frame 41), 0.008 s after its cue
      peg 2: strength 0.698 N, peak load 3.02 N, let go at 1.777 s (frame 43), 0.077 s after its cue
      peg 3: strength 0.381 N, peak load 3.89 N, let go at 1.897 s (frame 46), 0.197 s after its cue
    """

  expect_summary(source, printed, "--seed 10 --takes 5")
}

test "takes count up from the scene's seed, and a tie goes to the lowest" with scenarios {
  source = `
    {
      "seconds": 2, "seed": -1,
      "wind": {"turbulence": 0, "gusts": [{"start": 0.5, "seconds": 4, "speed": 8, "rise": 25}]},
      "sheets": [
        {"width_cm": 50, "height_cm": 60, "pegs": [{"cue": 1.001}, {"cue": 1.001}]}
      ]
    }
    `

  printed = """
    seed -1: 0 missed, worst delay 0.000 s
    seed 0: 0 missed, worst delay 0.000 s
    seed 1: 0 missed, worst delay 0.000 s
    best take: seed -1
    sheet 1 tore free
      peg 1: strength 0.676 N, peak load 0.708 N, let go at 1.002 s (frame 25), 0.000 s after its cue
      peg 2: strength 0.547 N, peak load 0.563 N, let go at 1.002 s (frame 25), 0.000 s after its cue
    """

  expect_summary(source, printed, "--takes 3")
}

test "takes that can't be tried are a bad option, and nothing is printed or saved" with scenarios {
  (peg, options) = each(
    ("5", "--takes 3"),
    (`{"cue": 0.5}`, "--takes 101"),
    (`{"cue": 0.5}`, "--takes 0"),
    (`{"cue": 0.5}`, "--takes -1"),
    (`{"cue": 0.5}`, "--takes 1.5"),
    (`{"cue": 0.5}`, "--takes 3 --seed {Int.max_value() - 1}"),
  )

  with_tool(() => {
    write_file("scene.json", tea_towel(seconds: 1.0, pegs: "{peg}, {peg}"))
    result = run_command("scene.json {options} --out shot")
    expect result.exit_code == 2 and result.stdout == "" and result.stderr.contains("takes")
    expect read_file("shot/frame-0000.svg") is none
  })
}

test "takes may start at the least seed, and end at the largest" with scenarios {
  (first, count) = each((Int.min_value(), 1), (Int.max_value(), 1), (Int.max_value() - 1, 2))
  with_tool(() => {
    write_file("scene.json", rising_gust(three_cues))
    result = run_command("scene.json --seed {first} --takes {count}")
    rows = result.stdout.lines()
    expect result.exit_code == 0 and rows[count - 1].starts_with("seed {first + (count - 1)}: ")
    expect rows[count].starts_with("best take: ")
  })
}

test "only the best take is saved, and its strengths and seed give the same files" with scenarios {
  with_tool(() => {
    write_file("cued.json", rising_gust(three_cues))
    picked = run_command("cued.json --takes 6 --out picked")
    expect picked.stdout.lines()[6] == "best take: seed 3"
    write_file("plain.json", rising_gust(printed_strengths(picked.stdout)))
    expect run_command("plain.json --seed 3 --out plain").exit_code == 0
    expect saved_run("picked") == saved_run("plain")
  })
}

test "a peg's peak comes from the gale, and not from its neighbor letting go" with scenarios {
  set_time_limit(120s)
  source = `
    {
      "seconds": 3.5, "seed": 2, "lead_in_seconds": 1, "overload_steps": 1800,
      "wind": {"breeze": 12, "heading": 0, "gusts": [{"start": 0, "seconds": 1.5, "speed": 25}]},
      "sheets": [{"width_cm": 200, "height_cm": 200, "pegs": [500, 0.001, 500]}]
    }
    `

  summary = """
    sheet 1 stayed on the line
      peg 1: strength 500 N, peak load 310.28 N, held
      peg 2: strength 0.001 N, peak load 131.99 N, let go at 3.000 s (frame 72)
      peg 3: strength 500 N, peak load 65.91 N, held
    """

  expect_summary(source, summary)
}

const three_gusts: List<Text> = [
  `{"start": 0.5, "seconds": 6, "speed": 7, "rise": 20}`,
  `{"start": 1, "seconds": 5, "speed": 9, "heading": 80}`,
  `{"start": 1.5, "seconds": 6, "speed": 6, "heading": 20, "rise": 30}`,
]

test "gusts in any order give the shot of the earliest first" with scenarios {
  set_time_limit(120s)
  gusts = each([2, 1, 0], [0, 2, 1]).map(at => three_gusts[at]).join(", ")
  source = """
    \{
      "seconds": 8, "wind": \{"gusts": [{gusts}]},
      "sheets": [\{"width_cm": 150, "height_cm": 120, "pegs": [99, 99, 99]}]
    }
    """

  summary = """
    sheet 1 stayed on the line
      peg 1: strength 99 N, peak load 13.84 N, held
      peg 2: strength 99 N, peak load 8.78 N, held
      peg 3: strength 99 N, peak load 6.30 N, held
    """

  expect_summary(source, summary)
}

test "a cue that's halfway between two steps holds its peg until the later" with scenarios {
  source = `
    {
      "seconds": 0.104, "frames_per_second": 600, "overload_steps": 61,
      "sheets": [{"width_cm": 50, "height_cm": 60, "pegs": [{"cue": 0.1025}, 99]}]
    }
    `

  summary = """
    sheet 1 stayed on the line
      peg 1: strength 0.427 N, peak load 0.524 N, let go at 0.103 s (frame 62), 0.000 s after its cue
      peg 2: strength 99 N, peak load 0.428 N, held
    """

  expect_summary(source, summary)
}

test "a cue that's half a step after the shot's last is a bad scene" with scenarios {
  source = `
    {
      "seconds": 0.502, "frames_per_second": 600,
      "sheets": [{"width_cm": 50, "height_cm": 60, "pegs": [{"cue": 0.5025}, 99]}]
    }
    `

  with_tool(() => {
    write_file("bad.json", source)
    expect run_command("bad.json") == CommandResult {
      exit_code: 2,
      stderr: "laundry: \"sheets[0].pegs[0].cue\": is after the shot's last step\n",
    }
  })
}
