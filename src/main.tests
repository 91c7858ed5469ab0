// These tests run the real main on a simulated machine. Each feature has more in end_to_end/.
import server/scenarios { CommandResult, read_file, run_command, write_file }
import ./end_to_end/scenes { handkerchiefs, tea_towel }

pub fn with_tool(commands: fn()) { scenarios.run(main, autostart: false, commands) }

pub fn expect_summary(source: Str, summary: Str, options: Str = "") {
  with_tool(() => {
    write_file("scene.json", source)
    expect run_command("scene.json {options}") == CommandResult { stdout: "{summary}\n" }
  })
}

test "it prints what became of each peg, and saves the timeline" with scenarios {
  with_tool(() => {
    summary = """
      sheet 1 stayed on the line
        peg 1: strength 50 N, peak load 0.0377 N, held
        peg 2: strength 50 N, peak load 0.0411 N, held
      sheet 2 tore free
        peg 1: strength 0.000001 N, peak load 0.0178 N, let go at 0.100 s (frame 2)
        peg 2: strength 0.000001 N, peak load 0.0210 N, let go at 0.100 s (frame 2)
      """

    rows = """
      seconds,step,frame,sheet,peg,strength_n,peak_load_n,pegs_left
      0.100,60,2,2,1,0.000001,0.0178,1
      0.100,60,2,2,2,0.000001,0.0210,0
      """

    write_file("scene.json", handkerchiefs(lead_in_seconds: 0.0))
    expect run_command("scene.json --out shot") == CommandResult { stdout: "{summary}\n" }
    expect read_file("shot/timeline.csv") == "{rows}\n"
  })
}

test "it saves a frame for the start, the end and each moment between" with scenarios {
  with_tool(() => {
    write_file("scene.json", handkerchiefs())
    _ = run_command("scene.json --out shot")
    for frame in 0..=3 {
      svg = read_file("shot/frame-000{frame}.svg") else ""
      expect svg.starts_with("<svg xmlns=") and svg.ends_with("</svg>\n")
    }

    expect read_file("shot/frame-0004.svg") is none
  })
}

test "the frame rate doesn't change the motion" with scenarios {
  with_tool(() => {
    write_file("rough.json", handkerchiefs(frames_per_second: 12))
    write_file("smooth.json", handkerchiefs(frames_per_second: 24))
    _ = run_command("rough.json --out rough")
    _ = run_command("smooth.json --out smooth")
    expect read_file("rough/frame-0003.svg") is some(svg)
      and read_file("smooth/frame-0006.svg") == svg
  })
}

test "a seed repeats its run, and --seed replaces the scene's" with scenarios {
  with_tool(() => {
    write_file("scene.json", handkerchiefs())
    first = run_command("scene.json")
    expect run_command("scene.json --seed 3") == first
    expect run_command("scene.json --seed 4").stdout != first.stdout
  })
}

test "a scene that can't be used exits with 2, and saves nothing" with scenarios {
  with_tool(() => {
    expect run_command("x")
      == CommandResult { exit_code: 2, stderr: "laundry: \"x\": no such file or folder\n" }
    write_file("bad.json", tea_towel(seconds: 0.25, pegs: "50, -1"))
    expect run_command("bad.json --out shot") == CommandResult {
      exit_code: 2,
      stderr: "laundry: \"sheets[0].pegs[1]\": must be more than 0\n",
    }

    expect read_file("shot/timeline.csv") is none
  })
}

test "saving frames doesn't change what's printed" with scenarios {
  with_tool(() => {
    write_file("late.json", handkerchiefs(overload_steps: each(150, 151)))  // It ends at step 150.
    expect run_command("late.json") == run_command("late.json --out shot")
  })
}

test "with no lead-in, the breeze strikes a sheet at rest" with scenarios {
  source = `
    {
      "seconds": 3, "lead_in_seconds": 0,
      "wind": {"breeze": 5, "heading": 90, "turbulence": 0},
      "sheets": [{"width_cm": 150, "height_cm": 120, "pegs": [5, 5, 5]}]
    }
    `

  summary = """
    sheet 1 tore free
      peg 1: strength 5 N, peak load 8.21 N, let go at 0.263 s (frame 7)
      peg 2: strength 5 N, peak load 6.33 N, let go at 0.152 s (frame 4)
      peg 3: strength 5 N, peak load 10.00 N, let go at 0.272 s (frame 7)
    """

  expect_summary(source, summary)
}

test "with no lead-in, eddies and a gust meet a sheet just as it settled" with scenarios {
  source = `
    {
      "seconds": 1, "lead_in_seconds": 0, "seed": 7,
      "wind": {"breeze": 3, "gusts": [{"start": 0.2, "seconds": 2, "speed": 6, "rise": 20}]},
      "sheets": [{"width_cm": 150, "height_cm": 120, "pegs": [50, 50, 50]}]
    }
    `

  summary = """
    sheet 1 stayed on the line
      peg 1: strength 50 N, peak load 4.98 N, held
      peg 2: strength 50 N, peak load 5.14 N, held
      peg 3: strength 50 N, peak load 3.82 N, held
    """

  expect_summary(source, summary)
}

test "with no breeze, the default lead-in changes nothing" with scenarios {
  source = `
    {
      "seconds": 1, "seed": 3,
      "wind": {"breeze": 0, "gusts": [{"start": 0, "seconds": 2, "speed": 6}]},
      "sheets": [{"width_cm": 150, "height_cm": 120, "pegs": [50, 3, 50]}]
    }
    `

  summary = """
    sheet 1 stayed on the line
      peg 1: strength 50 N, peak load 16.21 N, held
      peg 2: strength 3 N, peak load 5.22 N, let go at 0.382 s (frame 10)
      peg 3: strength 50 N, peak load 14.36 N, held
    """

  expect_summary(source, summary)
}

test "a gale in the lead-in neither loads nor opens the weakest pegs" with scenarios {
  source = `
    {
      "seconds": 0, "overload_steps": 1,
      "wind": {"breeze": 20},
      "sheets": [{"width_cm": 150, "height_cm": 120, "pegs": [0.001, 0.001, 0.001]}]
    }
    `

  summary = """
    sheet 1 stayed on the line
      peg 1: strength 0.001 N, peak load 0.00 N, held
      peg 2: strength 0.001 N, peak load 0.00 N, held
      peg 3: strength 0.001 N, peak load 0.00 N, held
    """

  expect_summary(source, summary)
}

test "no load counts in the longest lead-in" with scenarios {
  source = `
    {
      "seconds": 0, "lead_in_seconds": 60,
      "wind": {"breeze": 5, "heading": 90, "turbulence": 0},
      "sheets": [{"width_cm": 30, "height_cm": 30, "pegs": [0.001, 0.001]}]
    }
    `

  summary = """
    sheet 1 stayed on the line
      peg 1: strength 0.001 N, peak load 0.00 N, held
      peg 2: strength 0.001 N, peak load 0.00 N, held
    """

  expect_summary(source, summary)
}

test "a lead-in that isn't 0 to 60 is a bad scene" with scenarios {
  with_tool(() => {
    write_file("bad.json", handkerchiefs(lead_in_seconds: each(-0.5, -0.0001, 60.0001, 60.5)))
    expect run_command("bad.json")
      == CommandResult { exit_code: 2, stderr: "laundry: \"lead_in_seconds\": must be 0 to 60\n" }
  })
}

test "a peg's peak comes from the gale, and not from its neighbor letting go" with scenarios {
  set_time_limit(120s)
  source = `
    {
      "seconds": 3.5, "seed": 2, "lead_in_seconds": 1, "overload_steps": 1800,
      "wind": {"breeze": 12, "heading": 0, "gusts": [{"start": 0, "seconds": 1.5, "speed": 25}]},
      "sheets": [{"width_cm": 200, "height_cm": 200, "pegs": [500, 0.001, 500]}]
    }
    `

  summary = """
    sheet 1 stayed on the line
      peg 1: strength 500 N, peak load 310.28 N, held
      peg 2: strength 0.001 N, peak load 131.99 N, let go at 3.000 s (frame 72)
      peg 3: strength 500 N, peak load 65.91 N, held
    """

  expect_summary(source, summary)
}

const three_gusts: List<Text> = [
  `{"start": 0.5, "seconds": 6, "speed": 7, "rise": 20}`,
  `{"start": 1, "seconds": 5, "speed": 9, "heading": 80}`,
  `{"start": 1.5, "seconds": 6, "speed": 6, "heading": 20, "rise": 30}`,
]

test "gusts in any order give the shot of the earliest first" with scenarios {
  set_time_limit(120s)
  gusts = each([2, 1, 0], [0, 2, 1]).map(at => three_gusts[at]).join(", ")
  source = """
    \{
      "seconds": 8, "wind": \{"gusts": [{gusts}]},
      "sheets": [\{"width_cm": 150, "height_cm": 120, "pegs": [99, 99, 99]}]
    }
    """

  summary = """
    sheet 1 stayed on the line
      peg 1: strength 99 N, peak load 13.84 N, held
      peg 2: strength 99 N, peak load 8.78 N, held
      peg 3: strength 99 N, peak load 6.30 N, held
    """

  expect_summary(source, summary)
}
