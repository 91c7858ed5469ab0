// The breeze that blows before frame 0.
import server/scenarios { CommandResult, run_command, write_file }
import ../main { expect_summary, with_tool }
import ./scenes { handkerchiefs }

test "with no lead-in, the breeze strikes a sheet at rest" with scenarios {
  source = `
    {
      "seconds": 3, "lead_in_seconds": 0,
      "wind": {"breeze": 5, "heading": 90, "turbulence": 0},
      "sheets": [{"width_cm": 150, "height_cm": 120, "pegs": [5, 5, 5]}]
    }
    `

  summary = """
    sheet 1 tore free
      peg 1: strength 5 N, peak load 8.21 N, let go at 0.263 s (frame 7)
      peg 2: strength 5 N, peak load 6.33 N, let go at 0.152 s (frame 4)
      peg 3: strength 5 N, peak load 10.00 N, let go at 0.272 s (frame 7)
    """

  expect_summary(source, summary)
}

test "with no lead-in, eddies and a gust meet a sheet just as it settled" with scenarios {
  source = `
    {
      "seconds": 1, "lead_in_seconds": 0, "seed": 7,
      "wind": {"breeze": 3, "gusts": [{"start": 0.2, "seconds": 2, "speed": 6, "rise": 20}]},
      "sheets": [{"width_cm": 150, "height_cm": 120, "pegs": [50, 50, 50]}]
    }
    `

  summary = """
    sheet 1 stayed on the line
      peg 1: strength 50 N, peak load 4.98 N, held
      peg 2: strength 50 N, peak load 5.14 N, held
      peg 3: strength 50 N, peak load 3.82 N, held
    """

  expect_summary(source, summary)
}

test "with no breeze, the default lead-in changes nothing" with scenarios {
  source = `
    {
      "seconds": 1, "seed": 3,
      "wind": {"breeze": 0, "gusts": [{"start": 0, "seconds": 2, "speed": 6}]},
      "sheets": [{"width_cm": 150, "height_cm": 120, "pegs": [50, 3, 50]}]
    }
    `

  summary = """
    sheet 1 stayed on the line
      peg 1: strength 50 N, peak load 16.21 N, held
      peg 2: strength 3 N, peak load 5.22 N, let go at 0.382 s (frame 10)
      peg 3: strength 50 N, peak load 14.36 N, held
    """

  expect_summary(source, summary)
}

test "a gale in the lead-in neither loads nor opens the weakest pegs" with scenarios {
  source = `
    {
      "seconds": 0, "overload_steps": 1,
      "wind": {"breeze": 20},
      "sheets": [{"width_cm": 150, "height_cm": 120, "pegs": [0.001, 0.001, 0.001]}]
    }
    `

  summary = """
    sheet 1 stayed on the line
      peg 1: strength 0.001 N, peak load 0.00 N, held
      peg 2: strength 0.001 N, peak load 0.00 N, held
      peg 3: strength 0.001 N, peak load 0.00 N, held
    """

  expect_summary(source, summary)
}

test "no load counts in the longest lead-in" with scenarios {
  source = `
    {
      "seconds": 0, "lead_in_seconds": 60,
      "wind": {"breeze": 5, "heading": 90, "turbulence": 0},
      "sheets": [{"width_cm": 30, "height_cm": 30, "pegs": [0.001, 0.001]}]
    }
    `

  summary = """
    sheet 1 stayed on the line
      peg 1: strength 0.001 N, peak load 0.00 N, held
      peg 2: strength 0.001 N, peak load 0.00 N, held
    """

  expect_summary(source, summary)
}

test "a lead-in that isn't 0 to 60 is a bad scene" with scenarios {
  with_tool(() => {
    write_file("bad.json", handkerchiefs(lead_in_seconds: each(-0.5, -0.0001, 60.0001, 60.5)))
    expect run_command("bad.json")
      == CommandResult { exit_code: 2, stderr: "laundry: \"lead_in_seconds\": must be 0 to 60\n" }
  })
}
