// Pegs that are given a cue in place of a strength.
import server/scenarios { CommandResult, read_file, run_command, write_file }
import ../main { expect_summary, with_tool }
import ./saved { printed_strengths, saved_run }
import ./scenes { rising_gust, three_cues }

test "pegs that share a cue let go at it or soon after" with scenarios {
  source = `
    {
      "seconds": 4,
      "wind": {"gusts": [{"start": 2, "seconds": 3, "speed": 8, "rise": 25}]},
      "sheets": [
        {"width_cm": 150, "height_cm": 120, "pegs": [{"cue": 2.5}, {"cue": 2.5}, {"cue": 2.5}]}
      ]
    }
    `

  summary = """
    sheet 1 tore free
      peg 1: strength 3.24 N, peak load 6.09 N, let go at 2.500 s (frame 60), 0.000 s after its cue
      peg 2: strength 1.891 N, peak load 4.07 N, let go at 2.518 s (frame 61), 0.018 s after its cue
      peg 3: strength 2.207 N, peak load 4.40 N, let go at 2.647 s (frame 64), 0.147 s after its cue
    """

  expect_summary(source, summary)
}

test "cues mix with strengths, and a peg may go late or out of turn" with scenarios {
  source = `
    {
      "seconds": 3, "seed": 2,
      "wind": {"gusts": [{"start": 0.5, "seconds": 10, "speed": 12, "rise": 25}]},
      "sheets": [
        {"width_cm": 50, "height_cm": 60, "pegs": [{"cue": 2.2}, {"cue": 1.6}, {"cue": 1}]},
        {"width_cm": 50, "height_cm": 60, "pegs": [50, {"cue": 0}, 50]}
      ]
    }
    `

  summary = """
    sheet 1 tore free
      peg 1: strength 1.041 N, peak load 1.75 N, let go at 2.300 s (frame 56), 0.100 s after its cue
      peg 2: strength 0.5 N, peak load 1.01 N, let go at 2.160 s (frame 52), 0.560 s after its cue
      peg 3: strength 0.38 N, peak load 1.00 N, let go at 2.233 s (frame 54), 1.233 s after its cue
    sheet 2 stayed on the line
      peg 1: strength 50 N, peak load 8.59 N, held
      peg 2: strength 0.001 N, peak load 0.329 N, let go at 0.050 s (frame 2), 0.050 s after its cue
      peg 3: strength 50 N, peak load 5.81 N, held
    """

  expect_summary(source, summary)
}

test "a streaming sheet loses its cued pegs, and stays on its last" with scenarios {
  set_time_limit(120s)
  source = `
    {
      "seconds": 3.25, "lead_in_seconds": 1,
      "wind": {"gusts": [{"start": 0, "seconds": 12, "speed": 12, "heading": 0}]},
      "sheets": [
        {"width_cm": 200, "height_cm": 200, "pegs": [500, {"cue": 2.6}, {"cue": 2.3}, {"cue": 2}]}
      ]
    }
    `

  summary = """
    sheet 1 stayed on the line
      peg 1: strength 500 N, peak load 66.11 N, held
      peg 2: strength 19.855 N, peak load 28.69 N, let go at 2.665 s (frame 64), 0.065 s after its cue
      peg 3: strength 3.609 N, peak load 7.29 N, let go at 2.302 s (frame 56), 0.002 s after its cue
      peg 4: strength 3.69 N, peak load 35.67 N, let go at 2.852 s (frame 69), 0.852 s after its cue
    """

  expect_summary(source, summary, "--seed 2")
}

test "a peg that misses its cue isn't an error" with scenarios {
  source = `
    {
      "seconds": 3, "overload_steps": 1,
      "wind": {"gusts": [{"start": 0.2, "seconds": 1, "speed": 9, "rise": 25}]},
      "sheets": [
        {"width_cm": 50, "height_cm": 60, "pegs": [{"cue": 3}, {"cue": 2.5}]}
      ]
    }
    `

  summary = """
    sheet 1 stayed on the line
      peg 1: strength 4.631 N, peak load 4.63 N, held, missed its cue
      peg 2: strength 4.785 N, peak load 4.78 N, held, missed its cue
    """

  expect_summary(source, summary)
}

test "writing the printed strengths into the scene gives the same files" with scenarios {
  with_tool(() => {
    write_file("cued.json", rising_gust(three_cues))
    cued = run_command("cued.json --out cued")
    write_file("plain.json", rising_gust(printed_strengths(cued.stdout)))
    expect run_command("plain.json --out plain").exit_code == 0
    expect saved_run("cued") == saved_run("plain")
    expect read_file("cued/timeline.csv")?.count("\n") == 4
  })
}

test "a cue that's halfway between two steps holds its peg until the later" with scenarios {
  source = `
    {
      "seconds": 0.104, "frames_per_second": 600, "overload_steps": 61,
      "sheets": [{"width_cm": 50, "height_cm": 60, "pegs": [{"cue": 0.1025}, 99]}]
    }
    `

  summary = """
    sheet 1 stayed on the line
      peg 1: strength 0.427 N, peak load 0.524 N, let go at 0.103 s (frame 62), 0.000 s after its cue
      peg 2: strength 99 N, peak load 0.428 N, held
    """

  expect_summary(source, summary)
}

test "a cue after the last frame is a bad scene, even within the running time" with scenarios {
  source = `
    {
      "seconds": 1.4, "frames_per_second": 1,
      "sheets": [
        {"width_cm": 50, "height_cm": 60, "pegs": [5, {"cue": 1.2}]}
      ]
    }
    `

  with_tool(() => {
    write_file("bad.json", source)
    expect run_command("bad.json") == CommandResult {
      exit_code: 2,
      stderr: "laundry: \"sheets[0].pegs[1].cue\": is after the shot's last step\n",
    }
  })
}

test "a cue that's half a step after the shot's last is a bad scene" with scenarios {
  source = `
    {
      "seconds": 0.502, "frames_per_second": 600,
      "sheets": [{"width_cm": 50, "height_cm": 60, "pegs": [{"cue": 0.5025}, 99]}]
    }
    `

  with_tool(() => {
    write_file("bad.json", source)
    expect run_command("bad.json") == CommandResult {
      exit_code: 2,
      stderr: "laundry: \"sheets[0].pegs[0].cue\": is after the shot's last step\n",
    }
  })
}
