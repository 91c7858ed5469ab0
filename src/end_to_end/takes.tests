// How --takes tries seeds and picks one.
import server/scenarios { CommandResult, read_file, run_command, write_file }
import ../main { expect_summary, with_tool }
import ./saved { printed_strengths, saved_run }
import ./scenes { rising_gust, tea_towel, three_cues }

test "takes count up from --seed, and the best one's summary follows them" with scenarios {
  source = `
    {
      "seconds": 3, "seed": 99,
      "wind": {"gusts": [{"start": 0.5, "seconds": 2.4, "speed": 7, "rise": 25}]},
      "sheets": [
        {"width_cm": 50, "height_cm": 60, "pegs": [{"cue": 1.7}, {"cue": 1.7}, {"cue": 1.7}]}
      ]
    }
    `

  printed = """
    seed 10: 3 missed, worst delay 0.000 s
    seed 11: 0 missed, worst delay 0.197 s
    seed 12: 0 missed, worst delay 0.543 s
    seed 13: 0 missed, worst delay 0.205 s
    seed 14: 3 missed, worst delay 0.000 s
    best take: seed 11
    sheet 1 tore free
      peg 1: strength 0.771 N, peak load 2.40 N, let go at 1.708 s (frame 41), 0.008 s after its cue
      peg 2: strength 0.698 N, peak load 3.02 N, let go at 1.777 s (frame 43), 0.077 s after its cue
      peg 3: strength 0.381 N, peak load 3.89 N, let go at 1.897 s (frame 46), 0.197 s after its cue
    """

  expect_summary(source, printed, "--seed 10 --takes 5")
}

test "takes count up from the scene's seed, and a tie goes to the lowest" with scenarios {
  source = `
    {
      "seconds": 2, "seed": -1,
      "wind": {"turbulence": 0, "gusts": [{"start": 0.5, "seconds": 4, "speed": 8, "rise": 25}]},
      "sheets": [
        {"width_cm": 50, "height_cm": 60, "pegs": [{"cue": 1.001}, {"cue": 1.001}]}
      ]
    }
    `

  printed = """
    seed -1: 0 missed, worst delay 0.000 s
    seed 0: 0 missed, worst delay 0.000 s
    seed 1: 0 missed, worst delay 0.000 s
    best take: seed -1
    sheet 1 tore free
      peg 1: strength 0.676 N, peak load 0.708 N, let go at 1.002 s (frame 25), 0.000 s after its cue
      peg 2: strength 0.547 N, peak load 0.563 N, let go at 1.002 s (frame 25), 0.000 s after its cue
    """

  expect_summary(source, printed, "--takes 3")
}

test "only the best take is saved, and its strengths and seed give the same files" with scenarios {
  with_tool(() => {
    write_file("cued.json", rising_gust(three_cues))
    picked = run_command("cued.json --takes 6 --out picked")
    expect picked.stdout.lines()[6] == "best take: seed 3"
    write_file("plain.json", rising_gust(printed_strengths(picked.stdout)))
    expect run_command("plain.json --seed 3 --out plain").exit_code == 0
    expect saved_run("picked") == saved_run("plain")
  })
}

test "takes may start at the least seed, and end at the largest" with scenarios {
  (first, count) = each((Int.min_value(), 1), (Int.max_value(), 1), (Int.max_value() - 1, 2))
  with_tool(() => {
    write_file("scene.json", rising_gust(three_cues))
    result = run_command("scene.json --seed {first} --takes {count}")
    rows = result.stdout.lines()
    expect result.exit_code == 0 and rows[count - 1].starts_with("seed {first + (count - 1)}: ")
    expect rows[count].starts_with("best take: ")
  })
}

test "takes that can't be tried are a bad option, and nothing is printed or saved" with scenarios {
  (peg, options) = each(
    ("5", "--takes 3"),
    (`{"cue": 0.5}`, "--takes 101"),
    (`{"cue": 0.5}`, "--takes 0"),
    (`{"cue": 0.5}`, "--takes -1"),
    (`{"cue": 0.5}`, "--takes 1.5"),
    (`{"cue": 0.5}`, "--takes 3 --seed {Int.max_value() - 1}"),
  )

  with_tool(() => {
    write_file("scene.json", tea_towel(seconds: 1.0, pegs: "{peg}, {peg}"))
    result = run_command("scene.json {options} --out shot")
    expect result.exit_code == 2 and result.stdout == "" and result.stderr.contains("takes")
    expect read_file("shot/frame-0000.svg") is none
  })
}

test "a refusal of --takes gives its reason" with scenarios {
  (pegs, message) = each(
    ("30, 30", "--takes needs a scene that has a cue"),
    (`30, {"cue": 0.5}`, "--takes would run past the largest seed"),
  )

  with_tool(() => {
    write_file("scene.json", tea_towel(seconds: 1.0, pegs: pegs))
    expect run_command("scene.json --seed {Int.max_value()} --takes 2")
      == CommandResult { exit_code: 2, stderr: "laundry: {message} (see --help)\n" }
  })
}
