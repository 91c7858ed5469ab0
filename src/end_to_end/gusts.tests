// The loads that gusts put on pegs.
import server/scenarios
import ../main { expect_summary }

test "a peg's peak comes from the gale, and not from its neighbor letting go" with scenarios {
  set_time_limit(120s)
  source = `
    {
      "seconds": 3.5, "seed": 2, "lead_in_seconds": 1, "overload_steps": 1800,
      "wind": {"breeze": 12, "heading": 0, "gusts": [{"start": 0, "seconds": 1.5, "speed": 25}]},
      "sheets": [{"width_cm": 200, "height_cm": 200, "pegs": [500, 0.001, 500]}]
    }
    `

  summary = """
    sheet 1 stayed on the line
      peg 1: strength 500 N, peak load 310.28 N, held
      peg 2: strength 0.001 N, peak load 131.99 N, let go at 3.000 s (frame 72)
      peg 3: strength 500 N, peak load 65.91 N, held
    """

  expect_summary(source, summary)
}

const three_gusts: List<Text> = [
  `{"start": 0.5, "seconds": 6, "speed": 7, "rise": 20}`,
  `{"start": 1, "seconds": 5, "speed": 9, "heading": 80}`,
  `{"start": 1.5, "seconds": 6, "speed": 6, "heading": 20, "rise": 30}`,
]

test "gusts in any order give the shot of the earliest first" with scenarios {
  set_time_limit(120s)
  gusts = each([2, 1, 0], [0, 2, 1]).map(at => three_gusts[at]).join(", ")
  source = """
    \{
      "seconds": 8, "wind": \{"gusts": [{gusts}]},
      "sheets": [\{"width_cm": 150, "height_cm": 120, "pegs": [99, 99, 99]}]
    }
    """

  summary = """
    sheet 1 stayed on the line
      peg 1: strength 99 N, peak load 13.84 N, held
      peg 2: strength 99 N, peak load 8.78 N, held
      peg 3: strength 99 N, peak load 6.30 N, held
    """

  expect_summary(source, summary)
}

test "gusts that start together blow as one wind" with scenarios {
  source = `
    {
      "seconds": 2, "lead_in_seconds": 0.1025,
      "wind": {
        "gusts": [
          {"start": 0, "seconds": 4, "speed": 12},
          {"start": 0, "seconds": 4, "speed": 3, "heading": 90},
          {"start": 0, "seconds": 3, "speed": 6, "rise": 30}
        ]
      },
      "sheets": [{"width_cm": 60, "height_cm": 80, "pegs": [99, 99]}]
    }
    `

  summary = """
    sheet 1 stayed on the line
      peg 1: strength 99 N, peak load 5.54 N, held
      peg 2: strength 99 N, peak load 3.49 N, held
    """

  expect_summary(source, summary)
}
