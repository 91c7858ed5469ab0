// These tests run the real main on a simulated machine. Each feature has more in end_to_end/.
import server/scenarios { CommandResult, read_file, run_command, write_file }
import ./end_to_end/saved { saved_run }
import ./end_to_end/scenes { handkerchiefs, tea_towel }

pub fn with_tool(commands: fn()) { scenarios.run(main, autostart: false, commands) }

pub fn expect_summary(source: Str, summary: Str, options: Str = "") {
  with_tool(() => {
    write_file("scene.json", source)
    expect run_command("scene.json {options}") == CommandResult { stdout: "{summary}\n" }
  })
}

test "it prints what became of each peg, and saves the timeline" with scenarios {
  with_tool(() => {
    summary = """
      sheet 1 stayed on the line
        peg 1: strength 50 N, peak load 0.0377 N, held
        peg 2: strength 50 N, peak load 0.0411 N, held
      sheet 2 tore free
        peg 1: strength 0.000001 N, peak load 0.0178 N, let go at 0.100 s (frame 2)
        peg 2: strength 0.000001 N, peak load 0.0210 N, let go at 0.100 s (frame 2)
      """

    rows = """
      seconds,step,frame,sheet,peg,strength_n,peak_load_n,pegs_left
      0.100,60,2,2,1,0.000001,0.0178,1
      0.100,60,2,2,2,0.000001,0.0210,0
      """

    write_file("scene.json", handkerchiefs(lead_in_seconds: 0.0))
    expect run_command("scene.json --out shot") == CommandResult { stdout: "{summary}\n" }
    expect read_file("shot/timeline.csv") == "{rows}\n"
  })
}

test "it saves a frame for the start, the end and each moment between" with scenarios {
  with_tool(() => {
    write_file("scene.json", handkerchiefs())
    _ = run_command("scene.json --out shot")
    for frame in 0..=3 {
      svg = read_file("shot/frame-000{frame}.svg") else ""
      expect svg.starts_with("<svg xmlns=") and svg.ends_with("</svg>\n")
    }

    expect read_file("shot/frame-0004.svg") is none
  })
}

test "a frame rate needn't divide a second's steps" with scenarios {
  source = `
    {
      "seconds": 1, "frames_per_second": 7, "line_height_cm": 100,
      "camera": {"angle": 30, "zoom": 0.8}, "wind": {"breeze": 0},
      "sheets": [
        {
          "width_cm": 100, "height_cm": 200, "weight_gsm": 500, "pegs": [50, 50, 50],
          "weave": "check",
          "stripes": [{"color": "navy", "width_cm": 10}, {"color": "#fff", "width_cm": 5}]
        },
        {"width_cm": 40, "height_cm": 40, "weight_gsm": 20, "pegs": [0.01]}
      ]
    }
    `

  summary = """
    sheet 1 stayed on the line
      peg 1: strength 50 N, peak load 1.16 N, held
      peg 2: strength 50 N, peak load 2.46 N, held
      peg 3: strength 50 N, peak load 1.21 N, held
    sheet 2 tore free
      peg 1: strength 0.01 N, peak load 0.0314 N, let go at 0.050 s (frame 1)
    """

  with_tool(() => {
    write_file("scene.json", source)
    expect run_command("scene.json -o shot") == CommandResult { stdout: "{summary}\n" }
    shot = saved_run("shot")
    expect shot.frames.keys() == List.filled_by(8, frame => "frame-000{frame}.svg")
    expect shot.timeline?.cut('\n').1 == "0.050,30,1,2,1,0.01,0.0314,0\n"
  })
}

test "the frame rate doesn't change the motion" with scenarios {
  with_tool(() => {
    write_file("rough.json", handkerchiefs(frames_per_second: 12))
    write_file("smooth.json", handkerchiefs(frames_per_second: 24))
    _ = run_command("rough.json --out rough")
    _ = run_command("smooth.json --out smooth")
    expect read_file("rough/frame-0003.svg") is some(svg)
      and read_file("smooth/frame-0006.svg") == svg
  })
}

test "saving frames doesn't change what's printed" with scenarios {
  with_tool(() => {
    write_file("late.json", handkerchiefs(overload_steps: each(150, 151)))  // It ends at step 150.
    expect run_command("late.json") == run_command("late.json --out shot")
  })
}

test "a seed repeats its run, and --seed replaces the scene's" with scenarios {
  with_tool(() => {
    write_file("scene.json", handkerchiefs())
    first = run_command("scene.json")
    expect run_command("scene.json --seed 3") == first
    expect run_command("scene.json --seed 4").stdout != first.stdout
  })
}

test "a scene that can't be used exits with 2, and saves nothing" with scenarios {
  with_tool(() => {
    expect run_command("x")
      == CommandResult { exit_code: 2, stderr: "laundry: \"x\": no such file or folder\n" }
    write_file("bad.json", tea_towel(seconds: 0.25, pegs: "50, -1"))
    expect run_command("bad.json --out shot") == CommandResult {
      exit_code: 2,
      stderr: "laundry: \"sheets[0].pegs[1]\": must be more than 0\n",
    }

    expect read_file("shot/timeline.csv") is none
  })
}
