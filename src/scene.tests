const smallest = `{"seconds": 2, "sheets": [{"width_cm": 20, "height_cm": 30, "pegs": [5, 6.5]}]}`

fn complaint(source: Str) -> Text {
  _ = parse(source) catch e { return "{e}" }
  "accepted"
}

test "a scene needs only a running time and a sheet" {
  scene = parse(smallest)
  expect scene.last_frame() == 48 and scene.sheets[0].pegs[1] == :rated(6.5)
}

test "a mistake in a scene is named" {
  (right, wrong, expected) = each(
    (`6.5`, `0`, `"sheets[0].pegs[1]": must be more than 0`),
    (`6.5`, `"NaN"`, `"sheets[0].pegs[1]": must be more than 0`),
    (`6.5`, `{"cue": -0.0001}`, `"sheets[0].pegs[1].cue": must be 0 or more`),
    (`6.5`, `{"cue": "NaN"}`, `"sheets[0].pegs[1].cue": must be 0 or more`),
    (`6.5`, `{"cue": 2.0009}`, `"sheets[0].pegs[1].cue": is after the shot's last step`),
    (`6.5`, `{"cue": 1e308}`, `"sheets[0].pegs[1].cue": is after the shot's last step`),
    (`6.5`, `{}`, `"sheets[0].pegs[1].cue": is needed`),
    (`5, 6.5`, "", `"sheets[0].pegs": must have a peg`),
    (`6.5`, `1, 1, 1, 1, 1`, `"sheets[0]": has pegs less than 5 cm apart`),
    (`20`, `9`, `"sheets[0].width_cm": must be 10 to 1000`),
    (`"pegs"`, `"stripes": [], "pegs"`, `"sheets[0].stripes": must have a stripe`),
    (`"pegs"`, `"stripes": [{"color": "#f008", "width_cm": 1}], "pegs"`, `must be opaque`),
    (`"sheets"`, `"wind": {"breeze": 51}, "sheets"`, `"wind.breeze": must be 0 to 50`),
    (`"sheets"`, `"sede": 1, "sheets"`, `sede`),
    (`: 2,`, `: -2,`, `must be 0 to 86400`),
    (`"sheets"`, `"lead_in_seconds": "NaN", "sheets"`, `"lead_in_seconds": must be 0 to 60`),
    (`"sheets"`, `"lead_in_seconds": null, "sheets"`, `"lead_in_seconds": is null`),
  )

  expect complaint(smallest.replace(right, wrong)).contains(expected)
}

test "the defaults are those in the README" {
  spelled_out = `
    {
      "seconds": 2, "frames_per_second": 24, "seed": 1, "overload_steps": 30, "line_height_cm": 210,
      "lead_in_seconds": 4, "camera": {"angle": 0, "zoom": 1},
      "wind": {"breeze": 2, "heading": 50, "turbulence": 0.35, "gusts": []},
      "sheets": [
        {"width_cm": 20, "height_cm": 30, "pegs": [5, 6.5], "weight_gsm": 300, "weave": "vertical"}
      ]
    }
    `

  expect parse(smallest) == parse(spelled_out)
}

test "the running time is rounded to the nearest frame" {
  (seconds, frame, step) = each((0.0, 0, 0), (1.02, 24, 600), (1.03, 25, 625))
  scene = Scene { ..parse(smallest), seconds }
  expect scene.last_frame() == frame and scene.last_step() == step
}

test "the lead-in is rounded to the nearest step" {
  (lead_in_seconds, steps) = each((0.0, 0), (0.0008, 0), (0.0009, 1), (4.0, 2400), (60.0, 36_000))
  expect Scene { ..parse(smallest), lead_in_seconds }.lead_in_steps() == steps
}

test "a cue is rounded to the nearest step, which may be the shot's last" {
  (seconds, cue, step) = each(
    (2.0, 0.0, 0),
    (2.0, 0.0008, 0),
    (2.0, 0.0025, 2),
    (2.0, 2.0008, 1200),
    (1.03, 1.042, 625),  // The running time is rounded up to a frame.
    (86_400.0, 86_400.0008, 51_840_000),
  )

  scene = parse(smallest.replace(": 2,", ": {seconds},").replace("6.5", "\{\"cue\": {cue}}"))
  expect scene.sheets[0].pegs[1] is :cued(peg) and peg.step() == step
}

// Ten decimal places are enough to write any halfway time that can be written at all.
const parts_per_second = 10_000_000_000

fn written(parts: Int) -> Text {
  "{parts / parts_per_second}.{(parts % parts_per_second).zero_pad(10)}"
}

// A time under `seconds` that's halfway between two beats, and one a microsecond to each side.
fn around_halfway(choice: u32, rate: FrameRate, seconds: Int) -> List<Int> {
  spacing = parts_per_second / Int(rate).gcd(parts_per_second / 2)
  halfway = spacing / 2 + spacing * (Int(choice) % (seconds * parts_per_second / spacing))
  [halfway - 10_000, halfway, halfway + 10_000]
}

test "any running time goes to its nearest frame, and upward from halfway" (choice: u32) {
  for rate in 1..=600 {
    for parts in around_halfway(choice, rate, 86_400) {
      scene = parse(smallest.replace(": 2,", ": {written(parts)}, \"frames_per_second\": {rate},"))
      expect scene.last_frame() == parts.mul_div(rate, parts_per_second, :half_up)
    }
  }
}

test "any cue goes to its nearest step, and upward from halfway" (choice: u32) {
  for parts in around_halfway(choice, 600, 86_400) {
    source = smallest.replace(": 2,", ": 86400,").replace("6.5", "\{\"cue\": {written(parts)}}")
    expect parse(source).sheets[0].pegs[1] is :cued(peg)
      and peg.step() == parts.mul_div(600, parts_per_second, :half_up)
  }
}

test "every lead-in that's halfway between two steps goes to the later" {
  for choice in 0..12_000 {
    for parts in around_halfway(u32(choice), 600, 60) {
      scene = parse(smallest.replace(": 2,", ": 2, \"lead_in_seconds\": {written(parts)},"))
      expect scene.lead_in_steps() == parts.mul_div(600, parts_per_second, :half_up)
    }
  }
}

// This is how a script writes 1/48. Its digits are just short of halfway, but shots depend on it.
test "half a frame that has no exact decimal still rounds up" {
  expect Scene { ..parse(smallest), seconds: 0.020833333333333332 }.last_frame() == 1
}

test "a halfway time rounds up however it's spelled" {
  lead_in = each("0.1025", "1.025e-1", "1025E-4", "0.10250000000000000000000")
  scene = parse(smallest.replace(": 2,", ": 2, \"lead_in_seconds\": {lead_in},"))
  expect scene.lead_in_steps() == 62
}
