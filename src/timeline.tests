import ./garden { Garden }
import ./helpers { rated }
import ./peg { Strength }
import ./scene { GramsPerSquareMeter, PegPlan, Scene, SheetPlan }
import ./wind { Forecast, Speed }

table Grip | strength: Strength {
  flimsy   | 0.001
  weak     | 0.03
  strong   | 100.0
}

type Grips = List<Grip> where 1 <= it.size <= 3

fn on_grips(grips: Grips) -> SheetPlan {
  SheetPlan { width_cm: 10, height_cm: 20, pegs: grips.map(grip => PegPlan.rated(grip.strength)) }
}

test "the timeline lists each peg at the step when it was seen to let go" (
  left: Grips,
  right: Grips,
) {
  var garden =
    Garden(Scene { seconds: 1.0, overload_steps: 5, sheets: [on_grips(left), on_grips(right)] })
  var expected = List<Text>(), open = Set<(Int, Int)>()
  for step in 1..=100 {
    garden.advance_to_step(step)
    for sheet_at, sheet in garden.sheets {
      for peg_at, fastening in sheet.fastenings {
        if fastening.peg.is_holding() or open.has((sheet_at, peg_at)) { continue }
        open.add((sheet_at, peg_at))
        pegs_left = sheet.fastenings.size - open.count(pair => pair.0 == sheet_at)
        expected.push("{step} {step.ceil_div(25)} {sheet_at + 1} {peg_at + 1} {pegs_left}")
      }
    }
  }

  text = csv(garden.sheets, 24)
  rows = text.lines()[1..].map(row => row.split(',').list())
  expect rows.map(row => "{row[1]} {row[2]} {row[3]} {row[4]} {row[7]}") == expected
}

test "a sheet that has one peg left has stayed on the line" {
  var garden =
    Garden(Scene { seconds: 1.0, overload_steps: 5, sheets: [on_grips([:flimsy, :strong])] })
  garden.advance_to_step(30)
  text = summary(garden.sheets, 600)
  rows = text.lines()
  expect rows[0] == "sheet 1 stayed on the line"
  expect rows[1].ends_with("let go at 0.008 s (frame 5)") and rows[2].ends_with("held")
}

test "in a gale, each row agrees with a count of the loads that its peg was seen to bear" {
  strengths: List<Strength> = [60.5, 12.0, 45.0, 25.0, 90.0]
  var garden = Garden(Scene {
    seconds: 1.0,
    overload_steps: 7,
    wind: Forecast { breeze: 30.0 },
    sheets: [
      SheetPlan { width_cm: 180, height_cm: 140, weight_gsm: 900.0, pegs: rated(strengths) },
    ],
  })

  var seen = List.filled(5, List<F64>()), open = Set<Int>(), expected = List<Text>()
  for step in 1..=600 {
    garden.advance_to_step(step)
    for at, fastening in garden.sheets[0].fastenings {
      if open.has(at) { continue }
      seen[at].push(fastening.load)
      if seen[at].last_items(7).count(load => load > strengths[at]) < 7 { continue }
      open.add(at)
      time = "{(F64(step) / 600.0).to_fixed(3)},{step},{step.ceil_div(10)}"
      peak = (try seen[at].max()).to_fixed(2)
      expected.push("{time},1,{at + 1},{strengths[at]},{peak},{5 - open.size}\n")
    }
  }

  expect open.size == 5
  expect csv(garden.sheets, 60).cut('\n').1 == expected.join("")
}

test "the load of a light handkerchief isn't reported as nothing" {
  light = SheetPlan { width_cm: 10, height_cm: 10, weight_gsm: 20.0, pegs: rated([0.0005, 0.0005]) }
  var garden = Garden(Scene { seconds: 1.0, wind: Forecast { breeze: 0.0 }, sheets: [light] })
  garden.advance_to_step(30)
  text = csv(garden.sheets, 24)
  expect text.lines()[1].split(',').get(6)?.to_float() is some(peak) and peak > 0.0005
}

test "every peak load that's reported is right to half a percent" (
  weight_gsm: GramsPerSquareMeter,
  breeze: Speed,
) {
  sheet = SheetPlan { width_cm: 10, height_cm: 20, weight_gsm, pegs: rated([1e-9, 1e-9, 1e-9]) }
  var garden = Garden(Scene { seconds: 1.0, wind: Forecast { breeze }, sheets: [sheet] })
  garden.advance_to_step(30)
  (saved, printed) = (csv(garden.sheets, 24), summary(garden.sheets, 24))
  for at, fastening in garden.sheets[0].fastenings {
    in_timeline = try saved.lines()[at + 1].split(',').get(6)
    in_summary = try printed.lines()[at + 1].words().get(7)
    for number in [in_timeline, in_summary] {
      expect ((try number.to_float()) / fastening.peg.peak_load).is_near(1.0, 0.005)
    }
  }
}

test newtons {
  0.0      => "0.00"
  0.001234 => "0.00123"
  0.5      => "0.500"
  1.0      => "1.00"
  1234.567 => "1234.57"
}
