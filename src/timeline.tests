import ./garden { Garden }
import ./peg { Strength }
import ./scene { Scene, SheetPlan }

table Grip | strength: Strength {
  flimsy   | 0.001
  weak     | 0.03
  strong   | 100.0
}

type Grips = List<Grip> where 1 <= it.size <= 3

fn plan(grips: Grips) -> SheetPlan {
  SheetPlan { width_cm: 10, height_cm: 20, pegs: grips.map(grip => grip.strength) }
}

test "the timeline lists each peg at the step when it was seen to let go" (
  left: Grips,
  right: Grips,
) {
  var garden = Garden(Scene { seconds: 1.0, overload_steps: 5, sheets: [plan(left), plan(right)] })
  var expected = List<Text>(), open = Set<(Int, Int)>()
  for step in 1..=100 {
    garden.advance_to(step)
    for sheet_at, sheet in garden.sheets {
      for peg_at, fastening in sheet.fastenings {
        if fastening.peg.is_holding() or open.has((sheet_at, peg_at)) { continue }
        open.add((sheet_at, peg_at))
        pegs_left = sheet.fastenings.size - open.count(pair => pair.0 == sheet_at)
        expected.push("{step} {step.ceil_div(25)} {sheet_at + 1} {peg_at + 1} {pegs_left}")
      }
    }
  }

  text = csv(garden.sheets, 24)
  rows = text.lines()[1..].map(row => row.split(',').list())
  expect rows.map(row => "{row[1]} {row[2]} {row[3]} {row[4]} {row[7]}") == expected
}

test "a sheet that has one peg left has stayed on the line" {
  var garden = Garden(Scene { seconds: 1.0, overload_steps: 5, sheets: [plan([:flimsy, :strong])] })
  garden.advance_to(30)
  text = summary(garden.sheets, 600)
  rows = text.lines()
  expect rows[0] == "sheet 1 stayed on the line"
  expect rows[1].ends_with("let go at 0.008 s (frame 5)") and rows[2].ends_with("held")
}
