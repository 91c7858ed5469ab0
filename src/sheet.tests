import sim
import tasks
import ./cloth { Draft }
import ./helpers { unbreakable }
import ./peg { Strength }
import ./scene { GramsPerSquareMeter }
import ./space { vector }
import ./timing { steps_per_second }
import ./wind { Forecast, Speed }

const washing_line = Line { length: 3.0, height: 2.0 }
const towel = Cut { width: 0.6, height: 0.6, mass: 0.1, columns: 4, rows: 4 }
const towel_weight = 0.981
const calm = Forecast { breeze: 0.0 }

fn hang(strengths: [Strength], cut: Cut = towel) -> Sheet {
  Sheet.hang(
    washing_line,
    1.5 - gather * cut.width / 2.0,
    cut,
    strengths.map(each => Peg(each, 30)),
  )
}

// Blows on the sheet, checking it at each step. Returns each peg's mean load in the last second.
fn blow(edit sheet: Sheet, forecast: Forecast, seconds: Int) -> List<F64> {
  var wind = Wind(forecast, 1), loads = List.filled(sheet.fastenings.size, 0.0)
  for step in 0..seconds * steps_per_second {
    wind.advance_to_time(F64(step) / F64(steps_per_second))
    sheet.step(wind)
    expect sheet.cloth.nodes.all(node => node.position.is_finite() and node.position.y >= 0.0)
    for at, fastening in sheet.fastenings {
      if fastening.peg.is_holding() {
        expect sheet.cloth.nodes[fastening.node].position == washing_line.point_at(fastening.x)
      }

      if step >= (seconds - 1) * steps_per_second {
        loads[at] += fastening.load / F64(steps_per_second)
      }
    }
  }

  loads
}

test "pegs are evenly spaced from corner to corner" {
  expect hang([1.0]).fastenings.map(each => Int(each.node)) == [0]
  expect hang([1.0, 1.0]).fastenings.map(each => Int(each.node)) == [0, 4]
  expect hang([1.0, 1.0, 1.0]).fastenings.map(each => Int(each.node)) == [0, 2, 4]
}

test "there's slack between two pegs, even where the line is steepest" {
  line = Line { length: each(0.69, 1.5, 5.0, 40.0), height: each(0.1, 2.1, 10.0) }
  expect (line.point_at(gather * 0.05) - line.point_at(0.0)).length() < 0.05
}

test "in still air, a lone peg carries the sheet's weight" {
  var sheet = hang([unbreakable])
  expect blow(edit sheet, calm, 6)[0].is_near(towel_weight, 0.05 * towel_weight)
}

test "a newly hung sheet doesn't jolt its pegs" {
  size = each(0.12, 0.6)
  cut = Cut { ..towel, width: size, height: size, columns: each(4, 12), rows: 8 }
  var sheet = hang(List.filled(each(2, 3), unbreakable), cut)
  _ = blow(edit sheet, calm, 1)
  expect sheet.fastenings.all(fastening => fastening.peg.peak_load < 1.5 * towel_weight)
}

test "when a peg lets go, the others take its load" {
  var whole = hang([unbreakable, unbreakable, unbreakable])
  var torn = hang([unbreakable, 0.01, unbreakable])
  (before, after) = (blow(edit whole, calm, 3), blow(edit torn, calm, 3))
  expect torn.pegs_left() == 2 and after[1] == 0.0
  expect after[0] > 1.3 * before[0] and after[2] > 1.3 * before[2]
  expect after.sum() >= towel_weight
}

test "one weak peg can bring down others that would have held" {
  var sound = hang([0.45, unbreakable, 0.45]), flawed = hang([0.45, 0.01, 0.45])
  _ = blow(edit sound, calm, 2)
  _ = blow(edit flawed, calm, 2)
  expect sound.pegs_left() == 3 and flawed.pegs_left() == 0
}

test "wind blows a sheet out, and strains its pegs" {
  var sheet = hang([unbreakable, unbreakable])
  loads = blow(edit sheet, Forecast { breeze: 15.0, heading: 90.0 }, 2)
  expect sheet.cloth.position(2, 4).z > 0.4
  expect loads.sum() > 3.0 * towel_weight
}

test "a sheet that has lost its pegs comes to rest on the ground" {
  var sheet = hang([0.01, 0.01])
  _ = blow(edit sheet, calm, 4)
  expect sheet.cloth.nodes.any(node => node.position.y == 0.0)
  expect sheet.cloth.nodes.all(node => node.position.y < 0.2)
}

test "a sheet that's longer than the posts are high trails on the ground" {
  var sheet = hang([unbreakable, unbreakable], Cut { ..towel, height: 3.0, rows: 10 })
  _ = blow(edit sheet, calm, 1)
  expect sheet.cloth.position(2, 10).y == 0.0
}

test "the lightest cloth keeps its size in the roughest wind" {
  var sheet = hang([unbreakable, unbreakable], Cut { ..towel, mass: 0.36 * 0.02 })
  _ = blow(edit sheet, Forecast { breeze: 50.0, turbulence: 1.0 }, 1)
  expect (sheet.cloth.position(0, 4) - sheet.cloth.position(0, 0)).length() < 0.9
}

// Moves some cloth on as if it hung where the sheet does.
fn run_on_pegs(sheet: Sheet, edit cloth: Cloth, drafts: [Draft], ticks: Int) -> List<Vector> {
  var tethers = copy sheet.tethers
  run_ticks(edit cloth, edit tethers, drafts, sheet.fastenings, sheet.line, ticks)
}

test "a lone peg feels all that the air and gravity do to the sheet, even at full stretch" {
  cut = Cut { ..towel, mass: 0.36 * 0.02, columns: 12, rows: 12 }
  var cloth = hang([unbreakable], cut).cloth
  for edit node in cloth.nodes {
    node.position.y -= 0.3
    node.previous = node.position
  }

  // In one tick from rest, the sheet's motion and the peg's pull add up to a free fall.
  drafts = cloth.drafts(_ => vector(0.0, 0.0, 0.0))
  var total = run_on_pegs(hang([unbreakable], cut), edit cloth, drafts, 1)[0]
  for node in cloth.nodes { total += node.position - node.previous }
  expect (cut.force_to_shift(total) - vector(0.0, -9.81 * cut.mass, 0.0)).length() < 1e-6
}

fn sum_of_positions(cloth: Cloth) -> Vector {
  var sum = vector(0.0, 0.0, 0.0)
  for node in cloth.nodes { sum += node.position }
  sum
}

// For each peg, whether it's strong.
type Row = List<Bool> where 1 <= it.size <= 12

test "in any wind, the pegs that hold feel exactly the motion that they take from the cloth" (
  row: Row,
  breeze: Speed,
  seed: Int,
) {
  cut = Cut { width: 2.0, height: 1.2, mass: 0.2, columns: 3 * peg_gaps(row.size), rows: 7 }
  pegs = row.map(is_strong => Peg(if is_strong { unbreakable } else { 1e-9 }, 30))
  var sheet = Sheet.hang(Line { ..washing_line, height: 4.0 }, 0.6, cut, pegs)
  wind = Wind(Forecast { breeze }, seed)
  for _ in 0..60 { sheet.step(wind) }
  expect sheet.cloth.nodes.all(node => node.position.y > 0.0)  // The ground would take some too.
  drafts = sheet.cloth.drafts(point => wind.at(point))
  var held = copy sheet.cloth, free = copy sheet.cloth
  free.tick(drafts)
  var pull = vector(0.0, 0.0, 0.0)
  for at, strayed in run_on_pegs(sheet, edit held, drafts, 1) {
    expect (strayed.length() > 0.0) == row[at]
    pull += strayed
  }

  expect cut.force_to_shift(sum_of_positions(free) - sum_of_positions(held) - pull).length() < 1e-6
}

test "motion that isn't finite stops the run" {
  sim.allow_panics(1)
  sheet = hang([unbreakable, unbreakable])
  drafts = sheet.cloth.drafts(_ => vector(0.0, 0.0, 0.0))
  height = each(F64.nan(), F64.infinity())
  expect tasks.isolated(() => {
    var cloth = copy sheet.cloth
    cloth.nodes[12].position.y = height
    run_on_pegs(sheet, edit cloth, drafts, 1)
  }) fails tasks.StopReport { .. }
}

test "a peg's load is the mean force that it takes to hold the cloth through a step" {
  mass = each(0.02, 200.0)
  cut = Cut { width: 2.0, height: 1.5, mass, columns: 9, rows: 4 }
  var sheet = hang(List.filled(4, unbreakable), cut)
  wind = Wind(Forecast { breeze: each(0.0, 50.0) }, 1)
  for _ in 0..100 {
    var cloth = copy sheet.cloth
    drafts = cloth.drafts(point => wind.at(point))
    strayed = run_on_pegs(sheet, edit cloth, drafts, 4)
    sheet.step(wind)
    for at, fastening in sheet.fastenings {
      impulse = mass / 50.0 * strayed[at].length() * 2400.0
      expect fastening.load.is_near(impulse * 600.0, 1e-6)
    }
  }
}

test "a sheet that's too heavy for the air to slow falls 1.23 m in half a second" {
  pegs = [Peg(1e-9, 1), Peg(1e-9, 1)]
  var sheet = Sheet.hang(washing_line, 1.0, Cut { ..towel, mass: 1000.0 }, pegs)
  start = sum_of_positions(sheet.cloth)
  for _ in 0..=300 { sheet.step(Wind(calm, 1)) }  // The pegs hold it for the first step.
  expect ((start - sum_of_positions(sheet.cloth)).y / 25.0).is_near(0.5 * 9.81 * 0.25, 0.005)
}

// When a peg lets go. The late ones are under test, and the early ones set the scene.
type Fate = holds | goes_early | goes_late
type Fates = List<Fate> where it.size <= 4
type EarlyStep = Int where 1 <= it < late_step
type Side = F64 where 1.0 <= it <= 2.0
type Veer = F64 where -90.0 <= it <= 90.0
type Strong = F64 where 8.0 <= it <= 50.0

const late_step = 240

fn total_load(sheet: Sheet) -> F64 { sheet.fastenings.sum(fastening => fastening.load) }

test "a sheet whose pegs let go carries on at first much as one whose pegs hold" (
  between: Fates,
  early_step: EarlyStep,
  width: Side,
  height: Side,
  weight_gsm: GramsPerSquareMeter,
  breeze: Strong,
  veer: Veer,
  seed: Int,
) {
  fates = [Fate.holds] + between + [Fate.goes_late]
  mass = width * height * weight_gsm / 1000.0
  cut = Cut { width, height, mass, columns: 12.round_up(peg_gaps(fates.size)), rows: 12 }
  var sheets = [1e-9, unbreakable].map(late_strength => {
    pegs = fates.map(fate => match fate {
      :holds => Peg(unbreakable, 1)
      :goes_early => Peg(1e-9, early_step)
      :goes_late => Peg(late_strength, late_step)
    })

    Sheet.hang(washing_line, 0.6, cut, pegs)
  })

  wind = Wind(Forecast { breeze, heading: each(0.0, 180.0) + veer }, seed)
  var most_load = 0.0
  for step in 1..=late_step + 3 {
    for edit sheet in sheets { sheet.step(wind) }
    (torn, held) = (sheets[0], sheets[1])
    most_load = max(most_load, total_load(held))
    if step <= late_step { continue }

    // The pegs that are left have only the others' load to take, and only the wind can speed the
    // cloth up by much.
    expect total_load(torn) < 2.0 * (most_load + 9.81 * mass)
    expect torn.cloth.speed() < held.cloth.speed() + breeze
  }
}
