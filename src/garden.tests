import ./cloth { Node }
import ./helpers { firm_sheet, rated, unbreakable }
import ./scene { Centimeters, Cued, GramsPerSquareMeter, LeadIn }
import ./wind { Forecast, Gust, Heading, Speed }

test "sheets hang in order between the posts, pegged at both corners" (
  first: Centimeters,
  second: Centimeters,
  extra_pegs: u8,
) {
  peg_count = 2 + Int(extra_pegs) % (first / 5)
  sheets: List<SheetPlan> = [firm_sheet(first, 20, peg_count), firm_sheet(second, 20, 2)]
  garden = Garden(Scene { seconds: 1.0, lead_in_seconds: 0.1, sheets })
  var edges: List<F64> = [0.0]
  for sheet in garden.sheets {
    corners = [0, Int(sheet.cloth.cut.columns)]
    expect sheet.fastenings[0].node == corners[0] and sheet.fastenings.last()?.node == corners[1]
    for column in corners { edges.push(sheet.cloth.position(column, 0).x) }
  }

  edges.push(garden.line.length)
  expect every at in 1..edges.size { edges[at - 1] < edges[at] }
}

test "a square meter weighs what the scene says" {
  expect cut_for(SheetPlan { ..firm_sheet(200, 50, 2), weight_gsm: 180.0 }, 210).mass == 0.18
}

test "any wind leaves any small sheet finite, and above the ground" (
  wind: Forecast,
  weight_gsm: GramsPerSquareMeter,
  seed: Int,
) {
  lead_in_seconds = each(0.0, 4.0)
  sheets: List<SheetPlan> = [
    SheetPlan { ..firm_sheet(10, 20, 3), weight_gsm, pegs: rated([0.01, 0.1, 1.0]) },
  ]
  var garden =
    Garden(Scene { seed, seconds: 1.0, lead_in_seconds, line_height_cm: 10, wind, sheets })
  garden.advance_to_step(60)
  expect garden.sheets[0].cloth.nodes.all(
    node => node.position.is_finite() and node.position.y >= 0.0
  )
}

test "a gust frees the sheet with weak pegs, and leaves the other" {
  wind = Forecast {
    breeze: 0.0,
    heading: 90.0,
    gusts: [Gust { start: 0.5, seconds: 2.0, speed: 20.0, heading: none }],
  }

  var garden = Garden(Scene {
    seconds: 2.0,
    wind,
    sheets: [firm_sheet(20, 20, 2), SheetPlan { ..firm_sheet(20, 20, 2), pegs: rated([0.2, 0.2]) }],
  })

  garden.advance_to_step(300)
  expect garden.sheets.map(sheet => sheet.pegs_left()) == [2, 2]
  garden.advance_to_step(1200)
  expect garden.sheets.map(sheet => sheet.pegs_left()) == [2, 0]
  expect garden.sheets[1].cloth.nodes.all(node => node.position.z > 2.0)
}

test "a full-size sheet doesn't stretch like rubber in a hurricane" {
  light = SheetPlan { ..firm_sheet(200, 200, 2), weight_gsm: 20.0 }
  wind = Forecast { breeze: 50.0, heading: 10.0, turbulence: 1.0 }
  var garden =
    Garden(Scene { seconds: 1.0, lead_in_seconds: each(0.0, 4.0), wind, sheets: [light] })
  garden.advance_to_step(120)
  cloth = garden.sheets[0].cloth
  expect (cloth.position(0, 40) - cloth.position(0, 0)).length() < 2.3
  expect (cloth.position(20, 0) - cloth.position(0, 0)).length() < 1.15
}

// In newtons.
fn weight(sheet: SheetPlan) -> F64 {
  9.81 * sheet.weight_gsm * F64(sheet.width_cm * sheet.height_cm) / 1e7
}

fn in_still_air(sheets: List<SheetPlan>, line_height_cm: Centimeters = 210) -> Garden {
  Garden(Scene { seconds: 1.0, line_height_cm, wind: Forecast { breeze: 0.0 }, sheets })
}

// The mean load on each of the first sheet's pegs, over the next `steps`.
fn mean_loads(edit garden: Garden, steps: Int) -> List<F64> {
  var loads = List.filled(garden.sheets[0].fastenings.size, 0.0)
  for _ in 0..steps {
    garden.advance_to_step(garden.steps_taken + 1)
    for at, fastening in garden.sheets[0].fastenings { loads[at] += fastening.load / F64(steps) }
  }

  loads
}

// These once had a peg on every column of the mesh, and loads of 35 to 340 times their weight.
test "close pegs carry the cloth, and don't push against each other" {
  sheet = each(firm_sheet(20, 190, 5), firm_sheet(60, 60, 13), firm_sheet(1000, 40, 41))
  var garden = in_still_air([sheet])
  expect 0.9 < mean_loads(edit garden, 150).sum() / weight(sheet) < 1.5
}

// These were once racked between their pegs, at 17 to 215 times their weight.
test "a short, high line doesn't stretch the sheets on its slopes" {
  (sheet, count) =
    each((firm_sheet(20, 20, 2), 2), (firm_sheet(50, 50, 3), 2), (firm_sheet(100, 100, 6), 1))
  var garden = in_still_air(List.filled(count, sheet), line_height_cm: 1000)
  expect 0.9 < mean_loads(edit garden, 300).sum() / weight(sheet) < 1.5
}

// They carry a little more than its weight, since the cloth also pulls them toward each other.
test "in still air, the pegs of a full-size sheet carry its weight" {
  sheet = each(
    firm_sheet(200, 150, 5),
    SheetPlan { ..firm_sheet(200, 150, 9), weight_gsm: 2000.0 },
    SheetPlan { ..firm_sheet(240, 60, 13), weight_gsm: 20.0 },
    firm_sheet(60, 190, 4),
  )

  var garden = in_still_air([sheet])
  garden.advance_to_step(600)
  expect 0.99 < mean_loads(edit garden, 600).sum() / weight(sheet) < 1.02
}

test "the ground takes the weight of the half of a sheet that lies on it" {
  sheet = firm_sheet(100, 400, 5)
  var garden = in_still_air([sheet])
  expect (mean_loads(edit garden, 600).sum() / weight(sheet)).is_near(0.5, 0.03)
}

// Shares are counted in gaps between pegs. Cloth beyond the last peg that holds hangs from it.
test "each peg carries the cloth that's nearest to it, before and after others let go" {
  shares = each(
    [0.5, 1.0, 1.0, 1.0, 1.0, 1.0, 0.5],
    [0.5, 1.5, 0.0, 1.5, 1.0, 1.0, 0.5],
    [0.0, 1.5, 1.0, 1.0, 1.0, 1.0, 0.5],
    [0.5, 1.5, 0.0, 1.5, 1.5, 0.0, 1.0],
  )

  var sheet = firm_sheet(300, 100, 7)
  for at, share in shares {
    if share == 0.0 { sheet.pegs[at] = :rated(1e-6) }
  }

  var garden = in_still_air([sheet])
  garden.advance_to_step(600)
  loads = mean_loads(edit garden, 600)
  expect 0.99 < loads.sum() / weight(sheet) < 1.03
  for at, load in loads {
    expect (6.0 * load / weight(sheet)).is_near(shares[at], 0.15)
  }
}

test "a weak corner peg unzips a row of pegs that would have held, one after another" {
  var sheet = firm_sheet(300, 100, 7)
  sheet.pegs = List.filled(7, :rated(1.3 * weight(sheet) / 6.0))
  var flawed = copy sheet
  flawed.pegs[0] = :rated(1e-6)
  var garden = in_still_air([sheet, flawed], line_height_cm: 400)
  garden.advance_to_step(1800)
  expect garden.sheets.map(hung => hung.pegs_left()) == [7, 0]
  steps = garden.sheets[1].fastenings.map(fastening => fastening.peg.steps_held)
  expect every at in 1..7 { steps[at - 1] < steps[at] }
}

test "sheets take up 90% of their width, 30 cm apart, on evenly spaced pegs" {
  garden = in_still_air([firm_sheet(100, 20, 4), firm_sheet(20, 20, 1), firm_sheet(50, 20, 2)])
  places = garden.sheets.map(sheet => sheet.fastenings.map(fastening => fastening.x.round_to(6)))
  expect places == [[0.3, 0.6, 0.9, 1.2], [1.5], [1.98, 2.43]]
  expect garden.line.length.is_near(2.73, 1e-9)
}

// These once had cells taller than the line, and loads of over 100 times their weight.
test "a long sheet on a very low line doesn't wedge between its pegs and the ground" {
  (sheet, line_height_cm) =
    each((firm_sheet(12, 676, 3), 12), (firm_sheet(43, 944, 9), 18), (firm_sheet(25, 697, 6), 14))
  var garden = in_still_air([sheet], line_height_cm)
  expect mean_loads(edit garden, 300).sum() < 0.2 * weight(sheet)
}

// Each peg's mean load, as a steady wind first strikes the sheet face on.
fn loads_face_on(sheet: SheetPlan, breeze: Speed) -> List<F64> {
  wind = Forecast { breeze, heading: 90.0, turbulence: 0.0 }
  var garden = Garden(Scene { seconds: 1.0, lead_in_seconds: 0.0, wind, sheets: [sheet] })
  mean_loads(edit garden, 150)
}

test "a gale that meets a sheet face on loads both corners alike" {
  loads = loads_face_on(SheetPlan { ..firm_sheet(60, 150, 7), weight_gsm: 20.0 }, 50.0)
  expect (loads[0] / loads[6]).is_near(1.0, 0.1)
}

// These sizes keep the tests quick.
type Short = Int where 10 <= it <= 60
type Drop = Int where 10 <= it <= 190

// In less wind, a peg's share depends more on which way the slack beside it happens to fold.
type Gale = F64 where 30.0 <= it <= 50.0

test "no peg in a face-on gale bears much more than its mirror image" (
  width_cm: Short,
  height_cm: Drop,
  extra_pegs: u8,
  breeze: Gale,
) {
  sheet = firm_sheet(width_cm, height_cm, 2 + Int(extra_pegs) % (width_cm / 5))
  loads = loads_face_on(SheetPlan { ..sheet, weight_gsm: 20.0 }, breeze)
  expect every at, load in loads { load < 1.3 * loads[loads.size - 1 - at] }
}

test "in still air, two pegs hold a sheet that either could bear alone" {
  (sheet, line_height_cm) = each((firm_sheet(300, 30, 2), 210), (firm_sheet(227, 123, 2), 894))
  var garden = in_still_air(
    [SheetPlan { ..sheet, pegs: rated([weight(sheet), weight(sheet)]) }],
    line_height_cm,
  )
  garden.advance_to_step(600)
  expect garden.sheets[0].pegs_left() == 2
}

type PegCount = Int where 1 <= it <= 6

// Slack that's pressed between close pegs can still pop over, so the load isn't quite constant.
test "in still air, a new sheet's load never changes by as much as its weight" (
  width_cm: Centimeters,
  height_cm: Short,
  peg_count: PegCount,
  line_height_cm: Centimeters,
) {
  set_time_limit(120s)
  sheet = firm_sheet(width_cm, height_cm, min(peg_count, 1 + width_cm / 5))
  var garden = in_still_air([sheet], line_height_cm)
  totals = List.filled_by(300, _ => mean_loads(edit garden, 1).sum() / weight(sheet))
  expect (try totals.max()) - (try totals.min()) < 1.0
}

test "a sheet in a steady breeze billows from frame 0, and stays on pegs that can bear it" {
  wind = Forecast { breeze: 5.0, heading: 90.0, turbulence: 0.0 }
  sheet = SheetPlan { width_cm: 150, height_cm: 120, pegs: rated([5.0, 5.0, 5.0]) }
  var garden = Garden(Scene { seconds: 3.0, wind, sheets: [sheet] })
  opening = garden.sheets[0].cloth
  garden.advance_to_step(1800)
  expect garden.sheets[0].pegs_left() == 3
  expect garden.sheets[0].fastenings.all(fastening => fastening.peg.peak_load < 4.0)
  for column in 0..=opening.cut.columns {
    expect opening.position(column, opening.cut.rows).z > 0.6
  }
}

type Blowing = F64 where 0.0 < it <= 50.0

// A gust of 8 s in calm air builds for two seconds, and then holds its speed for four.
test "a shot in a steady breeze opens as if that wind had built up gently beforehand" (
  width_cm: Short,
  height_cm: Short,
  peg_count: PegCount,
  weight_gsm: GramsPerSquareMeter,
  line_height_cm: Centimeters,
  breeze: Blowing,
  heading: Heading,
) {
  sheet = firm_sheet(width_cm, height_cm, min(peg_count, 1 + width_cm / 5))
  sheets: List<SheetPlan> = [SheetPlan { ..sheet, weight_gsm }, firm_sheet(10, 10, 2)]
  steady = Forecast { breeze, heading, turbulence: 0.0 }
  gust = Gust { start: 0.0, seconds: 8.0, speed: breeze, heading: none }
  building = Forecast { ..steady, breeze: 0.0, gusts: [gust] }
  var shot = Garden(Scene { seconds: 0.5, line_height_cm, wind: steady, sheets })
  var gentle = Garden(Scene { seconds: 4.5, line_height_cm, wind: building, sheets })
  for step in [0, 300] {
    shot.advance_to_step(step)
    gentle.advance_to_step(2400 + step)
    for at, hung in shot.sheets {
      expect hung.cloth.nodes == gentle.sheets[at].cloth.nodes
      for peg_at, fastening in hung.fastenings {
        expect fastening.peg.peak_load <= gentle.sheets[at].fastenings[peg_at].peg.peak_load
      }
    }
  }
}

// How a small sheet lies and moves in frame 0.
fn opening_nodes(wind: Forecast, seed: Int = 1, lead_in_seconds: LeadIn = 4.0) -> List<Node> {
  garden =
    Garden(Scene { seed, seconds: 1.0, lead_in_seconds, wind, sheets: [firm_sheet(20, 20, 2)] })
  garden.sheets[0].cloth.nodes
}

test "the cloth in frame 0 has felt the seed's eddies, and no gust" {
  gusts: List<Gust> = [Gust { start: 0.0, seconds: 2.0, speed: 20.0, heading: none }]
  expect opening_nodes(Forecast { gusts }) == opening_nodes(Forecast {})
  expect opening_nodes(Forecast {}, seed: 2) != opening_nodes(Forecast {})
}

test "with no breeze or no lead-in, frame 0 has the cloth just as it settled" {
  settled = opening_nodes(Forecast { breeze: 0.0 }, lead_in_seconds: 0.0)
  expect settled.all(node => node.position == node.previous)
  expect opening_nodes(Forecast { breeze: 0.0 }, lead_in_seconds: 60.0) == settled
  expect opening_nodes(Forecast { breeze: 50.0 }, lead_in_seconds: 0.0) == settled
}

const escape: [u8] = embed "../examples/escape.json"

test "the sample's checked sheet holds until the second gust, which lifts it clear over the line" {
  set_time_limit(120s)
  sample = scene.parse(escape)
  gust = sample.wind.gusts[1]
  var garden = Garden(sample)
  while garden.wind.time < gust.start { garden.step() }
  expect garden.sheets[0].pegs_left() == 3
  while garden.wind.time < gust.start + gust.seconds / 3.0 { garden.step() }
  expect garden.sheets[0].pegs_left() == 0
  expect garden.sheets[0].cloth.nodes.all(node => node.position.y > garden.line.height)
}

fn after_run(scene: Scene) -> Garden {
  var garden = Garden(scene)
  garden.advance_to_step(scene.last_step())
  garden
}

// A peg with no cue is one that a gust can open.
type CueStep = Int where 0 <= it <= 150
type CueSteps = List<CueStep?> where 1 <= it.size <= 3
type FewSteps = Int where 1 <= it <= 40

fn on_cues(steps: CueSteps) -> SheetPlan {
  pegs = steps.map(step => match step {
    some(cue) => PegPlan.cued(Cued { cue: F64(cue) / 600.0 })
    none => PegPlan.rated(0.1)
  })

  SheetPlan { width_cm: 20, height_cm: 20, pegs }
}

test "cued pegs run as their strengths would, and a thousandth weaker, each would go early" (
  left: CueSteps,
  right: CueSteps,
  overload_steps: FewSteps,
  seed: Int,
) {
  gusts: List<Gust> = [Gust { start: 0.0, seconds: 1.0, speed: 15.0, heading: none }]
  var scene = Scene {
    seed,
    seconds: 0.25,
    lead_in_seconds: 0.05,
    overload_steps,
    wind: Forecast { gusts },
    sheets: [on_cues(left), on_cues(right)],
  }

  cued = after_run(scene)
  for at, sheet in cued.sheets {
    scene.sheets[at].pegs = rated(sheet.fastenings.map(fastening => fastening.peg.strength))
  }

  plain = after_run(scene)
  for at, steps in [left, right] {
    expect plain.sheets[at].cloth.nodes == cued.sheets[at].cloth.nodes
    for peg_at, step in steps {
      peg = cued.sheets[at].fastenings[peg_at].peg
      twin = plain.sheets[at].fastenings[peg_at].peg
      expect twin.steps_held == peg.steps_held and twin.is_holding() == peg.is_holding()
      cue = step else continue
      expect twin.steps_held >= cue
      if peg.strength == 0.001 { continue }
      var weaker = copy scene
      weaker.sheets[at].pegs[peg_at] = :rated(((peg.strength * 1000.0).round() - 1.0) / 1000.0)
      expect after_run(weaker).sheets[at].fastenings[peg_at].peg.steps_held < cue
    }
  }
}

// A bed sheet that streams along the line, with these strengths or cues.
fn streaming(pegs: Str) -> Scene {
  source = """
    \{
      "seconds": 4,
      "wind": \{"gusts": [\{"start": 0, "seconds": 12, "speed": 12, "heading": 0}]},
      "sheets": [\{"width_cm": 200, "height_cm": 200, "pegs": [{pegs}]}]
    }
    """

  scene.parse(source) catch e { panic("{e}") }
}

test "a peg that lets go in a wind along the line doesn't jolt its neighbors" {
  set_time_limit(120s)
  overload_steps = each(30, 1)
  sheet = after_run(Scene { ..streaming(`500, {"cue": 2}, 500`), overload_steps }).sheets[0]
  expect sheet.fastenings.map(fastening => fastening.peg.is_holding()) == [true, false, true]
  expect sheet.fastenings.all(fastening => fastening.peg.peak_load < 200.0)
}

test "a sheet streams on downwind as its pegs let go one by one" {
  set_time_limit(120s)
  var garden = Garden(Scene { ..streaming(`500, {"cue": 2.6}, {"cue": 2.3}, {"cue": 2}`), seed: 2 })
  var tail = 0.0
  for frame in 0..=96 {
    garden.advance_to_step(25 * frame)
    next = try garden.sheets[0].cloth.nodes.map(node => node.position.x).max()
    expect next > tail - 0.4  // Even if no peg lets go late, it flaps back by about 25 cm.
    tail = next
  }

  expect garden.sheets[0].pegs_left() == 1
  expect garden.sheets[0].fastenings.all(fastening => fastening.peg.peak_load < 200.0)
}

test "after pegs let go in a gale, the one that's left bears the sheet as if it always had" {
  set_time_limit(120s)
  (breeze, weight_gsm) = each((50.0, 20.0), (25.0, 300.0))
  sheet = SheetPlan {
    ..firm_sheet(200, 200, 3),
    weight_gsm,
    pegs: rated([unbreakable, 1e-9, 1e-9]),
  }

  wind = Forecast { breeze, heading: 0.0 }
  scene = Scene { seconds: 3.5, lead_in_seconds: 1.0, overload_steps: 300, wind, sheets: [sheet] }
  torn = after_run(scene).sheets[0]
  lone = after_run(Scene { ..scene, sheets: [SheetPlan { ..sheet, pegs: rated([unbreakable]) }] })
  expect torn.fastenings[0].peg.peak_load < 1.5 * lone.sheets[0].fastenings[0].peg.peak_load

  // It doesn't stay stretched, either.
  for row in 0..=40 {
    for column in 0..=40 {
      span = torn.cloth.position(column, row) - torn.cloth.position(0, 0)
      expect span.length() <= 1.11 * 0.05 * F64(column).hypot(F64(row))
    }
  }
}
