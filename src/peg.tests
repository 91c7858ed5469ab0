import ./helpers { after_loads }

// Returns the step, counted from 1, at which a 10 N peg lets go.
fn release_step(overload_steps: OverloadSteps, loads: [F64]) -> Int? {
  var peg = Peg(10.0, overload_steps)
  for at, load in loads {
    peg.bear(load)
    if not peg.is_holding() { return at + 1 }
  }

  none
}

test "a peg lets go at the last of the set number of overloaded steps" {
  expect release_step(1, [3.0, 11.0, 11.0]) == 2
  expect release_step(3, [11.0, 11.0, 11.0, 11.0]) == 3
  expect release_step(3, [1e9, 1e9]) is none
}

test "a load that equals the strength isn't an overload" {
  expect release_step(1, [10.0, 10.0]) is none
}

test "a lull starts the count again" {
  expect release_step(3, [11.0, 11.0, 9.0, 11.0, 11.0]) is none
  expect release_step(3, [11.0, 11.0, 9.0, 11.0, 11.0, 11.0]) == 6
}

test "a peg stays open when the load has gone" {
  var peg = Peg(10.0, 1)
  peg.bear(11.0)
  peg.bear(0.0)
  expect not peg.is_holding()
}

test "a peg remembers when it let go, and the most that it bore until then" {
  peg = after_loads(Peg(10.0, 2), [1.0, 15.0, 11.0, 99.0])
  expect peg.steps_held == 3 and peg.peak_load == 15.0
}

// The strength that a cued peg is given, and the step at which it lets go.
fn cued_fate(cue: Size, overload_steps: OverloadSteps, loads: [F64]) -> (F64, Int?) {
  peg = after_loads(Peg.cued(cue, overload_steps), loads)
  (peg.strength, if peg.is_holding() { none } else { peg.steps_held })
}

test "a cued peg is just strong enough for the steps before its cue, and may go at the cue" {
  expect cued_fate(3, 1, [1.0, 2.0, 3.0]) == (2.0, 3)
  expect cued_fate(3, 1, [1.0, 2.0001, 3.0]) == (2.001, 3)
  expect cued_fate(5, 2, [9.0, 1.0, 9.0, 1.0, 2.0, 2.0]) == (1.0, 6)
}

test "overloaded steps just before the cue count toward its steps in a row" {
  expect cued_fate(5, 3, [1.0, 2.0, 3.0, 4.0, 5.0]) == (2.0, 5)
}

test "nothing forces a cued peg open" {
  expect cued_fate(2, 1, [5.0, 1.0, 5.0, 6.0]) == (5.0, 4)
  expect cued_fate(2, 1, [5.0, 1.0, 5.0]) == (5.0, none)
}

test "a peg that couldn't let go before its cue gets the least strength" {
  expect cued_fate(each(0..=3), 3, [9.0, 9.0, 9.0]) == (0.001, 3)
  expect cued_fate(3, Int.max_value(), [9.0, 9.0, 9.0]) == (0.001, none)
  expect cued_fate(3, 1, [0.0, 0.0, 0.0]) == (0.001, none)
}

// Multiplying by 1000 takes 2.007 over 2007, and the number just above 0.043 down to 43.
test "a strength is what its printed digits read as, and is exact to the last bit" {
  for thousandths in 1..5000 {
    written = try "{thousandths / 1000}.{(thousandths % 1000).zero_pad(3)}".to_float()
    expect cued_fate(2, 1, [written]).0 == written
    expect thousandths_to_bear(F64.from_bits(written.bits() + 1)) == thousandths + 1
  }
}

// With so few values, loads often tie with each other and with the strength.
type HalfThousandths = Int where 0 <= it <= 24
type FewSteps = Int where 1 <= it <= 5

test "a cued peg is the first ordinary one to hold until the cue, as each strength is tried" (
  halves: List<HalfThousandths>,
  overload_steps: FewSteps,
) {
  loads = halves.map(half => F64(half) / 2000.0)
  for cue in 0..=loads.size {
    tried = List.filled_by(12, at => after_loads(Peg(F64(at + 1) / 1000.0, overload_steps), loads))
    plain = try tried.first_where(peg => peg.is_holding() or peg.steps_held >= cue)
    cued = after_loads(Peg.cued(cue, overload_steps), loads)
    expect cued.strength == plain.strength and cued.is_holding() == plain.is_holding()
    expect cued.steps_held == plain.steps_held and cued.peak_load == plain.peak_load
  }
}
