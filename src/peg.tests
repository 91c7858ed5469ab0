// Returns the step, counted from 1, at which a 10 N peg lets go.
fn release_step(overload_steps: OverloadSteps, loads: [F64]) -> Int? {
  var peg = Peg(10.0, overload_steps)
  for at, load in loads {
    peg.bear(load)
    if not peg.is_holding() { return at + 1 }
  }

  none
}

test "a peg lets go at the last of the set number of overloaded steps" {
  expect release_step(1, [3.0, 11.0, 11.0]) == 2
  expect release_step(3, [11.0, 11.0, 11.0, 11.0]) == 3
  expect release_step(3, [1e9, 1e9]) is none
}

test "a load that equals the strength isn't an overload" {
  expect release_step(1, [10.0, 10.0]) is none
}

test "a lull starts the count again" {
  expect release_step(3, [11.0, 11.0, 9.0, 11.0, 11.0]) is none
  expect release_step(3, [11.0, 11.0, 9.0, 11.0, 11.0, 11.0]) == 6
}

test "a peg stays open when the load has gone" {
  var peg = Peg(10.0, 1)
  peg.bear(11.0)
  peg.bear(0.0)
  expect not peg.is_holding()
}

test "a peg remembers when it let go, and the most that it bore until then" {
  var peg = Peg(10.0, 2)
  for load in [1.0, 15.0, 11.0, 99.0] { peg.bear(load) }
  expect peg.steps_held == 3 and peg.peak_load == 15.0
}
