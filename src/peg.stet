// When a clothes peg lets go. Loads and strengths are in newtons.

pub type Strength = F64 where 0.0 < it <= F64.max_value(), "must be more than 0"
pub type OverloadSteps = Int where it >= 1

pub type Peg {
  pub readonly strength: Strength,
  // How many overloaded steps in a row make it let go.
  pub readonly overload_steps: OverloadSteps,
  // How many steps it has held for. Once it has let go, this is the step at which it did.
  pub readonly steps_held: Size = 0,
  pub readonly peak_load: F64 = 0.0,
  // How many of the latest steps were overloaded.
  streak: Int = 0,
  // The load at each step for which it held, including the one at which it let go.
  pub readonly loads: ProofOnly<List<F64>> = proof_only([]),
}
  claim @steps_held == @loads.size
  claim 0 <= @streak <= @overload_steps and @streak <= @loads.size
  claim every at in @loads.size - @streak..@loads.size { @loads[at] > @strength }
  claim @streak == @loads.size or not @loads[@loads.size - @streak - 1] > @strength

  // It never held on past the step at which it should have let go.
  claim every end in 0..@loads.size {
    not ends_overloaded(@loads[..end], @strength, @overload_steps)
  }

  // The peak that's reported is the greatest load that it bore.
  claim every load in @loads { load <= @peak_load }
  claim @peak_load == 0.0 or any load in @loads { load == @peak_load }

// True if each of the last `steps` loads was more than `strength`.
pub spec fn ends_overloaded(loads: [F64], strength: F64, steps: Int) -> Bool {
  0 <= steps <= loads.size and every at in loads.size - steps..loads.size { loads[at] > strength }
}

pub fn Peg.new(strength: Strength, overload_steps: OverloadSteps) -> Peg {
  claim result.is_holding() and result.loads.size == 0
  claim identical(result.strength, strength) and result.overload_steps == overload_steps

  Peg { strength, overload_steps }
}

pub fn Peg.is_holding(self) -> Bool {
  // A peg is open exactly when its load has exceeded its strength for the set number of steps.
  claim result == not ends_overloaded(@loads, @strength, @overload_steps)
  claim result or @steps_held >= @overload_steps

  @streak < @overload_steps
}

// Puts a load on the peg for one step.
pub fn Peg.bear(edit self, load: F64) {
  require load >= 0.0  // One that isn't a number would pass for a lull.

  claim if (old self).is_holding() { identical(@loads, old @loads + [load]) }
  claim identical(@strength, old @strength) and @overload_steps == old @overload_steps

  // A peg never reattaches.
  claim if not (old self).is_holding() { identical(self, old self) }

  // A load that it's strong enough for never opens it, whatever came before.
  claim if (old self).is_holding() and load <= @strength { @is_holding() }

  if not @is_holding() { return }
  @streak = if load > @strength { @streak + 1 } else { 0 }
  @steps_held += 1
  @peak_load = max(@peak_load, load)
  @loads = proof_only(@loads + [load])
}
