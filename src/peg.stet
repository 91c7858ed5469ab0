// When a clothes peg lets go. Loads and strengths are in newtons.
import ./streak { Streak }

pub type Strength = F64 where 0.0 < it <= F64.max_value(), "must be more than 0"
pub type OverloadSteps = Int where it >= 1

// A cued peg's strength depends only on the loads before its cue, and it holds through all of
// those. So one run finds the strength: the peg starts at the weakest, and whenever it would let go
// early, it becomes just strong enough to have held.
pub type Peg {
  pub readonly strength: Strength,
  // How many overloaded steps in a row make it let go.
  pub readonly overload_steps: OverloadSteps,
  // The first step at which it may let go, if its strength is to be chosen.
  pub readonly cue: Size? = none,
  // How many steps it has held for. Once it has let go, this is the step at which it did.
  pub readonly steps_held: Size = 0,
  pub readonly peak_load: F64 = 0.0,
  // How many of the latest steps were overloaded.
  streak_steps: Int = 0,
  // The same steps with their loads. Before its cue the peg can grow stronger, and then it takes
  // the loads to count the streak again. Otherwise the count is enough, and is cheaper to keep.
  streak_before_cue: Streak = Streak(),
  // The load at each step for which it held, including the one at which it let go.
  pub readonly loads: ProofOnly<List<F64>> = proof_only([]),
  // A cued peg's strength, and the step at which the last thousandth of it was needed.
  thousandths: ProofOnly<Int> = proof_only(1),
  needed_at: ProofOnly<Size> = proof_only(0),
}
  claim @steps_held == @loads.size
  claim 0 <= @streak_steps <= @overload_steps and @streak_steps <= @loads.size
  claim every at in @loads.size - @streak_steps..@loads.size { @loads[at] > @strength }
  claim @streak_steps == @loads.size or not @loads[@loads.size - @streak_steps - 1] > @strength

  // It never held on past the step at which it should have let go.
  claim every end in 0..@loads.size {
    not ends_overloaded(@loads[..end], @strength, @overload_steps)
  }

  // The peak that's reported is the greatest load that it bore.
  claim every load in @loads { load <= @peak_load }
  claim @peak_load == 0.0 or any load in @loads { load == @peak_load }

  // A cued peg never lets go before its cue, and a thousandth weaker, it would have.
  claim if @cue is some(cue) { @streak_steps < @overload_steps or @steps_held >= cue }
  claim if @cue is some(cue) {
    @thousandths >= 1
      and identical(@strength, F64(@thousandths) / 1000.0)
      and if @thousandths > 1 {
        @needed_at < cue
          and @needed_at <= @loads.size
          and ends_overloaded(@loads[..@needed_at], F64(@thousandths - 1) / 1000.0, @overload_steps)
      }
  }

  claim if @cue is some(cue) and @steps_held + 1 < cue {
    identical(@streak_before_cue.loads, @loads) and @streak_before_cue.steps() == @streak_steps
  }

// True if each of the last `steps` loads was more than `strength`.
pub spec fn ends_overloaded(loads: [F64], strength: F64, steps: Int) -> Bool {
  0 <= steps <= loads.size and every at in loads.size - steps..loads.size { loads[at] > strength }
}

pub fn Peg.new(strength: Strength, overload_steps: OverloadSteps) -> Peg {
  claim result.is_holding() and result.loads.size == 0 and result.cue is none
  claim identical(result.strength, strength) and result.overload_steps == overload_steps

  Peg { strength, overload_steps }
}

pub fn Peg.cued(cue: Size, overload_steps: OverloadSteps) -> Peg {
  claim result.is_holding() and result.loads.size == 0
  claim result.cue == cue and result.overload_steps == overload_steps

  Peg { strength: from_thousandths(1), overload_steps, cue }
}

fn from_thousandths(thousandths: Int) -> F64 { F64(thousandths) / 1000.0 }

// The fewest thousandths of a newton that `load` doesn't exceed. Multiplying can round it either
// way, so that only gives a place to start.
fn thousandths_to_bear(load: F64) -> Int {
  claim F64(result - 1) / 1000.0 < load <= F64(result) / 1000.0
  claim if load > 0.0 { result >= 1 }

  var thousandths = (load * 1000.0).ceil().to_int() else panic("no cloth pulls that hard")
  while from_thousandths(thousandths) < load { thousandths += 1 }
  while from_thousandths(thousandths - 1) >= load { thousandths -= 1 }
  thousandths
}

// Whether the next step comes before its cue.
pub fn Peg.awaits_cue(self) -> Bool { @cue is some(cue) and @steps_held + 1 < cue }

pub fn Peg.is_holding(self) -> Bool {
  // A peg is open exactly when its load has exceeded its strength for the set number of steps.
  claim result == not ends_overloaded(@loads, @strength, @overload_steps)
  claim result or @steps_held >= @overload_steps

  @streak_steps < @overload_steps
}

// How many steps after its cue it let go. It's none if it has no cue, or still holds.
pub fn Peg.delay(self) -> Int? {
  claim (result is none) == (@cue is none or @is_holding())
  claim if result is some(steps) { steps >= 0 and @cue == @steps_held - steps }

  if @is_holding() { return none }
  @steps_held - (try @cue)
}

// Puts a load on the peg for one step.
pub fn Peg.bear(edit self, load: F64) {
  require load >= 0.0  // One that isn't a number would pass for a lull.

  claim if (old self).is_holding() { identical(@loads, old @loads + [load]) }
  claim @overload_steps == old @overload_steps and @cue == old @cue
  claim if not (old self).awaits_cue() { identical(@strength, old @strength) }

  // A peg never reattaches.
  claim if not (old self).is_holding() { identical(self, old self) }

  // A load that it's strong enough for never opens it, whatever came before.
  claim if (old self).is_holding() and load <= @strength { @is_holding() }

  if not @is_holding() { return }
  if @awaits_cue() {
    @streak_before_cue.add(load)
    @streak_before_cue.keep_over(@strength)
    if @streak_before_cue.steps() == @overload_steps {
      thousandths = thousandths_to_bear(@streak_before_cue.least_load())
      prove thousandths >= 1
      prove ends_overloaded(@loads + [load], F64(thousandths - 1) / 1000.0, @overload_steps)
      @strength = from_thousandths(thousandths)
      @thousandths = proof_only(thousandths)
      @needed_at = proof_only(@steps_held + 1)
      @streak_before_cue.keep_over(@strength)
    }

    @streak_steps = @streak_before_cue.steps()
  } else {
    @streak_steps = if load > @strength { @streak_steps + 1 } else { 0 }
  }

  @steps_held += 1
  @peak_load = max(@peak_load, load)
  @loads = proof_only(@loads + [load])
}
