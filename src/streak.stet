// A run of overloaded steps, which knows its least load, and how much of it a stronger peg would
// still count. A step takes constant time on average, however long the run is.

// No load from position `since` onward has been under `load`.
data Floor { since: Size, load: F64 }

pub type Streak {
  // These rise from front to back. Each starts just after the last load that was under it.
  floors: Deque<Floor> = Deque(),
  steps_seen: Size = 0,
  // Every load that was added. The run is the last few.
  pub readonly loads: ProofOnly<List<F64>> = proof_only([]),
}
  claim @steps_seen == @loads.size
  claim are_floors(@floors.items(), @loads, @loads.size)

// Each floor is the least load from its start, and it's met just before the next floor starts. The
// last is met just before `end`.
spec fn are_floors(floors: [Floor], loads: [F64], end: Int) -> Bool {
  every at, floor in floors {
    next = if at + 1 < floors.size { floors[at + 1].since } else { end }
    floor.since < next <= loads.size
      and loads[next - 1] <= floor.load
      and every step in floor.since..loads.size { loads[step] >= floor.load }
  }
}

pub fn Streak.new() -> Streak {
  claim result.loads.size == 0 and result.steps() == 0

  Streak {}
}

// How many steps are in the run.
pub fn Streak.steps(self) -> Int {
  claim 0 <= result <= @loads.size

  first = @floors.first() else return 0
  @steps_seen - first.since
}

pub fn Streak.least_load(self) -> F64 {
  require @steps() > 0

  claim every at in @loads.size - @steps()..@loads.size { @loads[at] >= result }
  claim any at in @loads.size - @steps()..@loads.size { @loads[at] <= result }

  @floors[0].load
}

pub fn Streak.add(edit self, load: F64) {
  require load >= 0.0

  claim identical(@loads, old @loads + [load]) and @steps() == (old self).steps() + 1

  var since = @steps_seen
  while @floors.last() is some(top) and top.load >= load {
    invariant are_floors(@floors.items(), @loads, since)
    invariant every at in since..@loads.size { @loads[at] >= load }
    invariant (if @floors.size > 0 { @floors[0].since } else { since })
      == @steps_seen - (old self).steps()

    since = top.since
    @floors.pop_back()
  }

  @floors.push_back(Floor { since, load })
  @steps_seen += 1
  @loads = proof_only(@loads + [load])
}

// Keeps only the steps since the last load that a peg of this strength would bear.
pub fn Streak.keep_over(edit self, strength: F64) {
  require strength >= 0.0

  claim identical(@loads, old @loads) and @steps() <= (old self).steps()
  claim every at in @loads.size - @steps()..@loads.size { @loads[at] > strength }
  claim @steps() == (old self).steps() or @loads[@loads.size - @steps() - 1] <= strength

  while @floors.first() is some(first) and first.load <= strength { @floors.pop_front() }
}

test "a streak agrees with a plain list of loads" (steps: List<(u8, u8?)>) {
  var streak = Streak(), model = List<F64>()
  for (load, strength) in steps {
    streak.add(F64(load))
    model.push(F64(load))
    if strength is some(newtons) {
      streak.keep_over(F64(newtons))
      while model.any(each => each <= F64(newtons)) { model.remove(0) }
    }

    expect streak.steps() == model.size
    if model.min() is some(least) { expect streak.least_load() == least }
  }
}
