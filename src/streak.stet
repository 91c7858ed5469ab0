// A run of overloaded steps, which knows its least load, and how much of it a stronger peg would
// still count. A step takes constant time on average, however long the run is.

// No load from position `since` onward has been under `load`.
data Floor { since: Size, load: F64 }

pub type Streak {
  // These rise from front to back. Each starts just after the last load that was under it.
  floors: Deque<Floor> = Deque(),
  steps_seen: Size = 0,
}

pub fn Streak.new() -> Streak { Streak {} }

// How many steps are in the run.
pub fn Streak.steps(self) -> Int {
  first = @floors.first() else return 0
  @steps_seen - first.since
}

pub fn Streak.least_load(self) -> F64 {
  require @steps() > 0

  @floors[0].load
}

pub fn Streak.add(edit self, load: F64) {
  var since = @steps_seen
  while @floors.last() is some(top) and top.load >= load {
    since = top.since
    @floors.pop_back()
  }

  @floors.push_back(Floor { since, load })
  @steps_seen += 1
}

// Keeps only the steps since the last load that a peg of this strength would bear.
pub fn Streak.keep_over(edit self, strength: F64) {
  while @floors.first() is some(first) and first.load <= strength { @floors.pop_front() }
}

test "a streak agrees with a plain list of loads" (steps: List<(u8, u8?)>) {
  var streak = Streak(), model = List<F64>()
  for (load, strength) in steps {
    streak.add(F64(load))
    model.push(F64(load))
    if strength is some(newtons) {
      streak.keep_over(F64(newtons))
      while model.any(each => each <= F64(newtons)) { model.remove(0) }
    }

    expect streak.steps() == model.size
    if model.min() is some(least) { expect streak.least_load() == least }
  }
}
