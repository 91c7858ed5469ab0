import ./helpers { after_loads }

// Loads for ten steps, which rise from 1 N to 2 N at this one.
fn rising_at(step: Int) -> List<F64> {
  List.filled_by(10, at => if at + 1 < step { 1.0 } else { 2.0 })
}

test "only cued pegs count, as a miss if they held and by their delay if they didn't" {
  plain = [after_loads(Peg(1.5, 1), rising_at(10)), after_loads(Peg(1.5, 1), rising_at(11))]
  prompt = after_loads(Peg.cued(9, 1), rising_at(9))
  late = after_loads(Peg.cued(2, 1), rising_at(6))
  held = after_loads(Peg.cued(2, 1), rising_at(11))
  expect judge(7, plain + [held, held]) == Take { seed: 7, missed: 2, worst_delay: 0 }
  expect judge(7, plain + [prompt, late, held]) == Take { seed: 7, missed: 1, worst_delay: 4 }
}

test "the best take has the fewest misses, then the shortest worst delay, then the lowest seed" {
  winner = Take { seed: 5, missed: 1, worst_delay: 100 }
  loser = each(
    Take { seed: 4, missed: 2, worst_delay: 0 },
    Take { seed: 4, missed: 1, worst_delay: 101 },
    Take { ..winner, seed: 6 },
  )

  expect best([winner, loser]) == winner and best([loser, winner]) == winner
}
