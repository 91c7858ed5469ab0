// Bears a load of 1 N at each step until `overloaded_at`, and then 2 N, for ten steps in all.
fn after_ten_steps(take peg: Peg, overloaded_at: Int) -> Peg {
  var loaded = peg
  for step in 1..=10 {
    loaded.bear(if step < overloaded_at { 1.0 } else { 2.0 })
  }

  loaded
}

test "only cued pegs count, as a miss if they held and by their delay if they didn't" {
  plain = [after_ten_steps(Peg(1.5, 1), 10), after_ten_steps(Peg(1.5, 1), 11)]
  (prompt, late) = (after_ten_steps(Peg.cued(9, 1), 9), after_ten_steps(Peg.cued(2, 1), 6))
  held = after_ten_steps(Peg.cued(2, 1), 11)
  expect judge(7, plain + [held, held]) == Take { seed: 7, missed: 2, worst_delay: 0 }
  expect judge(7, plain + [prompt, late, held]) == Take { seed: 7, missed: 1, worst_delay: 4 }
}

test "the best take has the fewest misses, then the shortest worst delay, then the lowest seed" {
  winner = Take { seed: 5, missed: 1, worst_delay: 100 }
  loser = each(
    Take { seed: 4, missed: 2, worst_delay: 0 },
    Take { seed: 4, missed: 1, worst_delay: 101 },
    Take { ..winner, seed: 6 },
  )

  expect best([winner, loser]) == winner and best([loser, winner]) == winner
}
