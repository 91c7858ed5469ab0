fn shown(turn: Size) -> List<Int> {
  List.filled_by(frame_count(turn), frame => twin(frame, turn))
}

expect shown(1) == [0, 1] and shown(2) == [0, 1, 2, 1] and shown(4) == [0, 1, 2, 3, 4, 3, 2, 1]
expect twin(49, 48) == 47 and twin(95, 48) == 1
expect summary(48) == "loop: 96 frames, turning at frame 48\n"

// The second sheet's last two pegs can't bear its weight, so they let go at step `overload_steps`.
fn weakly_pegged(seconds: F64, overload_steps: Int) -> Scene {
  scene.parse("""
    \{
      "seconds": {seconds}, "overload_steps": {overload_steps}, "lead_in_seconds": 0,
      "sheets": [
        \{"width_cm": 20, "height_cm": 20, "pegs": [50]},
        \{"width_cm": 20, "height_cm": 20, "pegs": [50, 50, 1e-9, 1e-9]}
      ]
    }
    """)
}

test "a loop needs two frames, once the running time is rounded" {
  expect check_length(weakly_pegged(each(0.0, 0.02), 1)) fails :one_frame
  check_length(weakly_pegged(0.03, 1))
}

test "the run stops at the first peg to let go, even at the shot's first or last step" {
  (step, frame) = each((1, 1), (25, 1), (26, 2), (150, 6))
  scene = weakly_pegged(0.25, step)
  var garden = Garden(scene)
  expect run_pegged(scene, edit garden) fails Refusal.peg_lets_go(2, 3, frame)
  expect garden.steps_taken == step
}

test "a peg that would let go just after the shot doesn't stop it" {
  scene = weakly_pegged(0.25, 151)
  var garden = Garden(scene)
  run_pegged(scene, edit garden)
  expect garden.steps_taken == 150
}
