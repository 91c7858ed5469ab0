// A loop plays the shot forward and then back. It turns at the shot's last frame.
import ./garden { Garden, steps_add_up, steps_later }
import ./refusal { Refusal }
import ./scene { Scene }
import ./sheet { Sheet }
import ./timing { frame_of_step }

pub fn check_length(scene: Scene) {
  claim fails == (scene.last_frame() == 0)

  if scene.last_frame() == 0 { fail Refusal.one_frame }
}

pub spec fn are_pegged(sheets: [Sheet]) -> Bool {
  every sheet in sheets {
    every fastening in sheet.fastenings { fastening.peg.is_holding() }
  }
}

// Runs the shot to its end, and fails as soon as a peg lets go, since on the way back it would take
// hold again.
pub fn run_pegged(scene: Scene, edit garden: Garden) {
  proved require garden.steps_taken == 0 and are_pegged(garden.sheets)

  claim identical(garden, steps_later(old garden, garden.steps_taken))
  claim succeeds == are_pegged(garden.sheets)
  claim garden.steps_taken <= scene.last_step()
  claim if succeeds { garden.steps_taken == scene.last_step() }

  while garden.steps_taken < scene.last_step() {
    invariant identical(garden, steps_later(old garden, garden.steps_taken))

    garden.advance_to_step(garden.steps_taken + 1)
    for sheet_at, sheet in garden.sheets {
      if sheet.fastenings.find_where(fastening => not fastening.peg.is_holding()) is some(peg_at) {
        frame = frame_of_step(garden.steps_taken, scene.frames_per_second)
        fail Refusal.peg_lets_go(sheet_at + 1, peg_at + 1, frame)
      }
    }
  }
}

// Neither end of the shot is shown twice.
pub fn frame_count(turn: Size) -> Int { 2 * turn }

// The frame of the shot that a frame of the loop shows.
pub fn twin(frame: Int, turn: Size) -> Int {
  if frame <= turn { frame } else { frame_count(turn) - frame }
}

// Played round and round, each picture is the shot's next or previous frame.
pub proof fn never_jumps(frame: Size, turn: Size) {
  require frame < frame_count(turn)

  claim 0 <= twin(frame, turn) <= turn
  claim (twin((frame + 1) % frame_count(turn), turn) - twin(frame, turn)).abs() == 1
}

pub fn summary(turn: Size) -> Text {
  "loop: {frame_count(turn)} frames, turning at frame {turn}\n"
}
