// Why an option can't be used with a scene. Sheets and pegs are numbered from 1.

pub type Refusal =
  | no_cue
  | out_of_seeds
  | one_frame
  | peg_lets_go(sheet_number: Int, peg_number: Int, frame: Int)

pub fn Refusal.message(self) -> LogLine {
  match self {
    :no_cue => "--takes needs a scene that has a cue"
    :out_of_seeds => "--takes would run past the largest seed"
    :one_frame => "--loop needs a shot of at least two frames"
    :peg_lets_go(sheet, peg, frame) =>
      "--loop needs every peg to hold, but peg {peg} of sheet {sheet} lets go by frame {frame}"
  }
}
