// Runs a scene from start to end, as a plain shot or as a loop, and saves its frames.
import io
import ./garden { Garden, is_at_step, steps_add_up, steps_later }
import ./looping { are_pegged }
import ./output { Destination, OutputFolder }
import ./picture { Stage }
import ./scene { Scene }
import ./sheet { Sheet }
import ./timeline
import ./timing { step_of_frame }

// These are all of the scene's sheets at the end of its shot, with its own frame rate.
spec fn is_ending(scene: Scene, sheets: [Sheet], rate: Int) -> Bool {
  sheets.size == scene.sheets.size
    and rate == scene.frames_per_second
    and every sheet in sheets { is_at_step(sheet, scene.last_step()) }
}

// Draws the shot's frames, and saves them with its timeline. Any frames that the folder is to have
// after those are a loop's way back.
fn film(scene: Scene, edit garden: Garden, folder: OutputFolder) {
  proved require identical(garden.scene, scene) and garden.steps_taken == 0

  // There's no way back, or a whole one on which no peg is seen to take hold again.
  proved require folder.last_frame == scene.last_frame()
    or scene.last_frame() >= 1
      and folder.last_frame == 2 * scene.last_frame() - 1
      and are_pegged(steps_later(garden, scene.last_step()).sheets)

  claim identical(garden.scene, scene)
  claim if succeeds { garden.steps_taken == scene.last_step() }
  claim identical(garden, steps_later(old garden, garden.steps_taken))

  // No file is reached by its path, which could be made to lead to another folder partway through.
  claim never uses files except [io.Folder.save, io.Folder.copy_file]

  claim before Stage.new(staged, line) {
    identical(staged, scene) and identical(line, old garden.line)
  }

  // Frames are saved in order, and each is drawn at its own step.
  claim before OutputFolder.save_frame(_, number, svg) {
    number == OutputFolder.save_frame.calls.size
      and last Stage.frame(_, drawn) returned picture
      and picture == svg
      and identical(drawn.scene, scene)
      and drawn.steps_taken == step_of_frame(number, scene.frames_per_second)
  }

  // The way back follows the shot's last frame, and counts down from the one before that.
  claim before OutputFolder.copy_frame(_, from, to) {
    to <= folder.last_frame
      and OutputFolder.save_frame.calls.size == scene.last_frame() + 1
      and from == scene.last_frame() - 1 - OutputFolder.copy_frame.calls.size
      and to == scene.last_frame() + 1 + OutputFolder.copy_frame.calls.size
      and from == looping.twin(to, scene.last_frame())
  }

  // The timeline is saved only once every frame has been.
  claim before OutputFolder.save_timeline(_, _) {
    OutputFolder.save_frame.calls.size == scene.last_frame() + 1
      and OutputFolder.save_frame never failed
      and OutputFolder.copy_frame.calls.size == folder.last_frame - scene.last_frame()
      and OutputFolder.copy_frame never failed
  }

  // A run that succeeds has saved its timeline, just as it was written out.
  claim before OutputFolder.save_timeline(_, text) {
    last timeline.csv returned rows and rows == text
  }

  claim if succeeds { OutputFolder.save_timeline returned _ }

  stage = Stage(scene, garden.line)
  for frame in 0..=scene.last_frame() {
    invariant garden.steps_taken <= step_of_frame(frame, scene.frames_per_second)
    invariant identical(garden, steps_later(old garden, garden.steps_taken))

    spec steps = step_of_frame(frame, scene.frames_per_second) - garden.steps_taken
    proof steps_add_up(old garden, garden.steps_taken, steps)
    garden.advance_to_step(step_of_frame(frame, scene.frames_per_second))
    folder.save_frame(frame, stage.frame(garden))
  }

  // A loop's way back is copied from the folder, so no frame is kept in memory or drawn twice.
  for frame in scene.last_frame() + 1..=folder.last_frame {
    folder.copy_frame(looping.twin(frame, scene.last_frame()), frame)
  }

  folder.save_timeline(timeline.csv(garden.sheets, scene.frames_per_second))
}

// Returns the summary.
pub fn run_shot(scene: Scene, destination: Destination?) -> Text {
  // A run has one garden, and the timeline and the summary are of how it ends.
  claim before Garden.new(made) { Garden.new.calls.size == 0 and identical(made, scene) }
  claim before timeline.csv(sheets, rate) { is_ending(scene, sheets, rate) }
  claim before timeline.summary(sheets, rate) { is_ending(scene, sheets, rate) }

  // A plain shot has no way back.
  claim before film(_, _, folder) { folder.last_frame == scene.last_frame() }
  claim if succeeds and destination is not none { film returned _ }

  var garden = Garden(scene)
  match destination {
    some(place) => film(scene, edit garden, output.prepare(place, scene.last_frame()))
    none => garden.advance_to_step(scene.last_step())
  }

  timeline.summary(garden.sheets, scene.frames_per_second)
}

// Returns the summary, or refuses if a peg lets go.
pub fn run_loop(scene: Scene, destination: Destination?) -> Text {
  proved require scene.last_frame() >= 1

  // A run has one garden, and the timeline and the summary are of how it ends.
  claim before Garden.new(made) { Garden.new.calls.size == 0 and identical(made, scene) }
  claim before timeline.csv(sheets, rate) { is_ending(scene, sheets, rate) }
  claim before timeline.summary(sheets, rate) { is_ending(scene, sheets, rate) }

  // A loop is only saved or summed up if its pegs all hold, and till that's known the folder is
  // left alone.
  claim before output.prepare(_, _) { looping.run_pegged returned _ }
  claim before timeline.summary(sheets, _) { are_pegged(sheets) }

  // It has its whole way back.
  claim before film(_, _, folder) { folder.last_frame == 2 * scene.last_frame() - 1 }
  claim if succeeds and destination is not none { film returned _ }

  // Only running the shot shows whether it can be looped, so it's tried before it's filmed.
  var garden = Garden(scene)
  var trial = copy garden
  looping.run_pegged(scene, edit trial)
  turn = scene.last_frame()
  if destination is some(place) {
    film(scene, edit garden, output.prepare(place, looping.frame_count(turn) - 1))
  }

  timeline.summary(trial.sheets, scene.frames_per_second) + looping.summary(turn)
}
