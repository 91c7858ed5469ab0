import cli
import io
import system
import ./garden { Garden, is_at_step, steps_add_up, steps_later }
import ./looping { are_pegged }
import ./output { OutputFolder }
import ./picture { Stage }
import ./refusal { Refusal }
import ./scene { Scene }
import ./sheet { Sheet }
import ./takes { TakeCount }
import ./timeline
import ./timing { step_of_frame }

// Blows wind at sheets on a washing line, and prints what became of each peg.
data Options {
  scene: cli.File,    // the sheets and the wind, in JSON
  out: cli.File?,     // save the frames and timeline.csv in this folder
  seed: Int?,         // use this seed in place of the scene's
  takes: TakeCount?,  // try N seeds, counting up, and use the one that best keeps the cues
  is_loop: Bool,      // run the frames forward and then back, for a shot whose pegs all hold
}

Options is cli.Cli {
  scene as "SCENE", out as "-o --out FOLDER", is_loop as "--loop"
}

// Every garden is made from the scene that was read, with at most its seed changed.
claim before Garden.new(scene) {
  last read_scene returned written and identical(scene, Scene { ..written, seed: scene.seed })
}

fn read_scene(options: Options) -> Scene {
  claim if succeeds {
    last scene.parse returned parsed
      and identical(result, Scene { ..parsed, seed: options.seed else parsed.seed })
  }

  written = scene.parse(io.read(options.scene.path()))
  Scene { ..written, seed: options.seed else written.seed }
}

// Draws the shot's frames, and saves them with its timeline. Any frames that the folder is to have
// after those are a loop's way back.
fn film(scene: Scene, edit garden: Garden, folder: OutputFolder) {
  proved require identical(garden.scene, scene) and garden.steps_taken == 0

  // There's no way back, or a whole one on which no peg is seen to take hold again.
  proved require folder.last_frame == scene.last_frame()
    or scene.last_frame() >= 1
      and folder.last_frame == 2 * scene.last_frame() - 1
      and are_pegged(steps_later(garden, scene.last_step()).sheets)

  claim identical(garden.scene, scene)
  claim if succeeds { garden.steps_taken == scene.last_step() }
  claim identical(garden, steps_later(old garden, garden.steps_taken))

  // No file is reached by its path, which could be made to lead to another folder partway through.
  claim never uses files except [io.Folder.save, io.Folder.copy_file]

  claim before Stage.new(staged, line) {
    identical(staged, scene) and identical(line, old garden.line)
  }

  // Frames are saved in order, and each is drawn at its own step.
  claim before OutputFolder.save_frame(_, number, svg) {
    number == OutputFolder.save_frame.calls.size
      and last Stage.frame(_, drawn) returned picture
      and picture == svg
      and identical(drawn.scene, scene)
      and drawn.steps_taken == step_of_frame(number, scene.frames_per_second)
  }

  // The way back follows the shot's last frame, and counts down from the one before that.
  claim before OutputFolder.copy_frame(_, from, to) {
    to <= folder.last_frame
      and OutputFolder.save_frame.calls.size == scene.last_frame() + 1
      and from == scene.last_frame() - 1 - OutputFolder.copy_frame.calls.size
      and to == scene.last_frame() + 1 + OutputFolder.copy_frame.calls.size
      and from == looping.twin(to, scene.last_frame())
  }

  // The timeline is saved only once every frame has been.
  claim before OutputFolder.save_timeline(_, _) {
    OutputFolder.save_frame.calls.size == scene.last_frame() + 1
      and OutputFolder.save_frame never failed
      and OutputFolder.copy_frame.calls.size == folder.last_frame - scene.last_frame()
      and OutputFolder.copy_frame never failed
  }

  // A run that succeeds has saved its timeline, just as it was written out.
  claim before OutputFolder.save_timeline(_, text) {
    last timeline.csv returned rows and rows == text
  }

  claim if succeeds { OutputFolder.save_timeline returned _ }

  stage = Stage(scene, garden.line)
  for frame in 0..=scene.last_frame() {
    invariant garden.steps_taken <= step_of_frame(frame, scene.frames_per_second)
    invariant identical(garden, steps_later(old garden, garden.steps_taken))

    spec steps = step_of_frame(frame, scene.frames_per_second) - garden.steps_taken
    proof steps_add_up(old garden, garden.steps_taken, steps)
    garden.advance_to_step(step_of_frame(frame, scene.frames_per_second))
    folder.save_frame(frame, stage.frame(garden))
  }

  // A loop's way back is copied from the folder, so no frame is kept in memory or drawn twice.
  for frame in scene.last_frame() + 1..=folder.last_frame {
    folder.copy_frame(looping.twin(frame, scene.last_frame()), frame)
  }

  folder.save_timeline(timeline.csv(garden.sheets, scene.frames_per_second))
}

spec fn are_at_step(sheets: [Sheet], scene: Scene, step: Int) -> Bool {
  sheets.size == scene.sheets.size and every sheet in sheets { is_at_step(sheet, step) }
}

fn animate(scene: Scene, options: Options) {
  proved require if options.is_loop { scene.last_frame() >= 1 }

  // A run has one garden.
  claim before Garden.new(made) { Garden.new.calls.size == 0 and identical(made, scene) }

  // The timeline and the summary are of every sheet, at the end of the run.
  claim before timeline.csv(sheets, rate) {
    are_at_step(sheets, scene, scene.last_step()) and rate == scene.frames_per_second
  }

  claim before timeline.summary(sheets, rate) {
    are_at_step(sheets, scene, scene.last_step()) and rate == scene.frames_per_second
  }

  claim if succeeds and options.out is not none { film returned _ }

  // A loop is only saved or summed up if its pegs all hold, and till that's known the folder is
  // left alone.
  claim before film(_, _, folder) {
    folder.last_frame
      == if options.is_loop { 2 * scene.last_frame() - 1 } else { scene.last_frame() }
  }

  claim before output.prepare(_, _, _) {
    if options.is_loop { looping.run_pegged returned _ }
  }

  claim before timeline.summary(sheets, _) {
    if options.is_loop { are_pegged(sheets) }
  }

  var garden = Garden(scene)
  if options.out is some(folder) {
    // Only running the shot shows whether it can be looped, and the folder is left alone till then.
    if options.is_loop {
      var trial = copy garden
      looping.run_pegged(scene, edit trial)
    }

    turn = scene.last_frame()
    last_frame = if options.is_loop { looping.frame_count(turn) - 1 } else { turn }
    film(scene, edit garden, output.prepare(folder.path(), options.scene.path(), last_frame))
  } else if options.is_loop {
    looping.run_pegged(scene, edit garden)
  } else {
    garden.advance_to_step(scene.last_step())
  }

  io.write_stdout(timeline.summary(garden.sheets, scene.frames_per_second))
  if options.is_loop { io.write_stdout(looping.summary(scene.last_frame())) }
}

fn run(written: Scene, options: Options) {
  // The folder isn't touched until the best take is known, and that's the one that's run.
  claim never uses output.prepare except [animate]
  claim never uses Garden.new except [animate, takes.pick_seed]
  claim animate.calls.size <= 1
  claim before animate(chosen, given) {
    match given.takes {
      none => identical(chosen, written)
      some(count) => last takes.pick_seed(from, tried) returned seed
        and identical(from, written)
        and tried == count
        and identical(chosen, Scene { ..written, seed })
    }
  }

  if options.is_loop { looping.check_length(written) }
  seed = if options.takes is some(count) { takes.pick_seed(written, count) } else { written.seed }
  animate(Scene { ..written, seed }, options)
}

fn report(exit_code: u8, message: Str) -> u8 {
  io.report(exit_code, "laundry: {system.unquoted_line(message)}")
}

fn main() -> u8 {
  // The scene that was read is run once, and nothing else makes a garden or touches the folder.
  claim never uses output.prepare except [run]
  claim never uses Garden.new except [run]
  claim run.calls.size <= 1
  claim before run(given, _) {
    last read_scene returned written and identical(given, written)
  }

  options = cli.read<Options>("laundry") catch e { return cli.report(e) }
  scene = read_scene(options) catch e { return report(2, "{e}") }
  run(scene, options) catch e {
    if e is Refusal(refusal) { return cli.report(cli.invalid("laundry", refusal.message())) }
    return report(1, "{e}")
  }

  0
}
