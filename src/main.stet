import cli
import io
import system
import ./garden { Garden }
import ./picture { Stage }
import ./scene { Scene, step_of_frame }
import ./timeline

// Blows wind at sheets on a washing line, and prints what became of each peg.
data Options {
  scene: cli.File,  // the sheets and the wind, in JSON
  out: cli.File?,   // save the frames and timeline.csv in this folder
  seed: Int?,       // use this seed in place of the scene's
}

Options is cli.Cli { scene as "SCENE", out as "-o --out FOLDER" }

fn read_scene(options: Options) -> Scene {
  written = scene.parse(io.read(options.scene.path()))
  Scene { ..written, seed: options.seed else written.seed }
}

// Every name in a run is as long as the last, so that they sort in order.
fn frame_name(frame: Int, last_frame: Int) -> Text {
  "frame-{frame.zero_pad(max(4, "{last_frame}".size))}.svg"
}

fn film(plan: Scene, edit garden: Garden, folder: Path) {
  io.make_folders(folder)
  stage = Stage(plan, garden.line)
  for frame in 0..=plan.last_frame() {
    garden.advance_to(step_of_frame(frame, plan.frames_per_second))
    name = frame_name(frame, plan.last_frame())
    io.save("{folder}/{name}", stage.frame(garden), durable: false)
  }

  io.save("{folder}/timeline.csv", timeline.csv(garden.sheets, plan.frames_per_second))
}

fn animate(plan: Scene, out: Path?) {
  var garden = Garden(plan)
  if out is some(folder) {
    film(plan, edit garden, folder)
  } else {
    garden.advance_to(step_of_frame(plan.last_frame(), plan.frames_per_second))
  }

  io.write_stdout(timeline.summary(garden.sheets, plan.frames_per_second))
}

fn report(exit_code: u8, message: Str) -> u8 {
  io.report(exit_code, "laundry: {system.unquoted_line(message)}")
}

fn main() -> u8 {
  options = cli.read<Options>("laundry") catch e { return cli.report(e) }
  plan = read_scene(options) catch e { return report(2, "{e}") }
  animate(plan, options.out?.path()) catch e { return report(1, "{e}") }
  0
}
