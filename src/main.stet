import cli
import io
import system
import ./garden { Garden }
import ./picture { Stage }
import ./scene { Scene, step_of_frame }
import ./shot
import ./timeline

// Blows wind at sheets on a washing line, and prints what became of each peg.
data Options {
  scene: cli.File,  // the sheets and the wind, in JSON
  out: cli.File?,   // save the frames and timeline.csv in this folder
  seed: Int?,       // use this seed in place of the scene's
}

Options is cli.Cli { scene as "SCENE", out as "-o --out FOLDER" }

fn read_scene(options: Options) -> Scene {
  written = scene.parse(io.read(options.scene.path()))
  Scene { ..written, seed: options.seed else written.seed }
}

fn film(plan: Scene, edit garden: Garden, folder: Path) {
  stage = Stage(plan, garden.line)
  for frame in 0..=plan.last_frame() {
    garden.advance_to(step_of_frame(frame, plan.frames_per_second))
    shot.save_frame(folder, frame, plan.last_frame(), stage.frame(garden))
  }

  shot.save_timeline(folder, timeline.csv(garden.sheets, plan.frames_per_second))
}

fn animate(plan: Scene, options: Options) {
  var garden = Garden(plan)
  if options.out is some(folder) {
    shot.prepare(folder.path(), options.scene.path())
    film(plan, edit garden, folder.path())
  } else {
    garden.advance_to(step_of_frame(plan.last_frame(), plan.frames_per_second))
  }

  io.write_stdout(timeline.summary(garden.sheets, plan.frames_per_second))
}

fn report(exit_code: u8, message: Str) -> u8 {
  io.report(exit_code, "laundry: {system.unquoted_line(message)}")
}

fn main() -> u8 {
  options = cli.read<Options>("laundry") catch e { return cli.report(e) }
  plan = read_scene(options) catch e { return report(2, "{e}") }
  animate(plan, options) catch e { return report(1, "{e}") }
  0
}
