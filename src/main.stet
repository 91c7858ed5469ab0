import cli
import io
import system
import ./garden { Garden }
import ./scene { Scene, step_of_frame }
import ./timeline

// Blows wind at sheets on a washing line, and prints what became of each peg.
data Options {
  scene: cli.File,  // the sheets and the wind, in JSON
  out: cli.File?,   // save timeline.csv in this folder
  seed: Int?,       // use this seed in place of the scene's
}

Options is cli.Cli { scene as "SCENE", out as "-o --out FOLDER" }

fn read_scene(options: Options) -> Scene {
  written = scene.parse(io.read(options.scene.path()))
  Scene { ..written, seed: options.seed else written.seed }
}

fn animate(plan: Scene, out: Path?) {
  var garden = Garden(plan)
  garden.advance_to(step_of_frame(plan.last_frame(), plan.frames_per_second))
  if out is some(folder) {
    io.make_folders(folder)
    io.save("{folder}/timeline.csv", timeline.csv(garden.sheets, plan.frames_per_second))
  }

  io.write_stdout(timeline.summary(garden.sheets, plan.frames_per_second))
}

fn report(exit_code: u8, message: Str) -> u8 {
  io.report(exit_code, "laundry: {system.unquoted_line(message)}")
}

fn main() -> u8 {
  options = cli.read<Options>("laundry") catch e { return cli.report(e) }
  plan = read_scene(options) catch e { return report(2, "{e}") }
  animate(plan, options.out?.path()) catch e { return report(1, "{e}") }
  0
}
