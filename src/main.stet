import cli
import io
import system
import ./filming
import ./garden { Garden }
import ./looping
import ./output { Destination }
import ./refusal { Refusal }
import ./scene { Scene }
import ./takes { TakeCount }

// Blows wind at sheets on a washing line, and prints what became of each peg.
data Options {
  scene: cli.File,    // the sheets and the wind, in JSON
  out: cli.File?,     // save the frames and timeline.csv in this folder
  seed: Int?,         // use this seed in place of the scene's
  takes: TakeCount?,  // try N seeds, counting up, and use the one that best keeps the cues
  is_loop: Bool,      // run the frames forward and then back, for a shot whose pegs all hold
}

Options is cli.Cli {
  scene as "SCENE", out as "-o --out FOLDER", is_loop as "--loop"
}

// Every garden is made from the scene that was read, with at most its seed changed.
claim before Garden.new(scene) {
  last read_scene returned written and identical(scene, Scene { ..written, seed: scene.seed })
}

fn read_scene(options: Options) -> Scene {
  claim if succeeds {
    last scene.parse returned parsed
      and identical(result, Scene { ..parsed, seed: options.seed else parsed.seed })
  }

  written = scene.parse(io.read(options.scene.path()))
  Scene { ..written, seed: options.seed else written.seed }
}

// It's the scene as it was read, or with --takes, the best take of that.
spec fn is_chosen(chosen: Scene, written: Scene, options: Options) -> Bool {
  match options.takes {
    none => identical(chosen, written)
    some(count) => last takes.pick_seed(from, tried) returned seed
      and identical(from, written)
      and tried == count
      and identical(chosen, Scene { ..written, seed })
  }
}

fn run(written: Scene, options: Options) {
  // The folder isn't touched until the best take is known, and that's the one that's run.
  claim never uses output.prepare except [filming.run_shot, filming.run_loop]
  claim never uses Garden.new except [filming.run_shot, filming.run_loop, takes.pick_seed]
  claim filming.run_shot.calls.size + filming.run_loop.calls.size <= 1
  claim before filming.run_shot(chosen, _) {
    not options.is_loop and is_chosen(chosen, written, options)
  }

  claim before filming.run_loop(chosen, _) {
    options.is_loop and is_chosen(chosen, written, options)
  }

  claim if succeeds and options.out is not none { filming.film returned _ }

  // This is refused at once, since no take could mend it.
  if options.is_loop { looping.check_length(written) }
  seed = if options.takes is some(count) { takes.pick_seed(written, count) } else { written.seed }
  chosen = Scene { ..written, seed }
  destination =
    options.out.map(out => Destination { path: out.path(), scene_file: options.scene.path() })
  summary = if options.is_loop {
    filming.run_loop(chosen, destination)
  } else {
    filming.run_shot(chosen, destination)
  }

  io.write_stdout(summary)
}

fn report(exit_code: u8, message: Str) -> u8 {
  io.report(exit_code, "laundry: {system.unquoted_line(message)}")
}

fn main() -> u8 {
  // The scene that was read is run once, and nothing else makes a garden or touches the folder.
  claim never uses output.prepare except [run]
  claim never uses Garden.new except [run]
  claim run.calls.size <= 1
  claim before run(given, _) {
    last read_scene returned written and identical(given, written)
  }

  options = cli.read<Options>("laundry") catch e { return cli.report(e) }
  scene = read_scene(options) catch e { return report(2, "{e}") }
  run(scene, options) catch e {
    if e is Refusal(refusal) { return cli.report(cli.invalid("laundry", refusal.message())) }
    return report(1, "{e}")
  }

  0
}
