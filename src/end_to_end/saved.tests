// Reads back what a run saved or printed on the simulated machine.
import io
import system
import server/scenarios { read_file }

// Each frame is kept by its file's name, so a missing, extra or misnamed one shows.
pub data SavedRun { frames: Map<Text, Text> = Map(), timeline: Text? = none }

// It's empty if there's no such folder.
pub fn saved_run(folder: Str) -> SavedRun {
  names = scenarios.main_host().run_function(() => io.list_names(system.any_path(folder)) catch e {
    if e.reason is :missing { [] } else { panic("{e}") }
  })

  frame_names = names.filter(name => name.starts_with("frame-") and name.ends_with(".svg"))
  SavedRun {
    frames: Map.of(
      frame_names,
      name => (name, read_file("{folder}/{name}") else panic("it's listed")),
    ),
    timeline: read_file("{folder}/timeline.csv"),
  }
}

// As they would be written in a sheet's `pegs`.
pub fn printed_strengths(stdout: Str) -> Text {
  stdout.lines().filter_map(row => row.cut_text("strength ").1?.cut(' ').0).join(", ")
}
