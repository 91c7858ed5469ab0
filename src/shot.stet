// The output folder, which holds the frames and the timeline of one run.
import error
import io

const timeline_name = "timeline.csv"

// Every name in a run is as long as the last, so that they sort in order.
fn frame_name(frame: Int, last_frame: Int) -> Text {
  "frame-{frame.zero_pad(max(4, "{last_frame}".size))}.svg"
}

fn is_frame_name(name: Str) -> Bool {
  number = name.strip_prefix("frame-")?.strip_suffix(".svg") else return false
  number.size >= 4 and number.bytes.all(byte => byte.is_digit())
}

// A folder that's ready for a run. Any other run waits until this is dropped.
pub type Shot { folder: Path, lock: io.Lock }

// Removes an earlier run, whose last frames would otherwise be taken for the end of this one. The
// timeline is removed first and saved last, so a folder that has one holds a whole run.
pub fn prepare(folder: Path, scene_file: Path) -> Shot {
  lock = io.Folder.open_or_create(folder).lock()
  var names = io.list_names(folder).filter(name => is_frame_name(name))
  if io.exists("{folder}/{timeline_name}") { names.insert(0, timeline_name) }
  for name in names {
    if io.is_same_file("{folder}/{name}", scene_file) {
      fail error.other("the output would replace the scene, {name}")
    }
  }

  for name in names { io.remove("{folder}/{name}") }
  Shot { folder, lock }
}

pub fn Shot.save_frame(self, frame: Int, last_frame: Int, svg: Str) {
  io.save("{@folder}/{frame_name(frame, last_frame)}", svg)
}

pub fn Shot.copy_frame(self, from: Int, to: Int, last_frame: Int) {
  io.copy_file("{@folder}/{frame_name(from, last_frame)}", "{@folder}/{frame_name(to, last_frame)}")
}

pub fn Shot.save_timeline(self, csv: Str) { io.save("{@folder}/{timeline_name}", csv) }

expect frame_name(7, 9999) == "frame-0007.svg" and frame_name(7, 10_000) == "frame-00007.svg"

test is_frame_name {
  "frame-0007.svg"     => true
  "frame-12345.svg"    => true
  "frame-7.svg"        => false
  "frame-best.svg"     => false
  "frame-0007.png"     => false
  "frame-0007.svg.bak" => false
}
