// The output folder, which holds the frames and the timeline of one run.
import error
import io

const timeline_name = "timeline.csv"

// Every name in a run is as long as the last, so that they sort in order.
fn frame_name(frame: Int, last_frame: Int) -> Text {
  "frame-{frame.zero_pad(max(4, "{last_frame}".size))}.svg"
}

fn is_frame_name(name: Str) -> Bool {
  number = name.strip_prefix("frame-")?.strip_suffix(".svg") else return false
  number.size >= 4 and number.bytes.all(byte => byte.is_digit())
}

fn leads_to(path: Path, folder: io.Folder) -> Bool {
  io.stat(path) is some(named) and folder.stat() is some(held) and named.is_same_file(held)
}

// Where a run is to be saved, and the scene's own file, which it mustn't replace.
pub data Destination { path: Path, scene_file: Path }

// A folder that's ready for frames 0 to `last_frame`. It's held open, so the run stays in it
// wherever its path comes to lead. Any other run waits until this is dropped.
pub type OutputFolder { folder: io.Folder, lock: io.Lock, pub readonly last_frame: Int }

// Removes an earlier run, whose last frames would otherwise be taken for the end of this one. The
// timeline is removed first and saved last, so a folder that has one holds a whole run.
pub fn prepare(destination: Destination, last_frame: Int) -> OutputFolder {
  claim if succeeds { result.last_frame == last_frame }

  path = destination.path
  folder = io.Folder.open_or_create(path)
  lock = folder.lock()
  var names = folder.list_names().filter(name => is_frame_name(name))
  if folder.exists(timeline_name) { names.insert(0, timeline_name) }
  for name in names {
    if io.is_same_file("{path}/{name}", destination.scene_file) {
      fail error.other("the output would replace the scene, {name}")
    }
  }

  // A folder that was moved aside while this run waited its turn isn't this run's to replace.
  if not leads_to(path, folder) { fail error.other("{path} was moved or replaced") }
  for name in names { folder.remove(name) }
  OutputFolder { folder, lock, last_frame }
}

pub fn OutputFolder.save_frame(self, frame: Int, svg: Str) {
  @folder.save(frame_name(frame, @last_frame), svg)
}

pub fn OutputFolder.copy_frame(self, from: Int, to: Int) {
  @folder.copy_file(frame_name(from, @last_frame), frame_name(to, @last_frame))
}

pub fn OutputFolder.save_timeline(self, csv: Str) { @folder.save(timeline_name, csv) }

expect frame_name(7, 9999) == "frame-0007.svg" and frame_name(7, 10_000) == "frame-00007.svg"

test is_frame_name {
  "frame-0007.svg"     => true
  "frame-12345.svg"    => true
  "frame-7.svg"        => false
  "frame-best.svg"     => false
  "frame-0007.png"     => false
  "frame-0007.svg.bak" => false
}
