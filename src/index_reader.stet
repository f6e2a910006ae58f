// Reads each version of the indexes of `listed as` rules, and adds it to the recording.
import io
import unix { FileInfo }
import ./follower { Follower }
import ./references { Description }
import ./trace { Snapshot }

pub type IndexReader {
  top: Path,
  description: Description,
  // Each name of an index to read, and those of them that may have changed since they were.
  indexes: Set<Text> = Set(),
  stale: Set<Text> = Set(),
}
  claim every path in @indexes { @description.reads(path) }
  claim every path in @stale { @description.reads(path) }

pub fn IndexReader.new(top: Path, take description: Description) -> IndexReader {
  IndexReader { top, description }
}

pub fn IndexReader.is_up_to_date(self) -> Bool { @stale.is_empty() }

// Has the next round read every index, whether or not it has had an event.
pub fn IndexReader.mark_all_stale(edit self) { @stale.add_all(@indexes) }

// Reads the indexes that `follower` has seen change. One that changes meanwhile is left for the
// next round, so that a busy exporter can't keep the inspector from its signals.
pub fn IndexReader.read_stale(edit self, edit follower: Follower) {
  @note_saves(edit follower)
  for path in replace(edit @stale, Set()) {
    if follower.is_cut_short() { return }
    earliest = follower.recorder.trace.events.size

    // Whatever the reason, a version with no snapshot becomes a doubt.
    contents = @read_index(path) catch _ { continue }
    time = follower.elapsed()

    // The queue shows whether the name had already passed to another version.
    follower.catch_up()
    @note_saves(edit follower)
    if not follower.is_cut_short() {
      latest = follower.recorder.trace.events.size
      follower.recorder.add_snapshot(Snapshot { path, contents, earliest, latest, time })
    }
  }
}

fn IndexReader.note_saves(edit self, edit follower: Follower) {
  for path in follower.recorder.take_saved_names() {
    if @description.reads(path) {
      @indexes.add(path)
      @stale.add(path)
    }
  }
}

fn IndexReader.read_index(self, path: Str) -> List<u8> {
  proved require @description.reads(path)

  read_inside(io.Folder.open_to_read(@top), path)
}

// A Folder follows no link, and refuses a pipe without opening it.
fn read_inside(folder: io.Folder, path: Str) -> List<u8> {
  (name, rest) = path.cut('/')
  contents = if rest is some(below) {
    read_inside(folder.subfolder(name), below)
  } else {
    folder.read(name)
  }

  // A rename takes effect before its event is queued, but its folder is locked until then. Listing
  // a few names waits for that lock, so any rename that this read saw is in the queue afterward.
  if FileInfo.read_names(folder.handle, true) is :failed(reason) { fail folder.error("", reason) }
  contents
}
