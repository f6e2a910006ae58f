// Feeds a recorder from inotify, and reads the indexes that list their files.
//
// This uses the `Watch` port and not `file_watch`, which makes up events for the files that it
// finds in a new folder. Here those have to stay apart from what was observed.
import io
import tasks
import unix { FileInfo }
import ./recorder { Recorder, WatchId }
import ./references { Description }
import ./surveyor { Stats, Surveyor, file_stats }
import ./trace { Ending, Run, Snapshot, Trace }

pub type Watcher {
  top: Path,
  queue: unix.Watcher,
  recorder: Recorder,
  started: MonotonicTime,
  surveyor: Surveyor,
  description: Description?,
  // Each name of an index to read, and those of them that may have changed since they were.
  indexes: Set<Text> = Set(),
  stale_indexes: Set<Text> = Set(),
}
  claim every path in @indexes { is_to_be_read(@description, path) }
  claim every path in @stale_indexes { is_to_be_read(@description, path) }

spec fn is_to_be_read(description: Description?, path: Str) -> Bool {
  description is some(rules) and rules.reads(path)
}

// Returns once every folder that's now in `top` is being watched, and the indexes that
// `description` asks for have been read.
pub fn Watcher.start(top: Path, take description: Description? = none) -> Watcher {
  surveyor = Surveyor(top)
  queue = match Watch.open() {
    :ok(opened) => opened
    :failed(reason) => fail io.error(top, reason)
  }

  var watcher = Watcher {
    top,
    queue,
    recorder: Recorder.new(),
    started: Clock.monotonic(),
    surveyor,
    description,
  }

  watcher.read_and_add_watches()
  watcher.read_indexes()
  watcher.started = Clock.monotonic()
  watcher
}

// Waits until there's something to catch up with, or the task is canceled.
pub fn Watcher.wait(edit self) {
  if @recorder.trace.cut is not none {
    _ = tasks.sleep(forever)
  } else if @stale_indexes.is_empty() {
    _ = @record(Watch.read(@queue))
  }
}

// Records all that's queued, watches any new folders, and reads any new versions of indexes.
pub fn Watcher.catch_up(edit self) {
  {
    @read_and_add_watches()
    @read_indexes()
  } catch e {
    @recorder.stop(:cannot_watch("{e}"))
  }
}

// Call this once the exporter has ended. A process's events are all queued by then.
pub fn Watcher.finish(take self, ending: Ending) -> Run {
  // A second look shows whether an index has changed with no event.
  @stale_indexes.add_all(@indexes)
  @catch_up()
  after = file_stats(@top) catch e {
    @recorder.stop(:cannot_watch("{e}"))
    Stats()
  }

  survey = @surveyor.survey(after, @recorder.trace)
  symlinked_folders = @surveyor.symlinked_folders(after)
  empty_before = @surveyor.empty_before()
  trace = Trace { ..@recorder.finish(survey.present), empty_before }
  Run { trace, survey, ending, symlinked_folders }
}

fn Watcher.read_and_add_watches(edit self) {
  loop {
    @read_queue()
    if @recorder.trace.cut is not none { return }
    @add_watches()
    if not @recorder.has_new_watches() { return }
  }
}

// Catching up takes these two steps by turns, and the exporter may act between them.
pub fn Watcher.read_queue(edit self) {
  while @record(read_without_waiting(@queue)) {}
  if @recorder.trace.cut is none { @recorder.catch_up() }
  for path in @recorder.take_saved_names() {
    if @description is some(description) and description.reads(path) {
      @indexes.add(path)
      @stale_indexes.add(path)
    }
  }
}

pub fn Watcher.add_watches(edit self) {
  for folder in @recorder.unwatched_folders() {
    // If the folder has been moved or removed, the event that says so is on its way.
    @add_watch(folder) catch io.Error { reason: :missing | :not_folder, .. } {}
  }
}

// An index that changes meanwhile is left for the next round, so that a busy exporter can't keep
// the inspector from its signals.
pub fn Watcher.read_indexes(edit self) {
  for path in replace(edit @stale_indexes, Set()) {
    if @recorder.trace.cut is not none { return }
    earliest = @recorder.trace.events.size

    // Whatever the reason, a version with no snapshot becomes a doubt.
    contents = @read_index(path) catch _ { continue }
    time = Clock.monotonic() - @started

    // The queue shows whether the name had already passed to another version.
    @read_and_add_watches()
    if @recorder.trace.cut is none {
      latest = @recorder.trace.events.size
      @recorder.add_snapshot(Snapshot { path, contents, earliest, latest, time })
    }
  }
}

fn Watcher.read_index(self, path: Str) -> List<u8> {
  proved require is_to_be_read(@description, path)

  read_inside(io.Folder.open_to_read(@top), path)
}

// A Folder follows no link, and refuses a pipe without opening it.
fn read_inside(folder: io.Folder, path: Str) -> List<u8> {
  (name, rest) = path.cut('/')
  contents = if rest is some(below) {
    read_inside(folder.subfolder(name), below)
  } else {
    folder.read(name)
  }

  // A rename takes effect before its event is queued, but its folder is locked until then. Listing
  // a few names waits for that lock, so any rename that this read saw is in the queue afterward.
  if FileInfo.read_names(folder.handle, true) is :failed(reason) { fail folder.error("", reason) }
  contents
}

// The read starts first, and is canceled only if it has to wait. A short time limit wouldn't do, as
// on a busy machine it could run out before the read began.
fn read_without_waiting(queue: unix.Watcher) -> Watch.read {
  tasks.race(() => {}, () => Watch.read(queue)).1
}

// Returns whether there may be more to read.
fn Watcher.record(edit self, answer: Watch.read) -> Bool {
  match answer {
    :ok(changes) => {
      time = Clock.monotonic() - @started
      for change in changes { @recorder.record(change, time) }
      return @recorder.trace.cut is none
    }
    :failed(reason) => @recorder.stop(:cannot_watch("{reason}"))
    :malformed => @recorder.stop(:cannot_watch("the queue gave a malformed answer"))
    :timed_out | :canceled => {}
  }

  false
}

fn Watcher.add_watch(edit self, folder: Str) {
  path = if folder.is_empty() {
    copy @top
  } else {
    @top.inside(folder.trim_suffix("/")) else panic("the kernel reports only valid names")
  }

  // The folder may be renamed at any moment, so it's listed through a handle and not by its path.
  opened = io.Folder.open_to_read(path)
  id = @watch(path)
  names =
    opened.list("").map(entry => entry.name + (if entry.stat.kind is :folder { "/" } else { "" }))
  @recorder.add_watch(folder, id, names)
}

fn Watcher.watch(edit self, path: Path) -> WatchId {
  loop {
    id = match Watch.add(@queue, path) {
      :ok(added) => added
      :failed(reason) => fail io.error(path, reason)
    }

    if not @recorder.retire_if_stale(id) { return id }
    _ = Watch.remove(@queue, id)  // This fails only if the watch has ended already.
  }
}
