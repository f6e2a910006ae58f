// Follows the watched folder through inotify, and feeds what it reports to a recorder.
//
// This uses the `Watch` port and not `file_watch`, which makes up events for the files that it
// finds in a new folder. Here those have to stay apart from what was observed.
import io
import tasks
import unix
import ./recorder { Recorder, WatchId }

pub type Follower { top: Path, queue: unix.Watcher, pub recorder: Recorder, started: MonotonicTime }

// It has no watch until it first catches up.
pub fn Follower.new(top: Path) -> Follower {
  queue = match Watch.open() {
    :ok(opened) => opened
    :failed(reason) => fail io.error(top, reason)
  }

  Follower { top, queue, recorder: Recorder.new(), started: Clock.monotonic() }
}

// The times of later events count from now.
pub fn Follower.restart_clock(edit self) { @started = Clock.monotonic() }

pub fn Follower.elapsed(self) -> Duration { Clock.monotonic() - @started }

pub fn Follower.is_cut_short(self) -> Bool { @recorder.trace.cut is not none }

// Records the next changes, unless the task is canceled first.
pub fn Follower.wait(edit self) { _ = @record(Watch.read(@queue)) }

// Records all that's queued, and watches any new folders.
pub fn Follower.catch_up(edit self) {
  loop {
    @read_queue()
    if @is_cut_short() { return }
    @add_watches()
    if not @recorder.has_new_watches() { return }
  }
}

// Catching up takes these two steps by turns, and the exporter may act between them.
pub fn Follower.read_queue(edit self) {
  while @record(read_without_waiting(@queue)) {}
  if not @is_cut_short() { @recorder.catch_up() }
}

pub fn Follower.add_watches(edit self) {
  for folder in @recorder.unwatched_folders() {
    // If the folder has been moved or removed, the event that says so is on its way.
    @add_watch(folder) catch io.Error { reason: :missing | :not_folder, .. } {}
  }
}

// The read starts first, and is canceled only if it has to wait. A short time limit wouldn't do, as
// on a busy machine it could run out before the read began.
fn read_without_waiting(queue: unix.Watcher) -> Watch.read {
  tasks.race(() => {}, () => Watch.read(queue)).1
}

// Returns whether there may be more to read.
fn Follower.record(edit self, answer: Watch.read) -> Bool {
  match answer {
    :ok(changes) => {
      time = @elapsed()
      for change in changes { @recorder.record(change, time) }
      return not @is_cut_short()
    }
    :failed(reason) => @recorder.stop(:cannot_watch("{reason}"))
    :malformed => @recorder.stop(:cannot_watch("the queue gave a malformed answer"))
    :timed_out | :canceled => {}
  }

  false
}

fn Follower.add_watch(edit self, folder: Str) {
  path = if folder.is_empty() {
    copy @top
  } else {
    @top.inside(folder.trim_suffix("/")) else panic("the kernel reports only valid names")
  }

  // The folder may be renamed at any moment, so it's listed through a handle and not by its path.
  opened = io.Folder.open_to_read(path)
  id = @watch(path)
  names =
    opened.list("").map(entry => entry.name + (if entry.stat.kind is :folder { "/" } else { "" }))
  @recorder.add_watch(folder, id, names)
}

fn Follower.watch(edit self, path: Path) -> WatchId {
  loop {
    id = match Watch.add(@queue, path) {
      :ok(added) => added
      :failed(reason) => fail io.error(path, reason)
    }

    if not @recorder.retire_if_stale(id) { return id }
    _ = Watch.remove(@queue, id)  // This fails only if the watch has ended already.
  }
}
