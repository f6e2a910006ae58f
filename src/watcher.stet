// Feeds a recorder from inotify.
//
// This uses the `Watch` port and not `file_watch`, which makes up events for the files that it
// finds in a new folder. Here those have to stay apart from what was observed.
import io
import system
import tasks
import unix
import ./recorder { Recorder, WatchId }
import ./trace { Ending, Run, Survey, Trace }

pub type Watcher {
  top: Path,
  queue: unix.Watcher,
  recorder: Recorder,
  started: MonotonicTime,
  stats_before: Map<Text, io.Stat>,
  linked_folders: Set<Text>,
}

// Returns once every folder that's now in `top` is being watched.
pub fn Watcher.start(top: Path) -> Watcher {
  stats_before = file_stats(top)
  queue = match Watch.open() {
    :ok(opened) => opened
    :failed(reason) => fail io.error(top, reason)
  }

  var watcher = Watcher {
    top,
    queue,
    recorder: Recorder.new(),
    started: Clock.monotonic(),
    stats_before,
    linked_folders: linked_folders(top, stats_before),
  }

  watcher.read_and_add_watches()
  watcher.started = Clock.monotonic()
  watcher
}

// Waits until something has been reported, or the task is canceled.
pub fn Watcher.wait(edit self) {
  if @recorder.trace.cut is none {
    _ = @record(Watch.read(@queue))
  } else {
    _ = tasks.sleep(forever)
  }
}

// Records all that's queued, and watches any new folders.
pub fn Watcher.catch_up(edit self) {
  @read_and_add_watches() catch e { @recorder.stop(:cannot_watch("{e}")) }
}

// Call this once the exporter has ended. A process's events are all queued by then.
pub fn Watcher.finish(take self, ending: Ending) -> Run {
  @catch_up()
  stats = file_stats(@top) catch e {
    @recorder.stop(:cannot_watch("{e}"))
    Map<Text, io.Stat>()
  }

  survey = @survey(stats)
  linked = @linked_folders.union(linked_folders(@top, stats))
  empty_before = empty_files(@stats_before)
  trace = Trace { ..@recorder.finish(survey.present), empty_before }
  Run { trace, survey, ending, linked_folders: linked }
}

fn Watcher.survey(self, stats: Map<Text, io.Stat>) -> Survey {
  var survey = Survey { empty: empty_files(stats) }
  for path, stat in stats {
    survey.present.add(path)
    if @stats_before.get(path) != stat { survey.altered.add(path) }
  }

  survey
}

fn file_stats(top: Path) -> Map<Text, io.Stat> {
  files = io.walk(top, _ => true).filter(entry => entry.stat.kind is not :folder)
  Map.of(files, entry => (copy entry.name, entry.stat))
}

fn empty_files(stats: Map<Text, io.Stat>) -> Set<Text> {
  Set.of(stats.filter_map((path, stat) => {
    if stat.kind is :file and stat.size == 0 { copy path } else { none }
  }))
}

fn linked_folders(top: Path, stats: Map<Text, io.Stat>) -> Set<Text> {
  Set.of(stats.filter_map((path, stat) => {
    if stat.kind is :link and may_lead_to_folder(top, path) { "{path}/" } else { none }
  }))
}

// This is the only look outside the watched folder, and it opens nothing.
fn may_lead_to_folder(top: Path, link: Str) -> Bool {
  path = top.inside(link) else panic("a listing has only valid names")

  // Links that form a loop are invalid. Any other failure leaves open what's there.
  stat = io.stat(path.any_links()) catch e { return e.reason is not :invalid }
  stat?.kind == :folder
}

fn Watcher.read_and_add_watches(edit self) {
  loop {
    @read_queue()
    if @recorder.trace.cut is not none { return }
    @add_watches()
    if not @recorder.has_new_watches() { return }
  }
}

// Catching up takes these two steps by turns, and the exporter may act between them.
pub fn Watcher.read_queue(edit self) {
  while @record(read_without_waiting(@queue)) {}
  if @recorder.trace.cut is none { @recorder.catch_up() }
}

pub fn Watcher.add_watches(edit self) {
  for folder in @recorder.unwatched_folders() {
    // If the folder has been moved or removed, the event that says so is on its way.
    @add_watch(folder) catch io.Error { reason: :missing | :not_folder, .. } {}
  }
}

// The read starts first, and is canceled only if it has to wait. A short time limit wouldn't do, as
// on a busy machine it could run out before the read began.
fn read_without_waiting(queue: unix.Watcher) -> Watch.read {
  tasks.race(() => {}, () => Watch.read(queue)).1
}

// Returns whether there may be more to read.
fn Watcher.record(edit self, answer: Watch.read) -> Bool {
  match answer {
    :ok(changes) => {
      time = Clock.monotonic() - @started
      for change in changes { @recorder.record(change, time) }
      return @recorder.trace.cut is none
    }
    :failed(reason) => @recorder.stop(:cannot_watch("{reason}"))
    :malformed => @recorder.stop(:cannot_watch("the queue gave a malformed answer"))
    :timed_out | :canceled => {}
  }

  false
}

fn Watcher.add_watch(edit self, folder: Str) {
  path = if folder.is_empty() {
    copy @top
  } else {
    @top.inside(folder.trim_suffix("/")) else panic("the kernel reports only valid names")
  }

  // The folder may be renamed at any moment, so it's listed through a handle and not by its path.
  opened = io.Folder.open_to_read(path)
  id = @watch(path)
  names =
    opened.list("").map(entry => entry.name + (if entry.stat.kind is :folder { "/" } else { "" }))
  @recorder.add_watch(folder, id, names)
}

fn Watcher.watch(edit self, path: Path) -> WatchId {
  loop {
    id = match Watch.add(@queue, path) {
      :ok(added) => added
      :failed(reason) => fail io.error(path, reason)
    }

    if not @recorder.retire_if_stale(id) { return id }
    _ = Watch.remove(@queue, id)  // This fails only if the watch has ended already.
  }
}
