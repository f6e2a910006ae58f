// Makes traces for tests, by playing the kernel's part for a recorder.
import random
import unix
import ./calls { Call, calls_of }
import ./plan { Step }
import ./recorder { Recorder }
import ./trace { Run, Survey, Trace, is_folder }

type Kernel {
  recorder: Recorder,
  folders: Map<Text, Int> = Map(),
  last_id: Int = 0,
  files: Set<Text> = Set(),
}

// `existing` lists the names that are there at the start, each after its folder, such as `maps/`.
// `script` has the steps in calls.tests, where `put` moves a file in from outside, and these:
//
//     overflow
//     begin-swap P Q swaps, but reports only the first half, which leaves the other to end-swap P Q
//     create F/ A B  makes a folder, which holds A and B by the time it's watched
pub fn run_of(existing: Str, script: Str) -> Run {
  var kernel = Kernel { recorder: Recorder.new() }
  names = existing.words().map(name => copy name)
  for folder in [copy ""] + names.filter(is_folder) {
    kernel.watch(
      folder,
      names.filter(path => split(path).0 == folder).map(path => copy split(path).1),
    )
  }

  for step in script.split(';') { kernel.run(step) }
  Run {
    trace: kernel.recorder.finish(kernel.files),
    survey: Survey { present: kernel.files },
    ending: :exited(0),
  }
}

pub fn trace_of(existing: Str, script: Str) -> Trace { run_of(existing, script).trace }

// Returns the lines of a script that takes this step.
pub fn follow(step: Step) -> List<Text> {
  step.paths.map(path => if step.kind is :publish { "publish {path}" } else { "remove {path}" })
}

// Mixes the lists as threads would, and keeps the order within each.
pub fn interleave<T: Copy>(edit rng: random.Rng, take threads: List<List<T>>) -> List<T> {
  var mixed = List<T>()
  while not threads.is_empty() {
    at = rng.below(threads.size)
    count = 1 + rng.below(threads[at].size)
    mixed.extend(threads[at][..count])
    threads[at].remove_range(0, count)
    threads.retain(thread => not thread.is_empty())
  }

  mixed
}

// Returns a path's folder and its last name.
fn split(path: Str) -> (Str, Str) {
  at = path.trim_suffix("/").find_last('/') else return ("", path)
  (path[..at + 1], path[at + 1..])
}

fn Kernel.run(edit self, step: Str) {
  words = step.words().list()
  match words {
    ["overflow"] => @recorder.record(unix.Change { id: -1, kind: :events_lost }, 0s)
    ["begin-swap", first, second] => @begin_swap(first, second)
    ["end-swap", first, second] => @notify_move(second, first)
    ["create", folder, _, ..] => @create(folder, words[2..].map(name => copy name))
    else => for call in calls_of(step, staged: "../new").during { @make(call) }
  }
}

fn Kernel.make(edit self, call: Call) {
  match call {
    :create(path) => @create(path, [])
    :write(path, _) => @notify(:written, path)
    :close(path) => @notify(:closed_after_write, path)
    :remove(path) => {
      @notify(:removed, path)
      @files.swap_remove(path)
      @folders.swap_remove(path)
    }
    :rename(from, to) => @rename(from, to)
    :swap(first, second) => {
      @begin_swap(first, second)
      @notify_move(second, first)
    }
    :link(_, _) | :open(_) => panic("no step makes this call")
  }
}

fn Kernel.create(edit self, path: Str, contents: List<Text>) {
  @notify(:created, path)
  if is_folder(path) { @watch(path, contents) } else { @files.add(path) }
}

fn Kernel.rename(edit self, from: Str, to: Str) {
  @notify_move(from, to)
  if @folders.swap_remove(to) is some(id) {
    @recorder.record(unix.Change { id, kind: :watch_ended }, 0s)
  }

  if from.starts_with("../") { @files.add(from) }
  @files = Set.of(@files.map(path => moved(path, from, to)))
  @folders = Map.of_pairs(@folders.map((folder, id) => (moved(folder, from, to), id)))
}

fn Kernel.begin_swap(edit self, first: Str, second: Str) {
  @notify_move(first, second)
  if first.starts_with("../") { @files.add(first) }
  @files = Set.of(@files.map(path => swapped(path, first, second)))
  @folders = Map.of_pairs(@folders.map((folder, id) => (swapped(folder, first, second), id)))
}

fn moved(path: Str, from: Str, to: Str) -> Text {
  if path.strip_prefix(from) is some(rest) and (is_folder(from) or rest.is_empty()) {
    to + rest
  } else {
    path
  }
}

fn swapped(path: Str, first: Str, second: Str) -> Text {
  forward = moved(path, first, second)
  if forward == path { moved(path, second, first) } else { forward }
}

fn Kernel.watch(edit self, folder: Str, names: List<Text>) {
  @last_id += 1
  @folders[folder] = @last_id
  for name in names {
    if not is_folder(name) { @files.add(folder + name) }
  }

  @recorder.add_watch(folder, @last_id, names)
  @recorder.catch_up()
}

fn Kernel.notify_move(edit self, from: Str, to: Str) {
  @last_id += 1
  @notify(:moved_away, from)
  @notify(:moved_here, to)
}

// A path in an unknown folder, such as `../a`, is outside the tree.
fn Kernel.notify(edit self, kind: unix.ChangeKind, path: Str) {
  (folder, name) = split(path)
  id = @folders.get(folder) else return
  bytes = copy name.trim_suffix("/").bytes
  @recorder.record(
    unix.Change { id, kind, is_folder: is_folder(path), move_id: @last_id, name: bytes },
    0s,
  )
}
