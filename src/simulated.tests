// Runs exporters on a simulated disk, under the real watcher. Unlike the kernel in scripted.tests,
// that disk isn't ours, it queues its notifications, and its files have contents.
import io
import sim
import ./trace { Run, is_folder }
import ./watcher { Watcher }

// One system call. Paths are as in a trace.
pub type Call =
  | create(Text)  // Makes a folder, or a file that stays open.
  | write(Text, contents: Text)
  | close(Text)
  | remove(Text)
  | rename(Text, Text)
  | swap(Text, Text)

// Returns the calls that create a file, write to it and close it.
pub fn new_file(path: Str, contents: Str = "data") -> List<Call> {
  [:create(path), :write(path, contents), :close(path)]
}

pub type Exporter { pub readonly top: io.Folder, open_files: List<io.File> = [] }

// Makes the watched folder, and fills it by `before`.
pub fn Exporter.new(before: [Call]) -> Exporter {
  // The watcher takes a read that has to wait to mean an empty queue, as it does on Linux. With
  // delays, every call of a fake would wait.
  sim.set_max_delay(0ms)

  var exporter = Exporter { top: io.Folder.open_or_create("out") }
  for call in before { exporter.make(call) }
  exporter
}

pub fn Exporter.make(edit self, call: Call) {
  match call {
    :create(path) => if is_folder(path) {
      @top.make_folders(name(path))
    } else {
      @open_files.push(@top.open_to_write(path))
    }
    :write(path, contents) => {
      at = @find_open(path) else @open_files.size
      if at == @open_files.size { @open_files.push(@top.open_to_write(path, create: false)) }
      @open_files[at].resize(0)
      @open_files[at].add(contents)
    }
    :close(path) => if @find_open(path) is some(at) { @open_files.remove(at).close() }
    :remove(path) => @top.remove(name(path))
    :rename(from, to) => @top.rename(name(from), name(to))
    :swap(first, second) => expect @top.swap(name(first), name(second))
  }
}

fn name(path: Str) -> Str { path.trim_suffix("/") }

fn Exporter.find_open(self, path: Str) -> Int? {
  stat = try @top.stat(path)
  @open_files.find_where(file => file.stat().is_same_file(stat))
}

// The watcher only gets to run between one burst of calls and the next.
pub fn Exporter.run(edit self, bursts: [List<Call>]) -> Run {
  var watcher = Watcher.start("out")
  for burst in bursts {
    watcher.catch_up()
    for call in burst { @make(call) }
  }

  watcher.finish(:exited(0))
}
