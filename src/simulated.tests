// Runs exporters on a simulated disk, under the real watcher. Unlike the kernel in scripted.tests,
// that disk isn't ours, it queues its notifications, and its files have contents.
import file_details
import io
import sim
import system
import tasks
import ./calls { Call }
import ./references { Description }
import ./trace { Run, is_folder }
import ./watcher { Watcher }

pub type Exporter { open_files: List<io.File> = [] }

// Makes the watched folder anew, and fills it by `before`.
pub fn Exporter.new(before: [Call]) -> Exporter {
  // The watcher takes a read that has to wait to mean an empty queue, as it does on Linux. With
  // delays, every call of a fake would wait.
  sim.set_max_delay(0ms)

  io.remove_tree("out", durable: false)
  io.make_folders("out")
  var exporter = Exporter {}
  for call in before { exporter.make(call) }
  exporter
}

pub fn Exporter.make(edit self, call: Call) {
  match call {
    :create(path) => if is_folder(path) {
      io.make_folders(on_disk(path), durable: false)
    } else {
      @open(path)
    }
    :write(path, contents) => {
      if @find_open(path) is none { @open(path) }
      file = @open_files[@find_open(path) else panic("it's open")]
      file.resize(0)
      file.add(contents)
    }
    :close(path) => if @find_open(path) is some(at) { @open_files.remove(at).close() }
    :remove(path) => io.remove(on_disk(path), durable: false)
    :rename(from, to) => io.rename(on_disk(from), on_disk(to), durable: false)
    :swap(first, second) => exchange(first, second)
    :link(path, to) => file_details.make_hard_link(on_disk(to), on_disk(path))
    :open(path) => @open(path)
  }
}

// `io.swap` would refuse a file that's open for writing.
fn exchange(first: Str, second: Str) {
  top = io.Folder.open_to_edit("out")
  top.with_parent(first.trim_suffix("/"), (from_folder, from) => {
    top.with_parent(second.trim_suffix("/"), (to_folder, to) => {
      expect FileControl.swap_in(from_folder.handle, from, to_folder.handle, to) is :done
    })
  })
}

fn on_disk(path: Str) -> Path { system.any_path("out/{path.trim_suffix("/")}") }

fn Exporter.open(edit self, path: Str) {
  @open_files.push(io.open_to_write(on_disk(path), durable: false))
}

fn Exporter.find_open(self, path: Str) -> Int? {
  stat = try io.stat(on_disk(path))
  @open_files.find_where(file => file.stat().is_same_file(stat))
}

// Its rules have no `listed as`, so it reads no index, and its run can be judged by any such rules.
pub fn start_watcher() -> Watcher { Watcher.start("out", Description.parse("index -> *")) }

// The watcher only gets to run between one burst of calls and the next.
pub fn Exporter.run(edit self, bursts: [List<Call>]) -> Run {
  var watcher = start_watcher()
  for burst in bursts {
    watcher.catch_up()
    for call in burst { @make(call) }
  }

  watcher.finish(:exited(0))
}

// The watcher has time to read the indexes after every call.
pub fn Exporter.run_slowly(edit self, description: Description, calls: [Call]) -> Run {
  var watcher = Watcher.start("out", description)
  for call in calls {
    @make(call)
    watcher.catch_up()
    _ = tasks.sleep(1s)
  }

  watcher.finish(:exited(0))
}

// The watcher only gets to take one step after each burst.
pub fn Exporter.race(edit self, bursts: [List<Call>]) -> Run {
  var watcher = start_watcher()
  for at, burst in bursts {
    for call in burst { @make(call) }
    if at % 2 == 0 { watcher.follower.read_queue() } else { watcher.follower.add_watches() }
  }

  watcher.finish(:exited(0))
}
