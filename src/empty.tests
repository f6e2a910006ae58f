// Draws what's put under one name, and compares the findings with what's on disk after each call.
import io
import system { Disks, FakeDisk }
import unix { FakeWatch }
import ./calls { Call, new_file, publish }
import ./history
import ./inspection { inspect }
import ./outlines { covers }
import ./references { Description }
import ./simulated { Exporter, start_watcher }
import ./watcher { Watcher }

with Fs, Disk, Disks, FileInfo, FileControl = FakeDisk.new(), Watch = FakeWatch.new()

type Save = real | real_from_outside | empty | empty_in_place | old_empty | removal

// The events of these don't show that the file is empty, so the disk has to at the end.
type LastSave = empty_from_outside | emptied

fn empty_file(path: Str) -> List<Call> { [:create(path), :close(path)] }

fn index_size() -> Int? { io.stat("out/index")?.size }

fn calls_of(save: Save, number: Int) -> List<Call> {
  removal: List<Call> = if index_size() is none { [] } else { [:remove("index")] }
  match save {
    :real => publish("index")
    :real_from_outside => publish("index", temporary: "../t")
    :empty => empty_file(".t") + [Call.rename(".t", "index")]
    :empty_in_place => removal + empty_file("index")
    :old_empty => [:rename(".old{number}", "index")]
    :removal => removal
  }
}

fn last_calls_of(save: LastSave) -> List<Call> {
  match save {
    :empty_from_outside => empty_file("../t") + [Call.rename("../t", "index")]
    :emptied => new_file(".t") + [Call.write(".t", ""), :close(".t"), :rename(".t", "index")]
  }
}

// What a reader finds just after each event, from 0 for the start.
type Sizes = List<Int?>

fn Exporter.make_and_measure(edit self, calls: [Call], edit watcher: Watcher, edit sizes: Sizes) {
  for call in calls {
    @make(call)
    watcher.catch_up()
    is_outside = call is :create(path) | :write(path, _) | :close(path) and path.starts_with("../")
    if not is_outside { sizes.push(index_size()) }
  }
}

fn has_content(size: Int?) -> Bool { size is some(bytes) and bytes > 0 }

test "a name that had content is reported while it's empty, and a marker that stays isn't" (
  was_real: Bool?,
  all_saves: List<Save>,
  last: LastSave?,
) {
  saves = all_saves.first_items(6)
  var setup = List.filled_by(saves.size, at => empty_file(".old{at}")).flat_map(calls => copy calls)
  if was_real is some(is_real) {
    setup += if is_real { new_file("index") } else { empty_file("index") }
  }

  var exporter = Exporter(setup), watcher = start_watcher(), sizes: Sizes = [index_size()]
  for at, save in saves {
    exporter.make_and_measure(calls_of(save, at), edit watcher, edit sizes)
  }

  if last is some(save) {
    exporter.make_and_measure(last_calls_of(save), edit watcher, edit sizes)
  }

  run = watcher.finish(:exited(0))
  expect run.trace.events.size == sizes.size - 1
  reported = inspect(Description.parse("index -> *.map"), run).findings
  expect reported.all(finding => finding.problem == :empty_file("index"))
  for number, size in sizes {
    is_reported = reported.any(finding => covers(finding, number))
    if size != 0 { expect not is_reported }
    if size == 0 and sizes[..number].any(has_content) { expect is_reported }
  }

  if not sizes.any(has_content) and index_size() == 0 { expect reported.is_empty() }
}

table Name | path: Str {
  index    | "job/index"
  map      | "job/a.map"
  hidden   | "job/.t"
  staged   | ".next/a.map"
}

type Origin = written | created_empty | linked_and_touched

type Step = make(Name, Origin) | rename(Name, Name) | remove(Name) | rewrite(Name) | swap_folders

// Follows each file through its names, apart from the watcher.
type Model {
  origins: List<Origin> = [],
  // Files are known by their positions in `origins`.
  names: Map<Text, Size> = Map(),
  // The files that have had each name, in order.
  holders: Map<Text, List<Size>> = Map(),
  rewritten: Set<Size> = Set(),
}

// The simulated disk would report the close under the cached name, so that's gone meanwhile.
fn link_and_touch(path: Str, cached: Str) -> List<Call> {
  new_file(cached)
    + [Call.link(path, cached), :remove(cached), :open(path), :close(path), :link(cached, path)]
}

fn Model.give(edit self, path: Str, file: Size) {
  @names[path] = file
  @holders.get_or_insert(path, []).push(file)
}

fn Model.take_step(edit self, step: Step) -> List<Call> {
  match step {
    :make(name, origin) => {
      removal = @take_step(:remove(name))
      @give(name.path, @origins.size)
      @origins.push(origin)
      cached = ".cached{@origins.size}"
      removal + match origin {
        :written => new_file(name.path)
        :created_empty => empty_file(name.path)
        :linked_and_touched => link_and_touch(name.path, cached)
      }
    }
    :rename(from, to) => {
      if from == to { return [] }
      @give(to.path, @names.swap_remove(from.path) else return [])
      [:rename(from.path, to.path)]
    }
    :remove(name) => if @names.swap_remove(name.path) is none { [] } else { [:remove(name.path)] }
    :rewrite(name) => {
      @rewritten.add(@names.get(name.path) else return [])
      [:write(name.path, "more"), :close(name.path)]
    }
    :swap_folders => {
      for path, file in replace(edit @names, Map()) {
        (folder, rest) = path.cut('/')
        @give("{if folder == "job" { ".next" } else { "job" }}/{rest else ""}", file)
      }

      [:swap("job/", ".next/")]
    }
  }
}

test "a file that always had content and stays isn't called empty, and an empty one after it is" (
  all_steps: List<Step>,
) {
  var model = Model {}, setup: List<Call> = [:create("job/"), :create(".next/")]
  for name in [Name.index, :map] { setup += model.take_step(:make(name, :written)) }
  var exporter = Exporter(setup)
  run = exporter.run(all_steps.first_items(8).map(step => model.take_step(step)))
  inspection = inspect(Description.parse("job/index -> job/a.map"), run)

  // Linux reports a rename there and back as it does a swap, which gives the names to other files.
  if not run.trace.guessed_swaps.is_empty() { return }

  for name in [Name.index, :map] {
    files = model.holders.get(name.path) else panic("it was there at the start")
    is_reported = inspection.findings.any(finding => finding.problem == :empty_file(name.path))
    always_full = files.all(file => match model.origins[file] {
      :written => true
      :created_empty => false
      :linked_and_touched => model.names.values().has(file)
    })

    if always_full {
      expect not is_reported
      expect history.versions_of(inspection.files, name.path)
        .all(version => version.method is not :created_empty)
    }

    if files.any(file => model.origins[file] is :created_empty and not model.rewritten.has(file)) {
      expect is_reported
    }
  }
}

test "nor is a link that ends with the inode, the size and the time of the file before it" {
  var exporter = Exporter(new_file("index"))
  run = exporter.run([
    [:remove("index")],
    link_and_touch("index", ".cached"),
    [:write("index", "more"), :close("index")],
  ])

  expect not run.survey.altered.has("index")
  expect inspect(Description.parse("index -> *.map"), run).findings
      .map(finding => copy finding.problem)
    == [:partial_write("index", :overwritten)]
}
