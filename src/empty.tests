// Draws what's put under one name, and compares the findings with what's on disk after each call.
import io
import system { Disks, FakeDisk }
import unix { FakeWatch }
import ./inspection { inspect }
import ./references { Description }
import ./scripted { covers }
import ./simulated { Call, Exporter, new_file }
import ./watcher { Watcher }

with Fs, Disk, Disks, FileInfo, FileControl = FakeDisk.new(), Watch = FakeWatch.new()

type Save = real | real_from_outside | empty | empty_in_place | old_empty | removal

// The events of these don't show that the file is empty, so the disk has to at the end.
type LastSave = empty_from_outside | emptied

fn empty_file(path: Str) -> List<Call> { [:create(path), :close(path)] }

fn index_size() -> Int? { io.stat("out/index")?.size }

fn calls_of(save: Save, number: Int) -> List<Call> {
  removal: List<Call> = if index_size() is none { [] } else { [:remove("index")] }
  match save {
    :real => new_file(".t") + [Call.rename(".t", "index")]
    :real_from_outside => new_file("../t") + [Call.rename("../t", "index")]
    :empty => empty_file(".t") + [Call.rename(".t", "index")]
    :empty_in_place => removal + empty_file("index")
    :old_empty => [:rename(".old{number}", "index")]
    :removal => removal
  }
}

fn last_calls_of(save: LastSave) -> List<Call> {
  match save {
    :empty_from_outside => empty_file("../t") + [Call.rename("../t", "index")]
    :emptied => new_file(".t") + [Call.write(".t", ""), :close(".t"), :rename(".t", "index")]
  }
}

// What a reader finds just after each event, from 0 for the start.
type Sizes = List<Int?>

fn Exporter.make_and_measure(edit self, calls: [Call], edit watcher: Watcher, edit sizes: Sizes) {
  for call in calls {
    @make(call)
    watcher.catch_up()
    is_outside = call is :create(path) | :write(path, _) | :close(path) and path.starts_with("../")
    if not is_outside { sizes.push(index_size()) }
  }
}

fn has_content(size: Int?) -> Bool { size is some(bytes) and bytes > 0 }

test "a name that had content is reported while it's empty, and a marker that stays isn't" (
  was_real: Bool?,
  all_saves: List<Save>,
  last: LastSave?,
) {
  saves = all_saves.first_items(6)
  var setup = List.filled_by(saves.size, at => empty_file(".old{at}")).flat_map(calls => copy calls)
  if was_real is some(is_real) {
    setup += if is_real { new_file("index") } else { empty_file("index") }
  }

  var exporter = Exporter(setup), watcher = Watcher.start("out"), sizes: Sizes = [index_size()]
  for at, save in saves {
    exporter.make_and_measure(calls_of(save, at), edit watcher, edit sizes)
  }

  if last is some(save) {
    exporter.make_and_measure(last_calls_of(save), edit watcher, edit sizes)
  }

  run = watcher.finish(:exited(0))
  expect run.trace.events.size == sizes.size - 1
  reported = inspect(Description.parse("index -> *.map"), run).findings
  expect reported.all(finding => finding.problem == :empty_file("index"))
  for number, size in sizes {
    is_reported = reported.any(finding => covers(finding, number))
    if size != 0 { expect not is_reported }
    if size == 0 and sizes[..number].any(has_content) { expect is_reported }
  }

  if not sizes.any(has_content) and index_size() == 0 { expect reported.is_empty() }
}
