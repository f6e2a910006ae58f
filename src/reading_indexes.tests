// Runs exporters under the real watcher, and checks which contents each version of an index gets.
import file_details
import io
import system { Disks, FakeDisk }
import tasks
import unix { FakeWatch }
import ./calls { Call, new_file, publish }
import ./doubts { Doubt }
import ./history
import ./inspection { inspect }
import ./listings { contents_of }
import ./references { Description }
import ./simulated { Exporter }
import ./trace { Run }
import ./watcher { Watcher }

with Fs, Disk, Disks, FileInfo, FileControl = FakeDisk.new(), Watch = FakeWatch.new()

fn rules() -> Description {
  Description.parse(`job/index -> job/{map}.map listed as {map}`)
}

fn old_job() -> Exporter {
  Exporter([Call.create("job/")] + new_file("job/index", "old"))
}

// Returns each version's contents, with a ? for those that weren't read.
fn editions(run: Run) -> List<Text> {
  contents = contents_of(rules(), run.trace, history.replay(run.trace))
  (contents.get("job/index") else panic("it's an index")).map(
    bytes => (bytes else "?").utf8_lossy()
  )
}

fn is_doubted(run: Run) -> Bool { inspect(rules(), run).doubts.has(Doubt.unread("job/index")) }

type Save = renamed | from_outside | in_place | renamed_early | swapped | by_folder | by_folder_swap

fn calls_of(save: Save, edition: Str) -> List<Call> {
  stage = ".{edition}/"
  staged = [Call.create(stage)] + new_file("{stage}index", edition)
  writes: List<Call> = [
    :write("job/index", "half"),
    :write("job/index", edition),
    :close("job/index"),
  ]
  match save {
    :renamed => publish("job/index", edition)
    :from_outside => publish("job/index", edition, temporary: "../t")
    :in_place => writes
    :renamed_early => [Call.create(".t"), :rename(".t", "job/index")] + writes
    :swapped => new_file(".t", edition) + [Call.swap(".t", "job/index"), :remove(".t")]
    :by_folder => staged + [Call.rename("job/", ".before-{edition}/"), :rename(stage, "job/")]
    :by_folder_swap => staged + [Call.swap(stage, "job/")]
  }
}

test "a watcher that keeps up reads every version, however it came" (all_saves: List<Save>) {
  saves = all_saves.first_items(6)
  calls = List.filled_by(saves.size, at => calls_of(saves[at], "new{at}"))
  var exporter = old_job()
  run = exporter.run_slowly(rules(), calls.flat_map(save => copy save))
  expect editions(run) == [copy "old"] + List.filled_by(saves.size, at => "new{at}")
  expect not is_doubted(run)
}

// What the watcher gets to do after a call.
type Turn = nothing | read_queue | read_indexes | catch_up

test "however it's raced, no version gets another's contents, and an unread one is a doubt" (
  all_saves: List<Save>,
  turns: [Turn; 13],
) {
  calls = List.filled_by(min(all_saves.size, 6), at => calls_of(all_saves[at], "new{at}"))
  var exporter = old_job(), watcher = Watcher.start("out", rules()), count = 0
  for save in calls {
    for call in save {
      exporter.make(call)

      // With its folder watched in time, each save is recorded as one version.
      turn = if call is :create(path) and path.ends_with("/") {
        Turn.catch_up
      } else {
        turns[count % 13]
      }

      match turn {
        :nothing => {}
        :read_queue => watcher.follower.read_queue()
        :read_indexes => watcher.read_indexes()
        :catch_up => watcher.catch_up()
      }

      _ = tasks.sleep(1s)
      count += 1
    }
  }

  run = watcher.finish(:exited(0))
  found = editions(run)
  expected = [copy "old"] + List.filled_by(calls.size, at => "new{at}")
  expect found.size == expected.size and found[0] == "old" and found.last() == expected.last()
  for at, edition in found { expect edition == expected[at] or edition == "?" }
  expect is_doubted(run) == found.has("?")
}

test "a version that's replaced between its event and its read is unread" {
  var exporter = old_job(), watcher = Watcher.start("out", rules())
  for call in calls_of(:renamed, "first") { exporter.make(call) }
  watcher.follower.read_queue()
  for call in calls_of(each(:renamed, :in_place, :swapped), "second") { exporter.make(call) }
  watcher.read_indexes()
  expect editions(watcher.finish(:exited(0))) == ["old", "?", "second"]
}

test "so is one that's written in place just after its read, unless that was before the run" {
  var exporter = old_job(), watcher = Watcher.start("out", rules())
  for edition in ["first", "second"] {
    for call in calls_of(:in_place, edition) { exporter.make(call) }
    watcher.catch_up()
  }

  expect editions(watcher.finish(:exited(0))) == ["old", "?", "second"]
}

test "so is one whose read is followed by an overflow" {
  var exporter = old_job(), watcher = Watcher.start("out", rules())
  for call in calls_of(:renamed, "first") { exporter.make(call) }
  watcher.follower.read_queue()
  Watch.emit(-1, :events_lost, false, 0, [])
  watcher.read_indexes()
  expect editions(watcher.finish(:exited(0))) == ["old", "?"]
}

test "so is one that changes with no event" {
  var exporter = old_job(), watcher = Watcher.start("out", rules())
  for call in calls_of(:renamed, "first") { exporter.make(call) }
  watcher.catch_up()
  Fs.files["out/job/index"] = copy "other".bytes
  run = watcher.finish(:exited(0))
  expect editions(run) == ["old", "?"] and is_doubted(run)
}

test "an index that's a link, or that may not be read, is a doubt" {
  var exporter = Exporter([Call.create("job/")] + new_file("job/real", "old"))
  if each(true, false) {
    file_details.make_symlink("real", "out/job/index")
  } else {
    io.save("out/job/index", "old")
    file_details.chmod("out/job/index", 0)
  }

  run = Watcher.start("out", rules()).finish(:exited(0))
  expect editions(run) == ["?"] and is_doubted(run)
}

test "nothing is read through a link that has taken the place of the index's folder" {
  var exporter = old_job(), watcher = Watcher.start("out", rules())
  for call in calls_of(:renamed, "first") { exporter.make(call) }
  watcher.follower.read_queue()
  exporter.make(:rename("job/", ".moved/"))
  file_details.make_symlink(".moved", "out/job")
  watcher.read_indexes()
  expect watcher.finish(:exited(0)).trace.snapshots.map(seen => seen.contents.utf8_lossy())
    == ["old"]
}

test "only the indexes of rules with listed as are read, and that adds no event" {
  description = Description.parse("*.xml -> \{map}.map listed as \{map}\nlist -> *.xml\nignore b.*")
  names = ["a.xml", "b.xml", ".c.xml", "list", "a.map"]
  var exporter = Exporter(names.flat_map(name => new_file(name, "a")))
  var watcher = Watcher.start("out", description)
  for name in names {
    for call in publish(name, "a") {
      exporter.make(call)
      watcher.catch_up()
    }
  }

  recorded = watcher.finish(:exited(0)).trace
  expect Set.of(recorded.snapshots.map(snapshot => copy snapshot.path)).keys() == ["a.xml"]
  expect recorded.events.size == 4 * names.size
}
