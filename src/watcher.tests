import io
import system { Disks, FakeDisk }
import unix { FakeWatch }
import ./calls { Call, new_file, publish }
import ./doubts { Doubt }
import ./inspection { inspect }
import ./references { Description }
import ./simulated { Exporter, start_watcher }

with Fs, Disk, Disks, FileInfo, FileControl = FakeDisk.new(), Watch = FakeWatch.new()

// Makes a safe export and then a new folder, and lets `trouble` happen before that's watched.
fn doubts_after(trouble: fn(edit Watcher)) -> List<Doubt> {
  var exporter = Exporter(new_file("a.map")), watcher = start_watcher()
  for call in publish("index") { exporter.make(call) }
  watcher.catch_up()
  exporter.make(:create("logs/"))
  trouble(edit watcher)
  inspect(Description.parse("index -> *.map"), watcher.finish(:exited(0))).doubts
}

test "with just enough watches, there's no doubt" {
  Fs.max_watches = 2
  expect doubts_after(_ => {}).is_empty()
}

test "running out of watches is a doubt, even if there are more later" {
  Fs.max_watches = 1
  doubts = doubts_after(watcher => {
    watcher.catch_up()
    Fs.max_watches = none
  })

  expect doubts == [:cut_short(:cannot_watch(`"out/logs": the disk is full`))]
}

test "a new folder that can't be read is a doubt, even if it can be later" {
  doubts = doubts_after(watcher => {
    Fs.denied = ["out/logs"]
    watcher.catch_up()
    Fs.denied = []
  })

  expect doubts == [:cut_short(:cannot_watch(`"out/logs": access is denied`))]
}

test "so is a watched folder that can't be read at the end" {
  doubts = doubts_after(watcher => {
    watcher.catch_up()
    Fs.denied = ["out/logs"]
  })

  expect doubts == [:cut_short(:cannot_watch(`"out": access is denied`))]
}

test "so is a queue that can't be read" {
  doubts = doubts_after(_ => Watch.read.answer_next(each(:failed(:other), :malformed)))
  expect doubts is [:cut_short(:cannot_watch(_))]
}

test "an overflow that's still queued when the exporter ends is read" {
  expect doubts_after(_ => Watch.emit(-1, :events_lost, false, 0, [])) == [:cut_short(:overflow)]
}

test "a run doesn't start with a folder that can't be read" {
  io.make_folders("out/job/maps")
  Fs.denied = ["out/job/maps"]
  expect start_watcher() fails io.Error { reason: :denied, .. }
}

test "a run doesn't start with too few watches" {
  io.make_folders("out/job/maps")
  Fs.max_watches = each(0..3)
  expect start_watcher() fails io.Error { reason: :full, .. }
}

test "a write in a staging folder doesn't get the name that the folder has later" {
  var exporter = Exporter([])
  run = exporter.race([
    [:create(".stage/")],
    [:rename(".stage/", "job/"), :create(".stage/")],
    [],
    new_file(".stage/index") + [Call.rename("job/", ".old/"), :rename(".stage/", "job/")],
  ])
  expect not run.trace.events.any(event => event.action == :wrote("job/index"))
}

// The bursts follow a safe export of south/, so that the run has something to check.
fn inspected_after(rules: Str, bursts: List<List<Call>>) -> inspection.Inspection {
  var exporter =
    Exporter([Call.create("south/"), :create("south/maps/")] + new_file("south/maps/a"))
  safe = publish("south/index")
  inspect(Description.parse(rules), exporter.run([safe] + bursts))
}

test "a job whose folder goes before it's watched isn't clean" {
  away = Call.rename("north/", each(".sent/", "../sent/"))
  calls = [Call.create("north/")] + new_file("north/index") + [away]
  expect inspected_after(`{job}/index -> {job}/maps/*`, [calls]).verdict() == :inconclusive
}

test "nor is a map in such a folder missing" {
  calls = [Call.create("north/maps/")]
    + ["north/maps/a", "north/index"].flat_map(path => publish(path))
    + [Call.rename("north/", ".sent/")]
  bursts: List<List<Call>> = [[:create("north/")], calls]
  expect inspected_after(`{job}/index -> {job}/maps/a`, bursts).verdict() == :inconclusive
}
