// Draws jobs whose maps/ is a folder, a symbolic link or neither, before the run and after it.
import file_details
import io
import system { Disks, FakeDisk }
import unix { FakeWatch }
import ./calls { Call, new_file, publish }
import ./inspection { inspect }
import ./references { Description }
import ./report
import ./simulated { Exporter, start_watcher }

with Fs, Disk, Disks, FileInfo, FileControl = FakeDisk.new(), Watch = FakeWatch.new()

table Maps | target: Str? | is_folder_symlink: Bool = false {
  absent   | none
  folder   | none
  inside   | "../.stock"  | true
  outside  | "../../far"  | true
  chained  | "../.latest" | true
  file     | "../../far/a.map"
  dangling | "../../nowhere"
  looped   | "maps"
}

data Job { before: Maps, after: Maps, has_index: Bool, is_ignored: Bool }

fn link(target: Str, path: Str) {
  file_details.make_symlink(system.any_path(target), system.any_path("out/{path}"))
}

fn Exporter.put_maps(edit self, name: Str, maps: Maps) {
  if maps is :folder { @make(:rename(".{name}/", "{name}/maps/")) }
  if maps.target is some(target) { link(target, "{name}/maps") }
}

test "a link to a folder that readers use is a doubt, and only it excuses a missing map" (
  north: Job,
  south: Job,
) {
  jobs = [("north", north), ("south", south)]
  var exporter = Exporter(
    [".stock/", "../far/", ".north/", ".south/"].flat_map(
      folder => List.filled(1, Call.create(folder)) + new_file("{folder}a.map")
    )
  )
  link("../far", ".latest")

  var rules = `{job}/index -> {job}/maps/a.map` + "\n"
  for (name, job) in jobs {
    exporter.make(:create("{name}/"))
    exporter.put_maps(name, job.before)
    if job.has_index { io.save("out/{name}/index", "old") }
    if job.is_ignored { rules += "ignore {name}/maps\n" }
  }

  var watcher = start_watcher()
  for (name, job) in jobs {
    if job.after != job.before {
      if job.before is :folder { exporter.make(:rename("{name}/maps/", ".{name}/")) }
      if job.before.target is not none { exporter.make(:remove("{name}/maps")) }
      exporter.put_maps(name, job.after)
    }

    for call in publish("{name}/index") { exporter.make(call) }
  }

  printed = report.text(inspect(Description.parse(rules), watcher.finish(:exited(0))))
  for (name, job) in jobs {
    is_symlinked = job.before.is_folder_symlink or job.after.is_folder_symlink
    expect printed.count("{name}/maps is a symbolic link")
      == if is_symlinked and not job.is_ignored { 1 } else { 0 }
    expect printed.contains("not find {name}/maps/a.map")
      == not (is_symlinked or job.is_ignored or job.after is :folder)
  }
}

test "a link that can't be followed is a doubt" {
  var exporter = Exporter([Call.create("../far/")])
  file_details.chmod("far", 0)
  link("../far/job", "job")
  run = exporter.run([])
  expect inspect(Description.parse("job/index -> job/*"), run).doubts == [:symlink("job/")]
}
