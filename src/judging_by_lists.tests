// Checks how a run is judged by what its indexes list, on a simulated disk.
import random
import system { Disks, FakeDisk }
import unix { FakeWatch }
import ./calls { Call, calls_of, make, new_file, publish }
import ./doubts { Doubt }
import ./inspection { Inspection, inspect }
import ./outlines { covers, outline }
import ./plan { Step }
import ./references { Description }
import ./simulated { Exporter }
import ./trace
import ./watcher { Watcher }

with Fs, Disk, Disks, FileInfo, FileControl = FakeDisk.new(), Watch = FakeWatch.new()

const job = `index -> {map}.map listed as [{map}]`

// Where the files to put are made.
table Stage | prefix: Str {
  inside    | ".new"
  outside   | "../new"
}

// Returns an exporter that's ready to run, and the calls of each step.
fn prepare(existing: Str, script: [Text], stage: Stage) -> (Exporter, List<List<Call>>) {
  steps = List.filled_by(script.size, at => calls_of(script[at], "{stage.prefix}{at}"))
  before = existing.words().list().flat_map(make) + steps.flat_map(step => copy step.before)
  (Exporter(before), steps.map(step => copy step.during))
}

fn run_of(rules: Str, existing: Str, script: Str, stage: Stage = :inside) -> trace.Run {
  var (exporter, steps) = prepare(existing, script.split(';').map(step => copy step), stage)
  exporter.run_slowly(Description.parse(rules), steps.flat_map(calls => copy calls))
}

fn inspected(rules: Str, existing: Str, script: Str) -> Inspection {
  inspect(Description.parse(rules), run_of(rules, existing, script))
}

fn found(rules: Str, existing: Str, script: Str) -> List<Text> {
  outline(inspected(rules, existing, script).findings)
}

test "a listed map can be missing, late or mixed" {
  expect found(job, "", "put a.map; put index=[a][b]") == ["missing_target index>b.map 2.. #2"]
  expect found(job, "", "put index=[a]; put a.map; put index=[a]")
    == ["early_index index>a.map 1..2 #1 #2"]
  expect found(job, "index=[a] a.map", "put a.map; put index=[a]")
    == ["mixed_versions index>a.map 1..2 #1 #2"]
}

test "each version is judged by its own list" {
  expect found(job, "index=[a] a.map", "remove a.map; put b.map; put index=[b]")
    == ["missing_target index>a.map 1..3 #1 #3"]
  expect found(job, "a.map", "put index=[a][b]; put index=[a]; put index=[c]")
    == ["missing_target index>b.map 1..2 #1 #2", "missing_target index>c.map 3.. #3"]
  script = "remove stale.map; put b.map; put b.map; put index=[b]; remove a.map"
  expect inspected(job, "index=[a] a.map stale.map", script).verdict() == :clean
}

test "what was missing before the run is only a finding once a new version lists it" {
  expect found(job, "index=[a]", "").is_empty()
  expect found(job, "index=[a]", "put index=[a]") == ["missing_target index>a.map 1.. #1"]
}

test "an unlisted map has no finding about order, but can be a partial write" {
  expect found(job, "a.map", "put index=[a]; put b.map; put b.map; remove b.map").is_empty()
  expect found(job, "a.map", "put index=[a]; new b.map")
    == ["partial_write b.map created_in_place 2..4 #2 #3 #4"]
}

test "an index that's moved in is one doubt, unless it's ignored or isn't read" {
  rules = "{nested}\nlist -> a.xml\nignore b.xml"
  run = run_of(rules, "", "put b.xml; put a.xml; put a.xml; put list", stage: :outside)
  expect inspect(Description.parse(rules), run).doubts == [:moved_in("a.xml")]
}

test "an ignored name is never required" {
  expect inspected("{job}\nignore b.*", "", "put a.map; put index=[a][b]").verdict() == :clean
}

test "a version that wasn't read lists nothing" {
  var run = run_of(job, "index=[a] a.map", "put index=[b]; remove a.map; put index=[c]; put index=")
  run.trace.snapshots.retain(snapshot => snapshot.earliest is not 1 | 2 | 3)
  inspection = inspect(Description.parse(job), run)
  expect outline(inspection.findings) == ["empty_file index 4.. #4"]
    and inspection.doubts == [:unread("index")]
}

test "an index's other rules apply too, and a listed file may be an index" {
  expect found("{job}\nindex -> border, *.shp", "a.map", "put index=[a]; put a.shp")
    == ["early_index index>a.shp 1..2 #1 #2", "missing_target index>border 1.. #1"]
  expect found(
    "{job}\n*.map -> \{grid}.bin listed as [\{grid}]",
    "",
    "put a.map=[g]; put index=[a]",
  ) == ["missing_target a.map>g.bin 1.. #1"]
}

test "a listed name is never temporary, and an unlisted one may be" {
  script = "new a.map; put index=[a]; put index=[]; rename a.map b.map; put index=[b]"
  inspection = inspected(job, "", script)
  expect outline(inspection.findings) == ["partial_write a.map created_in_place 1..3 #1 #2 #3"]
    and inspection.doubts.is_empty()

  unlisted = inspected(job, "index=[] t.map", "new t.map; rename t.map b.map; put index=[b]")
  expect unlisted.findings.is_empty() and unlisted.doubts == [:temporary(["t.map"])]
}

const jobs = `{job}/index -> {job}/{map}.map listed as [{map}]`
const north = "north/ north/index=[a] north/a.map"

test "a job that arrives with its folder is judged by its list" {
  arrival = each("swap .next/ north/", "rename north/ .old/; rename .next/ north/")
  staged = "new .next/; new .next/b.map; new .next/index"
  expect inspected(jobs, north, "{staged}=[b]; {arrival}").verdict() == :clean
  expect inspected(jobs, north, "{staged}=[a][b]; {arrival}").findings
      .map(finding => copy finding.problem)
    == [:out_of_step(:missing_target, "north/index", ["north/a.map"])]
}

test "a temporary index doesn't make partial writes of what it lists" {
  arrival = each("swap next/ north/", "rename next/ south/")
  inspection = inspected(jobs, "{north} next/", "new next/index=[a]; new next/a.map; {arrival}")
  expect inspection.findings.is_empty()
  expect inspection.doubts == [:temporary(["next/a.map", "next/index"])]
}

test "but a listed index does" {
  script = "new a/m.map; put a/index=[m]; put list=[a]; remove list; rename a/ b/; put list=[b]"
  expect found("{jobs}\nlist -> \{job}/index listed as [\{job}]", "a/", script)
    == ["partial_write a/m.map created_in_place 1..3 #1 #2 #3"]
}

test "renaming a folder that held a listed file excuses nothing in it" {
  rules = `index -> {job}/a.map listed as [{job}]` + "\n" + `index -> {job}/b.map listed as ({job})`
  script = "new x/b.map; remove index; rename x/ y/"
  expect found(rules, "index=[x] x/ x/a.map", script)
    == ["partial_write x/b.map created_in_place 1..3 #1 #2 #3"]
}

test "a run that changes nothing listed checks no order" {
  expect inspected(job, "index=[a] a.map b.map", "remove b.map").doubts == [:no_references]
}

fn planned(inspection: Inspection) -> Text {
  :steps(steps, before_repeating) = inspection.safer_order else return "cycle"
  lines = steps.map(step => "{step.kind.name} {step.paths.join(" ")}")
  "{lines.join("; ")} | {before_repeating.join(" ")}"
}

test "the safer order includes a listed file that never came, and what that requires" {
  expect planned(inspected(job, "", "put index=[c]; put index=[a][b]; put a.map"))
    == "publish a.map b.map; publish index | index"
  expect planned(inspected("{job}\n*.map -> border", "", "put index=[a]"))
    == "publish border; publish a.map; publish index | index a.map"
}

test "an old index only comes down for a file that it lists" {
  existing = "index=[a] a.map b.map"
  expect planned(inspected(job, existing, "remove a.map; put index=[b]; new b.map"))
    == "publish b.map; publish index; clean_up a.map | index"
  expect planned(inspected(job, existing, "new a.map"))
    == "take_down index; publish a.map; publish index | "
  expect planned(inspected(job, existing, "new b.map")) == "publish b.map | "
}

const nested = `*.xml -> {part}.xml listed as [{part}]`

test "two indexes that change places make no cycle" {
  expect planned(inspected(nested, "a.xml=[b] b.xml", "put b.xml=[a]; put a.xml"))
    == "take_down a.xml; publish a.xml; publish b.xml | b.xml"
  expect planned(inspected(nested, "", "put b.xml=[a]; put a.xml=[b]")) == "cycle"
}

test "an index that's unread, or never came, goes after all that it may list" {
  var run = run_of(job, "", "put index=[a]; new a.map; new b.map")
  run.trace.snapshots.clear()
  expect planned(inspect(Description.parse(job), run))
    == "publish a.map b.map; publish index | index"
  expect planned(inspected("list -> index\n{job}", "", "put list; put a.map"))
    == "publish a.map; publish index; publish list | list index"
  expect planned(inspected(nested, "", "put a.xml=[b]")) == "publish b.xml; publish a.xml | a.xml"
}

test "saved files that no index lists at the end are a doubt" {
  script =
    "put c.map; put a.map; put x.map; put index=[a][c]; put index=[a]; put b.map; remove x.map"
  expect inspected(job, "stale.map", script).doubts == [:unlisted(["b.map", "c.map"])]
  ending = each("put index=(a)", "put index=[a]; remove index", "")
  expect inspected(job, "", "put a.map; {ending}").doubts == [:unlisted(["a.map"])]
}

test "but not if another rule refers to them, or they're the rule's own indexes" {
  other = each("index -> b.map", "index -> b.*", "list -> *.map")
  expect inspected("{job}\n{other}", "list a.map", "put b.map; put index=[a]").verdict() == :clean
  expect inspected(nested, "", "put b.xml; put a.xml=[b]").verdict() == :clean
}

test "nor if the last index wasn't read, or the recording doesn't reach the end" {
  var run = run_of(job, "", "put a.map; put b.map; put index=[a]")
  cut = trace.Run { ..run, trace: trace.Trace { ..run.trace, cut: :overflow } }
  expect inspect(Description.parse(job), cut).doubts == [:cut_short(:overflow)]
  run.trace.snapshots.clear()
  expect inspect(Description.parse(job), run).doubts == [:unread("index")]
}

// The tests below draw exporters, and compare the findings with a plain model of the folder.

const two_levels =
  `*.xml -> {part}.xml listed as ({part})` + "\n" + `*.xml -> {map}.map listed as [{map}]`

const names = ["x.xml", "y.xml", "z.xml", "a.map", "b.map", "c.map"]

// What each file that's there lists, and the step that put it there.
type Folder = Map<Text, (List<Text>, Int)>

// `moments[n]` is the folder after step n, and each step is one event.
type Export { moments: List<Folder>, script: List<Text> = [] }

type Length = Int where 0 <= it <= 12

fn draw_list(edit rng: random.Rng, path: Str) -> List<Text> {
  if path.ends_with(".map") { return [] }
  names.filter(name => name != path and rng.below(4) == 0).map(name => copy name)
}

fn spelled(path: Str, listed: [Text]) -> Text {
  entries =
    listed.map(name => if name.ends_with(".map") { "[{name[..1]}]" } else { "({name[..1]})" })
  "{path}=list{entries.join("")}"
}

fn spelled_out(folder: Folder) -> Text {
  folder.map((path, file) => spelled(path, file.0)).join(" ")
}

fn draw_export(seed: u32, length: Length) -> Export {
  var rng = random.new(seed), folder = Folder()
  for path in names {
    if rng.below(3) > 0 { folder[path] = (draw_list(edit rng, path), 0) }
  }

  var export = Export { moments: [folder] }
  for number in 1..=length {
    path = names[rng.below(names.size)]
    if folder.has(path) and rng.below(3) == 0 {
      folder.swap_remove(path)
      export.script.push("remove {path}")
    } else {
      listed = draw_list(edit rng, path)
      export.script.push("put {spelled(path, listed)}")
      folder[path] = (listed, number)
    }

    export.moments.push(folder)
  }

  export
}

// The watcher only gets to run after every `lag` steps.
fn Export.inspected(self, lag: Int = 1, stage: Stage = :inside) -> Inspection {
  description = Description.parse(two_levels)
  var (exporter, steps) = prepare(spelled_out(@moments[0]), @script, stage)
  var watcher = Watcher.start("out", description)
  for burst in steps.chunks(lag) {
    for call in burst.flat_map(calls => copy calls) { exporter.make(call) }
    watcher.catch_up()
  }

  inspect(description, watcher.finish(:exited(0)))
}

// Returns each index and missing file that the run is to blame for, just after this step.
fn Export.broken(self, number: Int) -> List<(Text, Text)> {
  var pairs = List<(Text, Text)>()
  for index, (listed, put_at) in @moments[number] {
    for target in listed {
      is_new = put_at > 0 or @moments[..number].any(folder => folder.has(target))
      if is_new and not @moments[number].has(target) { pairs.push((index, target)) }
    }
  }

  pairs
}

test "each moment at which the run left a listed file missing is in a finding" (
  seed: u32,
  length: Length,
) {
  export = draw_export(seed, length)
  reported = export.inspected().findings
  for number in 0..=length {
    for (index, target) in export.broken(number) {
      expect reported.any(finding => {
        finding.problem is :out_of_step(:missing_target | :early_index, named, targets)
          and named == index
          and targets.has(target)
          and covers(finding, number)
      })
    }
  }
}

test "however the watcher lags, such a run isn't clean, and a finding rests on its own version's list" (
  seed: u32,
  length: Length,
) {
  export = draw_export(seed, length)
  inspection = export.inspected(lag: each(1, 2, 5), stage: each(Stage.all))
  for number in 0..=length {
    if not export.broken(number).is_empty() { expect inspection.verdict() is not :clean }
  }

  for finding in inspection.findings {
    :out_of_step(kind, index, targets) =
      finding.problem else panic("each file is put in place whole")
    (listed, _) = export.moments[finding.from].get(index) else panic("the index was there")
    expect targets.all(target => listed.has(target))
    if kind is :missing_target {
      expect targets.any(target => not export.moments[finding.from].has(target))
    }
  }
}

test "the unlisted maps are those that were saved, and that no index lists at the end" (
  seed: u32,
  length: Length,
) {
  export = draw_export(seed, length)
  end = export.moments[length]
  expected = end.keys().sorted().filter(path => {
    path.ends_with(".map") and end.get(path)?.1 != 0 and not end.any((_, file) => file.0.has(path))
  })

  doubts = export.inspected().doubts.filter(doubt => doubt is not :no_references)
  expect doubts == if expected.is_empty() { [] } else { [:unlisted(expected)] }
}

test "moving the files in from outside only adds a doubt about each index" (
  seed: u32,
  length: Length,
) {
  export = draw_export(seed, length)
  inside = export.inspected()
  outside = export.inspected(stage: :outside)
  expect outline(outside.findings) == outline(inside.findings)
    and outside.safer_order == inside.safer_order

  indexes = names.filter(name => {
    name.ends_with(".xml") and export.script.any(step => step.starts_with("put {name}"))
  })

  expect outside.doubts.filter(doubt => doubt is :moved_in(_))
    == indexes.map(index => Doubt.moved_in(index))
  expect outside.doubts.filter(doubt => doubt is not :moved_in(_) | :no_references)
    == inside.doubts.filter(doubt => doubt is not :no_references)
}

// Takes the steps from `start`. A file gets the list that it last had in the export, if any.
fn Export.following(self, start: Folder, steps: [Step]) -> Export {
  var followed = Export { moments: [start] }, folder = copy start
  for step in steps {
    for path in step.paths {
      if step.kind is :publish {
        listed = copy (@moments.last_where(moment => moment.has(path))?.get(path)?.0 else [])
        followed.script.push("put {spelled(path, listed)}")
        folder[path] = (listed, 1)
      } else if folder.swap_remove(path) is not none {
        followed.script.push("remove {path}")
      }
    }
  }

  followed.moments.push(folder)
  followed
}

test "the safer order has no finding, then or when it's taken again" (seed: u32, length: Length) {
  export = draw_export(seed, length)
  :steps(steps, before_repeating) = export.inspected().safer_order else return
  first = export.following(export.moments[0], steps)
  expect first.inspected().findings.is_empty()
  expect first.moments[1].keys()
    .all(path => export.moments[length].has(path) or is_listed_in(first.moments[1], path))
  expect export.moments[length].keys().all(path => first.moments[1].has(path))

  again =
    export.following(first.moments[1], [Step { kind: :take_down, paths: before_repeating }] + steps)
  expect again.inspected().findings.is_empty()
}

fn is_listed_in(folder: Folder, path: Str) -> Bool { folder.any((_, file) => file.0.has(path)) }

test "the drawn exports include clean ones, each kind of mismatch, and orders with no cycle" {
  inspections = List.filled_by(40, seed => draw_export(u32(seed), 4).inspected())
  expect inspections.any(inspection => inspection.verdict() is :clean)
  expect inspections.count(inspection => inspection.safer_order is :steps(_, _)) > 20
  lines = inspections.flat_map(inspection => outline(inspection.findings))
  expect lines.any(line => line.starts_with("missing_target"))
    and lines.any(line => line.starts_with("early_index"))
    and lines.any(line => line.starts_with("mixed_versions"))
}

test "a list that never changes is judged as a rule that names its files outright" (
  seed: u32,
  length: Length,
) {
  var rng = random.new(seed)
  files = ["index=[a][b]", "a.map", "b.map", "c.map"]
  existing = files.filter(_ => rng.below(2) == 0).join(" ")
  script = List.filled_by(length, _ => {
    file = files[rng.below(files.size)]
    match rng.below(4) {
      0 => "remove {file.cut('=').0}"
      1 if file != "c.map" => "new {file}"
      else => "put {file}"
    }
  })

  run = run_of(job, existing, script.join(";"))
  outright = inspect(Description.parse("index -> a.map, b.map"), run)
  expect outline(inspect(Description.parse(job), run).findings).sorted()
    == outline(outright.findings).sorted()
}

// Unlike the simulated disk, Linux drops an event that has the kind and name of the one before it,
// if that's still queued.
type MergingWatch {}

MergingWatch is Watch {
  fn open(self) -> Watch.open { Watch.open() }
  fn add(self, queue: unix.Watcher, path: Path) -> Watch.add { Watch.add(queue, path) }
  fn add_tree(self, _queue: unix.Watcher, _path: Path) -> Watch.add_tree { :unsupported }
  fn remove(self, queue: unix.Watcher, id: Int) -> Watch.remove { Watch.remove(queue, id) }
  fn close(self, queue: unix.Watcher) { Watch.close(queue) }

  fn read(self, queue: unix.Watcher) -> Watch.read {
    var answer = Watch.read(queue)
    if edit answer is :ok(changes) {
      changes.dedup_by(change => unix.Change { ..change, move_id: 0 })
    }

    answer
  }
}

type Arrival = renamed | by_hidden_name | moved_in | in_place | folder_renamed | folder_moved_in

fn arrival_calls(arrival: Arrival, contents: Str, number: Int) -> List<Call> {
  stage = if arrival is :folder_moved_in { "../stage/" } else { ".stage/" }
  match arrival {
    :renamed => publish("job/index", contents)
    :by_hidden_name => publish(".t", contents, temporary: "../t") + [Call.rename(".t", "job/index")]
    :moved_in => publish("job/index", contents, temporary: "../t")
    :in_place => [:write("job/index", contents), :close("job/index")]
    :folder_renamed | :folder_moved_in => make(stage)
      + new_file("{stage}a.map")
      + new_file("{stage}index", contents)
      + [Call.rename("job/", ".old{number}/"), :rename(stage, "job/")]
  }
}

data Edition { arrival: Arrival, is_broken: Bool, is_seen_at_once: Bool }

fn run_with(editions: [Edition]) -> trace.Run {
  var exporter = Exporter(["job/", "job/a.map"].flat_map(make))
  with Watch = MergingWatch {} {
    var watcher = Watcher.start("out", Description.parse(jobs))
    for at, edition in editions {
      contents = if edition.is_broken { "[a][b]" } else { "[a]" }
      for call in arrival_calls(edition.arrival, contents, at) { exporter.make(call) }
      if edition.is_seen_at_once { watcher.catch_up() }
    }

    watcher.finish(:exited(0))
  }
}

test "however its versions arrive, an index that listed a missing map isn't clean" (
  all_editions: List<Edition>,
) {
  var editions = copy all_editions.first_items(3)
  for at in 1..editions.size {
    // The next test shows that no watcher could tell this pair from one rename.
    if editions[at - 1].arrival is :renamed | :by_hidden_name
        and editions[at].arrival is :moved_in {
      editions[at - 1].is_seen_at_once = true
    }
  }

  verdict = inspect(Description.parse(jobs), run_with(editions)).verdict()
  if editions.any(edition => edition.is_broken) { expect verdict is not :clean }
}

test "a move in that follows a rename at once leaves no sign" {
  arrival = each(Arrival.renamed, :by_hidden_name)
  merged = run_with([
    Edition { arrival, is_broken: true, is_seen_at_once: false },
    Edition { arrival: :moved_in, is_broken: false, is_seen_at_once: false },
  ])

  expect merged == run_with([Edition { arrival, is_broken: false, is_seen_at_once: false }])
}
