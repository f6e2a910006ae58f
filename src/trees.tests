// Generates exporters that make, rename, swap and remove files and folders at any depth, and
// compares what the real watcher records, and what is made of that, with a plain list of the names.
import random
import system { Disks, FakeDisk }
import unix { FakeWatch }
import ./calls { Call, new_file }
import ./findings
import ./history
import ./inspection { Inspection, inspect }
import ./outlines { covers }
import ./references { Description }
import ./scripted { follow, run_of }
import ./simulated { Exporter }
import ./trace { Action, Move, Run, is_folder }

with Fs, Disk, Disks, FileInfo, FileControl = FakeDisk.new(), Watch = FakeWatch.new()

const file_names = ["index", "a.map", "b.map", ".tmp"]
const folder_names = ["north/", "south/", "east/", ".stage/"]

// `open_files` are those that are open for writing.
type Tree { names: List<Text> = [], open_files: List<Text> = [] }

// What one call should add to the trace, and the tree that it leaves.
type Expected { action: Action, moves: Set<Move>, found: Set<Text>, after: Tree }

type Export { setup: List<Call>, before: Tree, calls: List<Call>, expected: List<Expected> }

fn is_inside(path: Str) -> Bool { not path.starts_with("../") }

fn is_within(path: Str, top: Str) -> Bool {
  path == top or (is_folder(top) and path.starts_with(top))
}

fn Tree.files(self) -> List<Text> {
  @names.filter(path => is_inside(path) and not is_folder(path))
}

// Returns none if the call that it drew isn't possible here.
fn Tree.draw_call(self, edit rng: random.Rng) -> Call? {
  folders = [copy "", copy "", copy "../"] + @names.filter(is_folder)
  folder = try rng.choice(folders)
  new_folder = folder + try rng.choice(folder_names)
  new_name = folder + try rng.choice(file_names)
  path = rng.choice(@names) else return :create(new_name)
  other = try rng.choice(@names.filter(name => is_folder(name) == is_folder(path)))
  to = if is_folder(path) { new_folder } else { new_name }
  match rng.below(10) {
    0 if not @names.has(new_folder) => :create(new_folder)
    1 | 2 if not @names.has(new_name) => :create(new_name)
    3 | 4 if not is_folder(path) => :write(path, "more")
    5 => :close(try rng.choice(@open_files))
    6 if not @has_contents(path) => :remove(path)
    7 | 8 if not is_within(to, path) and not @has_contents(to) => :rename(path, to)
    9
      if is_inside(path)
        and is_inside(other)
        and not is_within(other, path)
        and not is_within(path, other) => :swap(path, other)
    else => none
  }
}

fn Tree.has_contents(self, top: Str) -> Bool {
  @names.any(path => path != top and is_within(path, top))
}

// Returns where `path` is after the call, or none if it's gone.
fn destination(call: Call, path: Str) -> Text? {
  match call {
    :rename(from, to) | :swap(from, to) if is_within(path, from) => to + path[from.size..]
    :swap(to, from) if is_within(path, from) => to + path[from.size..]
    :remove(gone) | :rename(_, gone) if path == gone => none
    else => path
  }
}

fn Tree.after(self, call: Call) -> Tree {
  var tree = Tree {
    names: @names.filter_map(path => destination(call, path)),
    open_files: @open_files.filter_map(path => destination(call, path)),
  }

  if call is :create(path) { tree.names.push(path) }
  if call is :create(path) | :write(path, _) and not is_folder(path) {
    tree.open_files.push_unique(path)
  }

  if call is :close(path) { tree.open_files.retain(open => open != path) }
  tree
}

fn Tree.expected(self, call: Call) -> Expected? {
  action: Action = match call {
    :create(path) if is_inside(path) => :created(path)
    :write(path, _) if is_inside(path) => :wrote(path)
    :close(path) if is_inside(path) => :closed(path)
    :remove(path) if is_inside(path) => :removed(path)
    :rename(from, to) if is_inside(from) and is_inside(to) => :renamed(from, to)
    :rename(from, _) if is_inside(from) => :moved_out(from)
    :rename(_, to) if is_inside(to) => :moved_in(to)
    :swap(first, second) => :swapped(first, second)
    else => return none
  }

  var expected = Expected { action, moves: Set(), found: Set(), after: @after(call) }
  for from in @names {
    to = destination(call, from) else continue
    if to == from or is_folder(from) { continue }
    if action is :moved_in(top) and is_folder(top) {
      expected.found.add(to)
    } else {
      expected.moves.add(Move { from: if_inside(from), to: if_inside(to) })
    }
  }

  expected
}

fn if_inside(path: Str) -> Text? {
  if is_inside(path) { path } else { none }
}

// Each starts from a job in north/ and an empty south/, after a few drawn changes to those.
fn draw_export(seed: u32, size: Length, opening: [Call] = []) -> Export {
  var rng = random.new(seed), tree = Tree {}
  var setup =
    [Call.create("north/"), :create("south/")] + new_file("north/index") + new_file("north/a.map")
  for call in setup { tree = tree.after(call) }
  for _ in 0..rng.below(12) {
    call = tree.draw_call(edit rng) else continue
    setup.push(call)
    tree = tree.after(call)
  }

  for path in replace(edit tree.open_files, []) { setup.push(:close(path)) }

  var export = Export { setup, before: tree, calls: [], expected: [] }, lookalike: Action? = none
  while export.calls.size < opening.size + size {
    call = copy opening.get(export.calls.size) else tree.draw_call(edit rng) else continue
    if tree.expected(call) is some(expected) {
      if expected.action == lookalike { continue }

      // Linux reports a second write as part of the first, and a swap as these two renames.
      lookalike = match expected.action {
        :wrote(_) => expected.action
        :renamed(from, to) if tree.names.has(to) => :renamed(to, from)
        :moved_in(to) if is_folder(to) and tree.names.has(to) => :moved_out(to)
        else => none
      }

      export.expected.push(expected)
    }

    export.calls.push(call)
    tree = tree.after(call)
  }

  export
}

type Length = Int where 0 <= it <= 40
type Lag = Int where 1 <= it <= 12

// The watcher gets to run after every `lag` calls.
fn Export.run(self, lag: Lag) -> Run {
  var exporter = Exporter(@setup)
  exporter.run(@calls.chunks(lag).map(burst => copy burst))
}

test "a watcher that keeps up records just what was done" (seed: u32, size: Length) {
  export = draw_export(seed, size)
  recorded = export.run(lag: 1).trace
  expect recorded.cut is none and recorded.files_before.sorted() == export.before.files().sorted()
  expect recorded.events.map(event => (copy event.action, Set.of(event.moves), Set.of(event.found)))
    == export.expected.map(step => (copy step.action, copy step.moves, copy step.found))
}

// Returns the ways in which a call may be recorded. Only half of a rename is seen if the other half
// is in a folder that has no watch yet, and a swap is two renames.
fn views_of(done: Action) -> List<List<Action>> {
  match done {
    :renamed(from, to) => [views_of_rename(from, to)]
    :swapped(a, b) => [views_of_rename(a, b) + [copy done], views_of_rename(b, a)]
    else => [[copy done]]
  }
}

fn views_of_rename(from: Str, to: Str) -> List<Action> {
  [:renamed(from, to), :moved_out(from), :moved_in(to)]
}

fn Export.check_events(self, run: Run) {
  done = @expected.flat_map(step => views_of(step.action))
  var at = 0
  for event in run.trace.events {
    skipped = done[at..].find_where(views => views.has(event.action))
    at += 1 + (skipped else panic("{event.action} isn't among {@calls}"))
  }
}

test "one that lags records only what was done, in order, and ends up knowing every file" (
  seed: u32,
  size: Length,
  lag: Lag,
) {
  export = draw_export(seed, size)
  run = export.run(lag)
  export.check_events(run)

  // Half of a swap looks like a file that came and went. Only the survey shows that it's still
  // there.
  swaps_seen = run.trace.events.count(event => event.action is :swapped(_, _))
  if swaps_seen < export.calls.count(call => call is :swap(_, _)) { return }

  var known = history.replay(run.trace)
  known.retain((_, versions) => history.exists_at_end(versions))
  expect Set.of(known.keys()) == run.survey.present
}

// The calls come in drawn bursts, in the middle of the watcher's work.
fn Export.race(self, seed: u32, longest: Lag) -> Run {
  var rng = random.new(seed), exporter = Exporter(@setup), bursts: List<List<Call>> = [[]]
  for call in @calls {
    while rng.below(longest + 1) == 0 { bursts.push([]) }
    bursts[bursts.size - 1].push(call)
  }

  exporter.race(bursts)
}

test "one that's raced records only what was done, in order" (
  seed: u32,
  size: Length,
  pace: u32,
  longest: Lag,
) {
  export = draw_export(seed, size)
  export.check_events(export.race(pace, longest))
}

// Starts from an empty north/.
fn export_of(calls: [Call]) -> Export {
  before = Tree { names: ["north/"] }
  var export = Export { setup: [:create("north/")], before, calls, expected: [] }, tree = before
  for call in calls {
    export.expected.push(tree.expected(call) else panic("it's inside"))
    tree = tree.after(call)
  }

  export
}

// Replaces north/ again and again, each time by a new folder of the same name.
fn restaging(rounds: Int) -> Export {
  var calls = List<Call>()
  for round in 0..rounds {
    calls += [Call.create(".stage/")] + new_file(".stage/index") + new_file(".stage/a.map")
    calls += [Call.rename("north/", ".old{round}/"), :rename(".stage/", "north/")]
  }

  export_of(calls)
}

test "however it's raced, it keeps apart the folders that have had one name" (
  pace: u32,
  longest: Lag,
) {
  export = restaging(rounds: 12)
  run = export.race(pace, longest)
  export.check_events(run)
  expect inspected(run).findings.is_empty()
}

fn inspected(run: Run) -> Inspection {
  inspect(Description.parse("index -> */index\n\{job}/index -> \{job}/*.map"), run)
}

fn is_described(path: Str) -> Bool {
  path.split('/').list() is ["index"] | ["north" | "south" | "east", "index" | "a.map" | "b.map"]
}

// The name was no part of a job before the run, and a file moved on from it.
fn Export.may_be_temporary(self, path: Str) -> Bool {
  (job, some(_)) = path.cut('/') else return false
  if @before.names.has(path) and @before.names.has("{job}/index") { return false }

  var tree = copy @before, places = List<Text>()
  for call in @calls {
    if tree.names.has(path) { places.push_unique(path) }
    tree = tree.after(call)
    places = places.filter_map(place => destination(call, place))
    if places.any(place => place != path and (is_described(place) or not is_inside(place))) {
      return true
    }
  }

  false
}

test "each write to a described name is in a partial write, unless the name is temporary" (
  seed: u32,
  size: Length,
) {
  export = draw_export(seed, size)
  inspection = inspected(export.run(lag: 1))
  for path in inspection.temporary_names { expect export.may_be_temporary(path) }
  for at, step in export.expected {
    :wrote(path) = step.action else continue
    is_reported = inspection.findings.any(finding => {
      finding.problem is :partial_write(named, _) and named == path and covers(finding, at + 1)
    })

    if not inspection.temporary_names.has(path) { expect is_reported == is_described(path) }
  }
}

test "a partial write is of one file, which is open throughout" (seed: u32, size: Length) {
  export = draw_export(seed, size)
  for finding in inspected(export.run(lag: 1)).findings {
    :partial_write(path, _) = finding.problem else continue
    during = export.expected[finding.from - 1..(finding.until else (export.expected.size + 1)) - 1]
    expect during.all(step => step.after.open_files.has(path))
    expect during.any(step => step.action == :wrote(path))
    expect not during[1..].any(step => step.moves.any(moved => moved.to == path))
  }
}

test "however the watcher lags, a file that's written in place and stays is never clean" (
  seed: u32,
  size: Length,
  lag: Lag,
) {
  export = draw_export(seed, size)
  inspection = inspected(export.run(lag))
  for at, call in export.calls {
    if call is :write(path, _)
        and is_described(path)
        and export.calls[at..].all(later => destination(later, path) == path) {
      expect inspection.doubts.has(:unseen(path))
        or inspection.findings.any(
          finding => finding.problem is :partial_write(named, _) and named == path
        )
    }
  }
}

test "nor is one that only ever moves with its folder" (seed: u32, size: Length, lag: Lag) {
  // A new job comes first, as few drawn exporters would make one.
  opening = [Call.create("west/")] + new_file("west/index")
  export = draw_export(seed, size, opening)
  var path = copy "west/index"
  for call in export.calls {
    if call is :rename(from, to) | :swap(from, to) and (from == path or to == path) { return }
    path = destination(call, path) else return
  }

  inspection = inspected(export.run(lag))
  expect not inspection.findings.is_empty()
    or inspection.doubts.any(doubt => doubt is not :no_references)
}

test "following the safer order gives no findings" (seed: u32, size: Length) {
  export = draw_export(seed, size)
  :steps(steps, _) =
    inspected(export.run(lag: 1)).safer_order else panic("these rules have no cycle")
  existing = Set.of(export.before.names.filter(is_inside) + folder_names.map(name => copy name))
    .keys()
    .sorted()
  expect inspected(run_of(existing.join(" "), steps.flat_map(follow).join(";"))).findings.is_empty()
}

// Places that a finished file may pass through.
table Stop     | folder: Str | name: Str {
  matching     | "north/"    | "part#.map"
  hidden       | "north/"    | ".part#"
  new_matching | "stage#/"   | "a.map"
  new_hidden   | ".stage#/"  | "a.map"
}

test "a finished file has no finding, by whatever way it's renamed into place" (
  stops: List<Stop>,
  lag: Lag,
) {
  var path = copy "north/new.map", calls = new_file(path)
  for at, stop in stops.first_items(6) {
    folder = stop.folder.replace("#", "{at}")
    if folder != "north/" { calls.push(:create(folder)) }
    next = folder + stop.name.replace("#", "{at}")
    calls.push(:rename(path, next))
    path = next
  }

  calls.push(:rename(path, "north/a.map"))
  var exporter = Exporter([Call.create("north/")] + new_file("north/index"))
  expect inspected(exporter.run(calls.chunks(lag).map(burst => copy burst))).findings.is_empty()
}

test "a file is only reported as missing if it was" (seed: u32, size: Length) {
  opening = [Call.create("west/")] + new_file("west/a.map") + new_file("west/index")
  export = draw_export(seed, size, opening)
  description = Description.parse(`{job}/index -> {job}/a.map, {job}/*.map`)
  for finding in inspect(description, export.run(lag: 1)).findings {
    :out_of_step(:missing_target, _, targets) = finding.problem else continue
    expect targets.any(target => not export.expected[finding.from - 1].after.names.has(target))
  }
}

test "a folder's events keep its path, whether it's swapped with a new one or goes there and back" (
  are_swaps: List<Bool>,
  pace: u32,
  longest: Lag,
) {
  var calls = List<Call>()
  for at, is_swap in are_swaps.first_items(10) {
    calls.push(:create(".stage/"))
    if is_swap {
      calls += [Call.swap("north/", ".stage/")] + new_file(".stage/{at}")
      calls.push(:rename(".stage/", ".old{at}/"))
    } else {
      calls += [Call.rename("north/", ".stage/"), :rename(".stage/", "north/")]
      calls += new_file("north/{at}")
    }
  }

  export = export_of(calls)
  for event in export.race(pace, longest).trace.events {
    if event.action is :wrote(path) { expect calls.has(:write(path, "data")) }
  }
}

// Each pair of descriptions gives readers the same names, one with an ignore line and one without.
table Ignoring | line: Str                 | jobs: Str       | maps: Str {
  folder       | "ignore north"            | "sout eas"      | "a b"
  folders      | "ignore s*, east"         | "nort"          | "a b"
  contents     | "ignore south/*"          | "nort eas"      | "a b"
  map          | `ignore {job}/b.*`        | "nort sout eas" | "a"
  near_misses  | "ignore nort, a.map, *.m" | "nort sout eas" | "a b"
}

// Returns the rules for the jobs whose names begin with `job`. They require a.map.
fn job_rules(job: Str, maps: Str) -> Text {
  folder = "{job}\{rest}"
  targets = maps.words().map(map => "{folder}/{map}*.map") + ["{folder}/a.map"]
  "index -> {job}*/index\n{folder}/index -> {targets.join(", ")}\n"
}

fn subjects(problem: findings.Problem) -> List<Text> {
  match problem {
    :partial_write(path, _) | :empty_file(path) => [copy path]
    :out_of_step(_, index, targets) => [copy index] + targets.sorted()
  }
}

fn sorted_subjects(inspection: Inspection) -> List<(Int, Int, List<Text>)> {
  inspection.findings
    .map(finding => (Int(finding.from), Int(finding.until else 0), subjects(finding.problem)))
    .sorted()
}

test "an ignored name is judged just as one that no rule matches" (
  seed: u32,
  size: Length,
  lag: Lag,
  ignoring: Ignoring,
) {
  run = draw_export(seed, size).run(lag)
  ignored = inspect(Description.parse(job_rules("", "a b") + ignoring.line), run)
  narrowed = ignoring.jobs.words().map(job => job_rules(job, ignoring.maps)).join("")
  unmatched = inspect(Description.parse(narrowed), run)
  expect sorted_subjects(ignored) == sorted_subjects(unmatched)
  expect ignored.files == unmatched.files and ignored.safer_order == unmatched.safer_order
  expect ignored.doubts == unmatched.doubts
}

test "an ignored name is in no finding, and hides no write to another" (seed: u32, size: Length) {
  export = draw_export(seed, size)
  (pattern, name) = each(("north", "north/"), ("*/a.map", "/a.map"), ("*/index", "/index"))
  inspection = inspect(Description.parse("ignore {pattern}\n{job_rules("", "a b")}"), export.run(1))
  for finding in inspection.findings {
    expect not subjects(finding.problem).any(path => path.contains(name))
  }

  for at, step in export.expected {
    if step.action is :wrote(path) and is_described(path) and not path.contains(name) {
      expect inspection.temporary_names.has(path) or inspection.findings.any(finding => {
        finding.problem is :partial_write(named, _) and named == path and covers(finding, at + 1)
      })
    }
  }
}
