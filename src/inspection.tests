import ./outlines { covers, outline }
import ./scripted { follow, run_of }
import ./trace { Ending }

const job = "index -> *.map"

fn inspected(rules: Str, existing: Str, script: Str, ending: Ending = :exited(0)) -> Inspection {
  inspect(Description.parse(rules), Run { ..run_of(existing, script), ending })
}

fn found(rules: Str, existing: Str, script: Str) -> List<Text> {
  outline(inspected(rules, existing, script).findings)
}

// Checks that there's no finding, and that the only doubt is about these temporary names.
fn expect_temporary(inspection: Inspection, names: Str) {
  expect inspection.findings.is_empty()
  expect inspection.doubts == [:temporary(names.words().map(name => copy name))]
}

test "a write under a described name is a partial write until the close" {
  expect found(job, "", "new a.map") == ["partial_write a.map created_in_place 1..3 #1 #2 #3"]
  expect found(job, "index", "new log; rewrite index")
    == ["partial_write index overwritten 4..5 #4 #5"]
  expect found(job, "index", "write index") == ["partial_write index overwritten 1.. #1"]
}

test "a file that's renamed before its last write is unsafe from the rename" {
  expect found(job, "", "create t; write t; rename t index; write index; close index")
    == ["partial_write index renamed_early 3..5 #1 #3 #4 #5"]
}

test "a finished file that's put in place is clean" {
  script = each(
    "publish index",
    "create t; write t; rename t index; close index",
    "rename ../t index",
    "new t; remove index; create index; remove t",
  )
  expect inspected(job, "index a.map", "publish b.map; {script}").verdict() == :clean
}

test "an overflow is never clean, and keeps what was found before it" {
  expect inspected(job, "", "publish a.map; publish index; overflow").verdict() == :inconclusive
  overflowed = inspected(job, "", "new index; overflow")
  expect overflowed.verdict() == :unsafe and overflowed.doubts == [:cut_short(:overflow)]
}

test "a failed export is never clean" {
  ending = each(Ending.exited(1), :killed(9), :interrupted(:int))
  expect inspected(job, "", "publish a.map; publish index", ending).verdict() == :inconclusive
}

test "a described file that was saved before its folder was watched is a doubt" {
  rules = "job/index -> job/*.map"
  expect inspected(rules, "", "create job/ a.map; publish job/index").doubts
    == [:unseen("job/a.map")]
  expect inspected(rules, "", "create t/ a.map; new t/index; rename t/ job/").verdict() == :clean
}

test "a disk that doesn't agree with the events is a doubt" {
  var run = run_of("index a.map b.map", "publish index")
  run.survey.present.swap_remove("a.map")
  run.survey.altered.add("b.map")
  run.survey.present.add("c.map")
  expect inspect(Description.parse(job), run).doubts
    == [:unexplained("c.map"), :unexplained("a.map"), :unexplained("b.map")]
}

test "a run that checks nothing isn't clean" {
  expect inspected(job, "index a.map", "new log").doubts == [:no_references]
  mistyped = inspected("indx -> *.map", "", "publish index; publish a.map")
  expect mistyped.doubts == [:no_references] and mistyped.unmatched_patterns == ["indx"]
}

test "a temporary name that matches a rule isn't a partial write" {
  (existing, saves) =
    each(("", "new a.tmp"), ("", "new a.tmp; rewrite a.tmp"), ("a.tmp", "rewrite a.tmp"))
  inspection = inspected("index -> *", existing, "{saves}; rename a.tmp a; publish index")
  expect_temporary(inspection, "a.tmp")
}

test "nor is anything in a temporary folder that matches one" {
  script = "create t/; new t/index; new t/a.map; rename t/ job/"
  expect_temporary(inspected(jobs, "", script), "t/a.map t/index")
  expect inspected("{jobs}\nignore t", "", script).verdict() == :clean
}

test "nor is one that's renamed into place by way of a name that readers pass over" {
  script = "new a.part; rename a.part .ready; rename .ready a; publish index"
  expect_temporary(inspected("index -> *", "", script), "a.part")
  by_folder = "create t/; new t/index; new t/a.map; rename t/ .ready/; rename .ready/ job/"
  expect_temporary(inspected(jobs, "", by_folder), "t/a.map t/index")
}

test "nor is a temporary file whose rename was lost" {
  expect found("index -> *", "", "new a.tmp; overflow; rename a.tmp a").is_empty()
  expect found("index -> *", "", "new a.tmp; rename a.tmp unwatched/a; create job/ a").is_empty()
}

test "a file that's left under its temporary name is a partial write" {
  expect found("index -> *", "", "new t; rename t a; new t; publish index")
    == ["partial_write t created_in_place 5..7 #5 #6 #7"]
}

test "a hidden name excuses nothing if the file goes no further, or only goes back" {
  ending = each("", "remove .x", "publish .x; rename .x b.map", "rename .x a.map", "overflow")
  expect found(job, "", "new a.map; rename a.map .x; {ending}")
    == ["partial_write a.map created_in_place 1..3 #1 #2 #3"]
}

test "moving a file aside doesn't excuse writing it in place" {
  partial = [copy "partial_write index created_in_place 1..3 #1 #2 #3"]
  expect found("index -> *", "", "new index; rename index backup") == partial
  expect found("i* -> *.map", "", "new index; rename index {each("backup", "../backup")}")
    == partial
}

const jobs = `{job}/index -> {job}/*.map`
const north = "north/ north/index north/a.map"

test "renaming a job's folder afterward doesn't excuse what was done in it" {
  (script, expected) = each(
    ("rewrite north/index", "partial_write north/index overwritten 1..2 #1 #2"),
    ("new north/b.map", "partial_write north/b.map created_in_place 1..3 #1 #2 #3"),
    (
      "remove north/index; new north/index",
      "partial_write north/index created_in_place 2..4 #2 #3 #4",
    ),
    (
      "publish north/a.map; publish north/index",
      "mixed_versions north/index>north/a.map 4..8 #4 #8",
    ),
  )
  expect found(jobs, north, "{script}; rename north/ north-done/") == [copy expected]
}

test "nor does renaming an old index, or a file that one refers to" {
  expect found("*.xml -> *.map", "a.xml", "rewrite a.xml; rename a.xml b.xml")
    == ["partial_write a.xml overwritten 1..2 #1 #2"]
  expect found(job, "index a.map", "rewrite a.map; remove index; rename a.map b.map")[0]
    == "partial_write a.map overwritten 1..2 #1 #2"
}

test "a job that's in use can be renamed, and can hold a temporary file" {
  script = "new north/t.map; rename north/t.map north/b.map; publish north/index"
  expect_temporary(inspected(jobs, north, "{script}; rename north/ north-done/"), "north/t.map")
}

test "a temporary name that readers may have used is a doubt, and not a finding" {
  script = each(
    "new a.map; publish index; rename a.map b.map; publish index",
    "publish a.map; publish index; rename a.map b.map; publish index",
    "publish a.map; rewrite a.map; rename a.map b.map; publish index",
    "create logs/; new a.map; rename a.map .x; rename .x ../x; publish b.map; publish index",
    "new a.map; rename a.map old.map; publish a.map; publish index",
    "new a.map; rename a.map ../a.map; create logs/ today; publish b.map; publish index",
  )
  expect_temporary(inspected(job, "", script), "a.map")
}

test "so is a job that's published, changed and renamed in one run" {
  change = each("rewrite", "publish")
  script = "create .t/; new .t/index; rename .t/ a/; {change} a/index; rename a/ b/"
  expect_temporary(inspected(jobs, "", script), "a/index")
}

test "a temporary name that's used again between indexes is no finding" {
  script = "new t; rename t a; create t; write t; publish index; close t; rename t b; publish index"
  expect_temporary(inspected("index -> *", "index", script), "t")
}

test "an empty file is unsafe until it's replaced, filled or removed" {
  (script, interval) = each(
    ("create index; close index; publish a.map; publish index", "1..10 #1 #2 #10"),
    ("create index; close index; remove index; publish index", "1..3 #1 #2 #3"),
    ("create index; close index; remove index; create index", "1..3 #1 #2 #3"),
    ("create index; close index; remove index", "1..3 #1 #2 #3"),
    ("create t; close t; rename t index; publish index", "3..7 #3 #7"),
    ("create t; rename t index; close index; publish index", "2..7 #1 #2 #3 #7"),
  )
  expect found(job, "", script) == ["empty_file index {interval}"]
  expect found(job, "", "create index; close index; rewrite index")
    == ["empty_file index 1..3 #1 #2 #3", "partial_write index overwritten 3..4 #3 #4"]
}

test "an empty file under a name that had content is unsafe until it goes" {
  (existing, real, script, interval) = each(
    ("index", "", "create t; close t; rename t index", "3.. #3"),
    ("index", "", "create t; close t; rename t index; overflow; publish index", "3.. #3"),
    ("index", "", "create t; close t; rename t index; rename index .old", "3..4 #3 #4"),
    ("index", "", "remove index; create index; close index", "2.. #2 #3"),
    ("", "publish index", "create t; close t; rename t index; remove index", "7..8 #7 #8"),
  )
  expect found(job, existing, "{real}; {script}") == ["empty_file index {interval}"]
}

test "a file that's empty on disk after an overflow may have been full until then" {
  var run = run_of("index", "publish index; overflow")
  run.survey.empty.add("index")
  expect inspect(Description.parse(job), run).findings.is_empty()
}

test "content at the end shows that a file with no write wasn't empty, and so does another name" {
  (rest, needs_link) =
    each(("", false), ("rename index .kept", false), ("rewrite index", true), ("overflow", true))
  var run = run_of("index", "create t; close t; rename t index; {rest}")
  run.survey.filled = run.survey.present
  is_hard_linked = each(true, false)
  if is_hard_linked { run.survey.hard_linked = run.survey.present }

  reported = inspect(Description.parse(job), run).findings
  expect reported.any(finding => finding.problem is :empty_file(_))
    == (needs_link and not is_hard_linked)
}

test "a marker, a link and an empty temporary file are clean" {
  script = each(
    "create index; close index",
    "create index; close index; remove index; create index; close index",
    "create index; remove index; create index",
    "create t; close t; rewrite t; rename t index; publish index",
  )
  expect inspected(job, "", "publish a.map; {script}").verdict() == :clean
}

test "an empty temporary file that matches a rule is no finding" {
  script = "create t.map; close t.map; rewrite t.map; rename t.map b.map; publish index"
  expect_temporary(inspected(job, "", "publish a.map; {script}"), "t.map")
  expect found(job, "", "{script}; create t.map; close t.map; publish index").is_empty()
}

test "a file that's replaced before any write or close is a doubt" {
  inspection = inspected(job, "", "create index; publish a.map; publish index")
  expect inspection.findings.is_empty() and inspection.doubts == [:maybe_empty("index")]
}

test "so it is if what replaces it only turns out to be empty at the end" {
  var run = run_of("a.map", "create index; rename ../t index")
  run.survey.empty.add("index")
  expect inspect(Description.parse(job), run).doubts == [:maybe_empty("index")]
}

test "a swap excuses the folder that comes, and not the one that was in use" {
  swap = each("swap next/ north/", "swap north/ next/")
  expect found(jobs, "{north} next/", "new north/b.map; new next/index; {swap}")
    == ["partial_write north/b.map created_in_place 1..3 #1 #2 #3"]
}

test "neither a temporary index nor what a swap leaves behind makes a finding" {
  script = "new next/a.map; new next/index; swap next/ north/; publish list"
  inspection = inspected("list -> */index\n{jobs}", "{north} next/", script)
  expect_temporary(inspection, "next/a.map next/index")
}

test "the order in a staging folder doesn't matter, even if a swap leaves the old job there" {
  script = "new next/index; new next/a.map; swap next/ north/"
  inspection = inspected(`{job}/index -> {job}/a.map`, "{north} next/", script)
  expect_temporary(inspection, "next/a.map next/index")
}

test "a required map that's later renamed is a doubt, and wasn't missing" {
  rules = `{job}.xml -> {job}.map`
  renaming = "remove a.xml; rename a.map b.map; publish b.xml"
  expect_temporary(inspected(rules, "", "publish a.map; publish a.xml; {renaming}"), "a.map")
  expect found(rules, "", "publish a.xml; publish a.map; {renaming}")
    == ["early_index a.xml>a.map 4..8 #4 #8"]
  expect inspected(rules, "", "create a.map; publish a.xml; rewrite a.map; {renaming}").doubts
    == [:temporary(["a.map"])]
}

test "a target with no star has to exist, however its index's name can be read" {
  target = each("boundary.shp", `{job}.shp`)
  script = "publish a.map; publish north-2027-01.xml"
  expect inspected("\{job}-*.xml -> *.map, {target}", "", script).verdict() == :unsafe
}

test "a required map that's on disk with no event is a doubt, and isn't missing" {
  var run = run_of("", "publish index")
  run.survey.present.add("a.map")
  inspection = inspect(Description.parse("index -> a.map"), run)
  expect inspection.findings.is_empty() and inspection.doubts == [:unexplained("a.map")]
}

test "what's seen in a folder that's also been a link is still judged, but isn't missing" {
  script = "remove m/a; publish index; publish m/a; publish m/b"
  run = Run { ..run_of("index m/ m/a", script), symlinked_folders: Set.of([copy "m/"]) }
  inspection = inspect(Description.parse("index -> m/a, m/*, m/c"), run)
  expect inspection.findings.map(finding => copy finding.problem)
    == [:out_of_step(:early_index, "index", ["m/a", "m/b"])]
  expect inspection.doubts == [:symlink("m/")]
}

// The tests below generate exporters, and compare the findings with a plain model of the folder.

table Name  | path: Str | is_described: Bool = true {
  list      | "list"
  index     | "index"
  a         | "a.map"
  b         | "b.map"
  temporary | "tmp"     | false
}

table Rules | text: Str {
  starred   | "list -> i*\nindex -> *.map"
  named     | "list -> index\nindex -> a.map, b.map"
  both      | "list -> index, b.map\nindex -> *.map, a.map"
}

type Act =
  | create(Name)
  | write(Name)
  | close(Name)
  | remove(Name)
  | rename(Name, Name)
  | move_in(Name)

// `moments[n]` is the names that exist after event n.
type Model {
  existing: Text,
  script: List<Text> = [],
  actions: List<trace.Action> = [],
  moments: List<Set<Text>>,
}

fn model(existing: [Name], acts: [Act]) -> Model {
  var names = Set.of(existing.map(name => copy name.path))
  var result = Model { existing: names.keys().join(" "), moments: [names] }
  for act in acts {
    (step, action): (Text, trace.Action) = match act {
      :create(name) if not names.has(name.path) => ("create {name.path}", :created(name.path))
      :write(name) if names.has(name.path) => ("write {name.path}", :wrote(name.path))
      :close(name) if names.has(name.path) => ("close {name.path}", :closed(name.path))
      :remove(name) if names.has(name.path) => ("remove {name.path}", :removed(name.path))
      :rename(from, to) if names.has(from.path) and from != to =>
        ("rename {from.path} {to.path}", :renamed(from.path, to.path))
      :move_in(name) => ("rename ../new {name.path}", :moved_in(name.path))
      else => continue
    }

    // The kernel would merge these writes, and would report a swap as these two renames.
    if action is :wrote(_) and result.actions.last() == action { continue }
    if action is :renamed(from, to)
        and result.actions.last() == :renamed(to, from)
        and result.moments[result.moments.size - 2].has(from) {
      continue
    }

    if action is :removed(gone) | :renamed(gone, _) { names.swap_remove(gone) }
    if action is :created(added) | :moved_in(added) | :renamed(_, added) { names.add(added) }
    result.script.push(step)
    result.actions.push(action)
    result.moments.push(names)
  }

  result
}

fn Model.inspected(self, rules: Rules) -> Inspection {
  inspected(rules.text, @existing, @script.join(";"))
}

test "findings cite real events in order, which include the ends of the interval" (
  rules: Rules,
  existing: List<Name>,
  acts: List<Act>,
) {
  exporter = model(existing, acts)
  for finding in exporter.inspected(rules).findings {
    numbers = finding.evidence.citations.map(cited => cited.number)
    expect numbers.is_sorted() and Set.of(numbers).size == numbers.size
    for cited in finding.evidence.citations {
      expect cited.action == exporter.actions[cited.number - 1]
    }

    expect numbers.has(finding.from)
    if finding.until is some(until) { expect numbers.has(until) and finding.from < until }
  }
}

test "the partial writes are just the writes to described names" (
  existing: List<Name>,
  acts: List<Act>,
) {
  exporter = model(existing, acts)
  reported = exporter.inspected(:named).findings
  for at, action in exporter.actions {
    :wrote(path) = action else continue
    is_reported = reported.any(
      finding => finding.problem is :partial_write(named, _)
        and named == path
        and covers(finding, at + 1)
    )
    expect is_reported == (path != "tmp")
  }

  for finding in reported {
    if finding.problem is :partial_write(path, _) {
      expect finding.evidence.citations.any(cited => cited.action == :wrote(path))
    }
  }
}

test "each moment at which the exporter left a named target missing is in a finding" (
  existing: List<Name>,
  acts: List<Act>,
) {
  exporter = model(existing, acts)
  reported = exporter.inspected(:named).findings
  for (index, target) in [("list", "index"), ("index", "a.map"), ("index", "b.map")] {
    is_broken = exporter.moments.map(names => names.has(index) and not names.has(target))
    for number in 1..is_broken.size {
      was_always_broken = is_broken[..number].all(broken => broken)
      if is_broken[number] and not was_always_broken {
        expect reported.any(finding => covers(finding, number))
      }

      for finding in reported {
        if finding.problem is :out_of_step(:missing_target, named, targets)
            and named == index
            and targets == [target]
            and covers(finding, number) {
          expect is_broken[number]
        }
      }
    }
  }
}

test "an exporter that only renames finished files has no partial write, whatever its names" (
  saves: List<(Bool, Name, Bool)>,
  at: Size,
) {
  script = saves.map(((is_hidden, name, closes_first)) => {
    temporary = if is_hidden { ".tmp" } else { "part" }
    ending = if closes_first {
      "close {temporary}; rename {temporary} {name.path}"
    } else {
      "rename {temporary} {name.path}; close {name.path}"
    }

    "create {temporary}; write {temporary}; {ending}"
  })

  steps = script.join(";").split(';').map(step => copy step)
  overflow_at = at % (steps.size + 2)
  cut = if overflow_at > steps.size {
    steps
  } else {
    steps[..overflow_at] + [copy "overflow"] + steps[overflow_at..]
  }

  expect not inspected("index -> *", "", cut.join(";")).findings
    .any(finding => finding.problem is :partial_write(_, _))
}

test "no exporter is clean if the queue overflows at any point" (
  rules: Rules,
  existing: List<Name>,
  acts: List<Act>,
  at: Size,
) {
  var exporter = model(existing, acts)
  exporter.script.insert(at % (exporter.script.size + 1), "overflow")
  expect exporter.inspected(rules).verdict() != :clean
}

test "following the safer order makes the same changes with no findings" (
  rules: Rules,
  existing: List<Name>,
  acts: List<Act>,
) {
  exporter = model(existing, acts)
  first = exporter.inspected(rules)
  :steps(steps, _) = first.safer_order else panic("these rules have no cycle")
  second = inspected(rules.text, exporter.existing, steps.flat_map(follow).join(";"))
  expect second.findings.is_empty()

  for path, versions in first.files {
    redone = history.versions_of(second.files, path)
    if history.exists_at_end(versions) {
      expect history.exists_at_end(redone)
      if history.is_changed(versions) { expect history.is_changed(redone) }
    } else if rules is :starred {
      expect not history.exists_at_end(redone)
    }
  }
}

test "an index with three readings is reported while it has no target, and its safer order has one" (
  existing: List<Name>,
  acts: List<Act>,
) {
  exporter = model(existing, acts)
  rules = `{job}-*.xml -> {job}.map`
  first =
    inspected(rules, with_readings(exporter.existing), with_readings(exporter.script.join(";")))
  is_broken = exporter.moments.map(names => {
    names.has("index") and not ["a.map", "b.map", "list"].any(name => names.has(name))
  })

  for number in 1..is_broken.size {
    if is_broken[number] and is_broken[..number].has(false) and first.temporary_names.is_empty() {
      expect first.findings.any(finding => covers(finding, number))
    }
  }

  :steps(steps, _) = first.safer_order else panic("this rule has no cycle")
  script = steps.flat_map(follow).join(";")
  expect inspected(rules, with_readings(exporter.existing), script).findings.is_empty()
}

// Renames the model's files, so that the job in its index's name may be a, a-b or a-b-c.
fn with_readings(names: Str) -> Text {
  names.replace("index", "a-b-c-1.xml").replace("b.map", "a-b.map").replace("list", "a-b-c.map")
}

test "the safer order brings back a target for an index that lost both of its readings'" {
  script = "publish a-b-1.xml; remove a.map; remove a-b.map"
  :steps(steps, _) = inspected(`{job}-*.xml -> {job}.map`, "a.map a-b.map", script).safer_order
    else panic("this rule has no cycle")
  expect steps.flat_map(follow) == ["publish a.map", "publish a-b-1.xml", "remove a-b.map"]
}
