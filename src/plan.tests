import ./inspection { inspect }
import ./references { Description }
import ./report
import ./scripted { follow, run_of, trace_of }

fn planned(rules: Str, existing: Str, script: Str) -> Text {
  files = history.replay(trace_of(existing, script))
  match safer_order(files, Description.parse(rules).references(files.keys())) {
    :steps(steps, _) => steps.map(step => "{step.kind.name} {step.paths.join(" ")}").join("; ")
    :cycle(paths) => "cycle {Set.of(paths).keys().sorted().join(" ")}"
  }
}

const job = "index -> *.map"

test "a new export publishes its maps first" {
  expect planned(job, "", "new index; new b.map; new a.map") == "publish a.map b.map; publish index"
}

test "maps with new names go in before the index, and old ones are removed after it" {
  expect planned(job, "index a.map", "remove a.map; rewrite index; new b.map")
    == "publish b.map; publish index; clean_up a.map"
}

test "the indexes above a map that's replaced come down first, from the top" {
  expect planned("list -> index\n{job}", "list index a.map b.map", "rewrite a.map")
    == "take_down list; take_down index; publish a.map; publish index; publish list"
}

test "an export is removed from the top" {
  expect planned(job, "index a.map", "remove a.map; remove index")
    == "clean_up index; clean_up a.map"
}

test "files that are required and missing are added, and other jobs are left alone" {
  expect planned("list -> index\nindex -> a.map\nother -> b.map", "other", "new list")
    == "publish a.map; publish index; publish list"
}

test "an index that's taken down anyway is only listed for next time if it's above one that isn't" {
  rules = "list -> *.job\n\{job}.job -> \{job}*.map"
  existing = "list a.job a.map"
  (script, expected) = each(
    ("rewrite a.map", ""),
    ("rewrite list", ""),
    ("rewrite a.job; remove a.map", ""),
    ("new a2.map", "list a.job"),
    ("rewrite a.map; new b.map; new b.job", "list b.job"),
  )
  inspection = inspect(Description.parse(rules), run_of(existing, script))
  expect to_remove_first(report.text(inspection)).join(" ") == expected
}

test "an index that changed with no event still comes down before its maps are replaced" {
  var run = run_of("index a.map b.map", "rewrite a.map; rewrite b.map")
  run.survey.altered.add("index")
  :steps(steps, _) = inspect(Description.parse(job), run).safer_order else panic("it has no cycle")
  expect steps.flat_map(follow)
    == ["remove index", "publish a.map", "publish b.map", "publish index"]
}

test "a cycle has no safe order" {
  expect planned("a -> b\nb -> a", "", "new a; new b") == "cycle a b"
}

// Three levels of indexes, with targets that are shared, required or both.
table Rules | text: Str {
  starred   | "top -> *.list\n*.list -> *.job\n\{job}.job -> \{job}*.map"
  named     | "top -> a.list, b.job\na.list -> a.job\n\{job}.job -> \{job}.map"
  shared    | "top -> *.job, a.map\na.list -> *.job\n*.job -> *.map, b.map"
}

table File | path: Str {
  top      | "top"
  list     | "a.list"
  a_job    | "a.job"
  b_job    | "b.job"
  a_map    | "a.map"
  b_map    | "b.map"
}

// What an exporter that saves in place does with one file.
data Change { existed: Bool, is_touched: Bool, stays: Bool }

test "the printed order is safe for the next export too, and asks for no more than that takes" (
  rules: Rules,
  changes: [Change; 6],
  changed_unseen: File?,
) {
  var existing = List<Str>(), script = List<Text>()
  for at, change in changes {
    path = File.all[at].path
    if change.existed { existing.push(path) }
    if not change.is_touched { continue }
    script.push(if change.existed { "rewrite {path}" } else { "new {path}" })
    if not change.stays { script.push("remove {path}") }
  }

  description = Description.parse(rules.text)
  var run = run_of(existing.join(" "), script.join(";"))
  if changed_unseen is some(file) { run.survey.altered.add(file.path) }
  first = inspect(description, run)
  :steps(steps, _) = first.safer_order else panic("these rules have no cycle")
  followed = run_of(existing.join(" "), steps.flat_map(follow).join(";"))
  expect inspect(description, followed).findings.is_empty()

  output = followed.survey.present
  needed = to_remove_first(report.text(first))
  expect is_safe_again(description, output, needed, steps)
  for path in needed {
    expect not is_safe_again(description, output, needed.filter(other => other != path), steps)
  }

  expect needed.is_empty() == is_safe_again(description, output, [], steps)
}

fn to_remove_first(printed: Str) -> List<Text> {
  (_, some(rest)) =
    printed.cut_text("If a later export uses these names again, first remove:\n") else return []
  rest.cut_text("\n\n").0.words().map(path => copy path)
}

// Starts from `files`, removes `first`, and takes the steps. What's gone isn't removed again.
fn is_safe_again(description: Description, files: Set<Text>, first: [Text], steps: [Step]) -> Bool {
  var script = List<Text>(), left = copy files
  for step in [Step { kind: :take_down, paths: first }] + steps {
    var paths = List<Text>()
    for path in step.paths {
      if step.kind is :publish or left.has(path) { paths.push(path) }
      left.swap_remove(path)
    }

    script += follow(Step { kind: step.kind, paths })
  }

  inspect(description, run_of(files.keys().join(" "), script.join(";"))).findings.is_empty()
}
