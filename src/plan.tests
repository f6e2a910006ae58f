import ./references { Description }
import ./scripted { trace_of }

fn planned(rules: Str, existing: Str, script: Str) -> Text {
  files = history.replay(trace_of(existing, script))
  match safer_order(files, Description.parse(rules).references(files.keys())) {
    :steps(steps) => steps.map(step => "{step.kind.name} {step.paths.join(" ")}").join("; ")
    :cycle(paths) => "cycle {Set.of(paths).keys().sorted().join(" ")}"
  }
}

const job = "index -> *.map"

test "a new export publishes its maps first" {
  expect planned(job, "", "new index; new b.map; new a.map") == "publish a.map b.map; publish index"
}

test "maps with new names go in before the index, and old ones are removed after it" {
  expect planned(job, "index a.map", "remove a.map; rewrite index; new b.map")
    == "publish b.map; publish index; clean_up a.map"
}

test "the indexes above a map that's replaced come down first, from the top" {
  expect planned("list -> index\n{job}", "list index a.map b.map", "rewrite a.map")
    == "take_down list; take_down index; publish a.map; publish index; publish list"
}

test "an export is removed from the top" {
  expect planned(job, "index a.map", "remove a.map; remove index")
    == "clean_up index; clean_up a.map"
}

test "files that are required and missing are added, and other jobs are left alone" {
  expect planned("list -> index\nindex -> a.map\nother -> b.map", "other", "new list")
    == "publish a.map; publish index; publish list"
}

test "a cycle has no safe order" {
  expect planned("a -> b\nb -> a", "", "new a; new b") == "cycle a b"
}
