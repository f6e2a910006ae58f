import ./outlines { covers, outline }
import ./references { Description }
import ./scripted { run_of }

const any_maps = "index -> *.map"
const named_maps = "index -> a.map, b.map"

fn found(rules: Str, existing: Str, script: Str) -> List<Text> {
  run = run_of(existing, script)
  files = history.replay(run.trace)
  outline(mismatches(run, files, Description.parse(rules).references(files.keys())))
}

test "an index that comes after its maps is safe" {
  expect found(each(any_maps, named_maps), "", "put a.map; put b.map; put index").is_empty()
}

test "an index that comes before a map is early until the last map is finished" {
  rules = each(any_maps, named_maps)
  expect found(rules, "", "put index; put a.map; new b.map")
    == ["early_index index>a.map,b.map 1..5 #1 #2 #3 #5"]
  expect found(rules, "", "put a.map; create b.map; put index; write b.map; close b.map")
    == ["early_index index>b.map 3..5 #2 #3 #5"]
  expect found(rules, "index a.map b.map", "put index; put a.map")
    == ["early_index index>a.map 1..2 #1 #2"]
}

test "a new map may belong to the next version of the index, unless it's named outright" {
  script = "put a.map; put index; put b.map; put index"
  expect found(any_maps, "", script).is_empty()
  expect found(named_maps, "", script) == ["early_index index>b.map 2..3 #2 #3"]
  expect found(any_maps, "", "put a.map; put index; put b.map; overflow; put index").is_empty()
}

test "a map that's named outright and never comes is missing" {
  expect found(named_maps, "", "put a.map; put index") == ["missing_target index>b.map 2.. #2"]
  expect found(named_maps, "index", "put a.map").is_empty()  // It was broken before the run.
}

test "removing a map before its index leaves it missing" {
  expect found(any_maps, "index a.map b.map", "remove a.map; remove b.map; put c.map; put index")
    == ["missing_target index>a.map,b.map 1..4 #1 #2 #4"]
  expect found(any_maps, "", "put a.map; put index; remove a.map")
    == ["missing_target index>a.map 3.. #2 #3"]
}

test "old maps may be cleared away after the new index" {
  script = "put b.map; put index; remove a.map; put a.map; put index; remove b.map"
  expect found(any_maps, "index a.map", script).is_empty()
  expect found(any_maps, "index a.map", "remove index; remove a.map").is_empty()
}

test "separate gaps are separate findings" {
  expect found(any_maps, "index a.map b.map", "remove a.map; put a.map; remove b.map; put b.map")
    == [
      "missing_target index>a.map 1..2 #1 #2",
      "missing_target index>b.map 3..4 #3 #4",
      "mixed_versions index>a.map,b.map 2..4 #2 #4",
    ]
}

test "replacing a map under the old index mixes two exports" {
  rules = each(any_maps, named_maps)
  existing = "index a.map b.map"
  expect found(rules, existing, "put a.map; put b.map; put index")
    == ["mixed_versions index>a.map,b.map 1..3 #1 #2 #3"]
  expect found(rules, existing, "put a.map; put b.map")
    == ["mixed_versions index>a.map,b.map 1..2 #1 #2"]
  expect found(rules, existing, "put a.map").is_empty()
  expect found(rules, existing, "remove index; put a.map; put b.map; put index").is_empty()
}

test "a scratch file that comes and goes after the index isn't awaited" {
  expect found(any_maps, "", "put a.map; put index; put x.map; remove x.map").is_empty()
}

test "files that move with their folder change at the same moment" {
  script = "create t/; put t/index; put t/a.map; rename job/ old/; rename t/ job/"
  expect found("job/index -> job/*.map", "job/ job/index job/a.map", script).is_empty()
}

test "each job and each level of references is judged by itself" {
  rules = "list -> */index\n\{job}/index -> \{job}/*.map"
  expect found(rules, "a/ b/", "put a/1.map; put a/index; put b/1.map; put list; put b/index")
    == ["early_index list>b/index 4..5 #4 #5"]
}

test "an index that was only listed has no known place in the order" {
  expect found("job/index -> *.map", "", "create job/ index; put a.map").is_empty()
}

test "an older map that stays is listed too, so replacing it is a mix" {
  expect found(any_maps, "index a.map", "put index; put a.map; put index")
    == ["mixed_versions index>a.map 2..3 #1 #2 #3"]
}

test "the last index waits for the last save of a map" {
  expect found(any_maps, "", "put index; put a.map; put a.map")
    == ["early_index index>a.map 1..3 #1 #3"]
}

test "a recording that was cut short doesn't show that a map never came" {
  expect found(named_maps, "", "put a.map; put index; overflow").is_empty()
}

test "each round of replacements under an unchanged index is judged" {
  expect found(any_maps, "index a.map b.map", "put a.map; put b.map; put b.map; put a.map") == [
    "mixed_versions index>a.map,b.map 1..2 #1 #2",
    "mixed_versions index>b.map,a.map 3..4 #3 #4",
  ]
  expect found("index -> m/*", "index m/ m/a m/b n/ n/a n/b", "swap n/ m/; put m/a; put m/b")
    == ["mixed_versions index>m/a,m/b 2..3 #2 #3"]
}

// The ways to bring all the maps to their next edition, as the maps that each event replaces.
table Round | steps: Str {
  at_once   | "abc"
  forward   | "a b c"
  backward  | "c b a"
  rotated   | "b c a"
}

test "under an unchanged index, there's a mix just while the maps' editions differ" (
  rounds: List<Round>,
) {
  steps = rounds.flat_map(round => round.steps.words().map(step => copy step))
  script = steps.map(step => if step == "abc" { copy "swap n/ m/" } else { "put m/{step}" })
  run = run_of("index m/ m/a m/b m/c n/ n/a n/b n/c", script.join(";"))
  files = history.replay(run.trace)
  rules = Description.parse(each("index -> m/*", "index -> m/a, m/b, m/c"))
  reported = mismatches(run, files, rules.references(files.keys()))
  for number in 0..=steps.size {
    editions = ["a", "b", "c"].map(map => steps[..number].count(step => step.contains(map)))
    expect reported.any(finding => covers(finding, number)) == (Set.of(editions).size > 1)
  }
}

const either_map = `{job}-*.xml -> {job}.map`

test "an index whose name can be read in two ways needs one reading's target at every moment" {
  expect found(either_map, "a.map a-b.map", "put a-b-1.xml; remove a-b.map; remove a.map")
    == ["missing_target a-b-1.xml>a.map 3.. #1 #3"]
  expect found(either_map, "a.map a-b.map", "remove a.map; remove a-b.map; put a-b-1.xml")
    == ["missing_target a-b-1.xml>a.map 3.. #3"]
  expect found(either_map, "", "put a-b-1.xml; put a-b.map; put a.map; put a-b-1.xml")
    == ["early_index a-b-1.xml>a-b.map 1..2 #1 #2"]
  expect found(either_map, "a.map", "put a-b-1.xml; put a-b.map; remove a.map; put a-b-1.xml")
    .is_empty()
}
