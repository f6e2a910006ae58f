import ./findings { Problem }
import ./scripted { run_of }

const job = "index -> *.map"

fn inspected(rules: Str, existing: Str, script: Str, ending: Ending = :exited(0)) -> Inspection {
  inspect(Description.parse(rules), Run { ..run_of(existing, script), ending })
}

// Returns each finding's problem, its interval and the numbers of its events.
fn found(rules: Str, existing: Str, script: Str) -> List<(Problem, Text)> {
  inspected(rules, existing, script).findings.map(finding => {
    until = finding.until.map(number => "{number}") else ""
    numbers = finding.evidence.citations.map(cited => "#{cited.number}")
    (copy finding.problem, "{finding.from}..{until} {numbers.join(" ")}")
  })
}

test "a write under a described name is a partial write until the close" {
  expect found(job, "", "new a.map")
    == [(:partial_write("a.map", :created_in_place), "1..3 #1 #2 #3")]
  expect found(job, "index", "new log; rewrite index")
    == [(:partial_write("index", :overwritten), "4..5 #4 #5")]
  expect found(job, "index", "write index") == [(:partial_write("index", :overwritten), "1.. #1")]
}

test "a file that's renamed before its last write is unsafe from the rename" {
  expect found(job, "", "create t; write t; rename t index; write index; close index")
    == [(:partial_write("index", :renamed_early), "3..5 #1 #3 #4 #5")]
}

test "a finished file that's put in place is clean" {
  script = each(
    "publish index",
    "create t; write t; rename t index; close index",
    "rename ../t index",
    "new t; remove index; create index; remove t",
  )
  expect inspected(job, "index a.map", "publish b.map; {script}").verdict() == :clean
}

test "an overflow is never clean, and keeps what was found before it" {
  expect inspected(job, "", "publish a.map; publish index; overflow").verdict() == :inconclusive
  overflowed = inspected(job, "", "new index; overflow")
  expect overflowed.verdict() == :unsafe and overflowed.doubts == [:cut_short(:overflow)]
}

test "a failed export is never clean" {
  ending = each(Ending.exited(1), :killed(9), :interrupted(:int))
  expect inspected(job, "", "publish a.map; publish index", ending).verdict() == :inconclusive
}

test "a described file that was saved before its folder was watched is a doubt" {
  rules = "job/index -> job/*.map"
  expect inspected(rules, "", "create job/ a.map; publish job/index").doubts
    == [:unseen("job/a.map")]
  expect inspected(rules, "", "create t/ a.map; new t/index; rename t/ job/").verdict() == :clean
}

test "a disk that doesn't agree with the events is a doubt" {
  var run = run_of("index a.map b.map", "publish index")
  run.survey.present.swap_remove("a.map")
  run.survey.altered.add("b.map")
  run.survey.present.add("c.map")
  expect inspect(Description.parse(job), run).doubts
    == [:unexplained("c.map"), :unexplained("a.map"), :unexplained("b.map")]
}

test "a run that checks nothing isn't clean" {
  expect inspected(job, "index a.map", "new log").doubts == [:no_references]
  mistyped = inspected("indx -> *.map", "", "publish index; publish a.map")
  expect mistyped.doubts == [:no_references] and mistyped.unmatched_patterns == ["indx"]
}

test "a temporary name that matches a rule isn't a partial write" {
  (existing, saves) =
    each(("", "new a.tmp"), ("", "new a.tmp; rewrite a.tmp"), ("a.tmp", "rewrite a.tmp"))
  inspection = inspected("index -> *", existing, "{saves}; rename a.tmp a; publish index")
  expect inspection.verdict() == :clean and inspection.temporary_names == ["a.tmp"]
}

test "nor is anything in a temporary folder that matches one" {
  script = "create t/; new t/index; new t/a.map; rename t/ job/"
  expect inspected(`{job}/index -> {job}/*.map`, "", script).verdict() == :clean
}

test "nor is a temporary file whose rename was lost" {
  expect found("index -> *", "", "new a.tmp; overflow; rename a.tmp a").is_empty()
  expect found("index -> *", "", "new a.tmp; rename a.tmp unwatched/a; create job/ a").is_empty()
}

test "a file that's left under its temporary name is a partial write" {
  expect found("index -> *", "", "new t; rename t a; new t; publish index")
    == [(:partial_write("t", :created_in_place), "5..7 #5 #6 #7")]
}

test "moving a file aside doesn't excuse writing it in place" {
  partial = [(Problem.partial_write("index", :created_in_place), copy "1..3 #1 #2 #3")]
  expect found("index -> *", "", "new index; rename index backup") == partial
  expect found("i* -> *.map", "", "new index; rename index {each("backup", "../backup")}")
    == partial
}
