// Puts findings in a form that a test can compare.
import ./findings { Finding, Problem }

// Returns a line for each finding, with its problem, its interval and the events that it cites:
//
//     partial_write a.map overwritten 1..2 #1 #2
//     empty_file index 3.. #3
//     early_index index>a.map,b.map 1..3 #1 #2 #3
pub fn outline(found: [Finding]) -> List<Text> {
  found.map(finding => {
    until = finding.until.map(number => "{number}") else ""
    numbers = finding.evidence.citations.map(cited => "#{cited.number}")
    "{subject(finding.problem)} {finding.from}..{until} {numbers.join(" ")}"
  })
}

fn subject(problem: Problem) -> Text {
  match problem {
    :partial_write(path, method) => "partial_write {path} {method.name}"
    :empty_file(path) => "empty_file {path}"
    :out_of_step(kind, index, targets) => "{kind.name} {index}>{targets.join(",")}"
  }
}

// Returns whether the moment just after this event is in the finding's interval.
pub fn covers(finding: Finding, number: Int) -> Bool {
  finding.from <= number and not (finding.until is some(until) and until <= number)
}
