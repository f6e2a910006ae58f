// Finds the intervals in which a reader could have found the files broken.
import ./evidence { Evidence, cite }
import ./history { Histories, Method, Version }
import ./trace { Event, EventNumber }

pub type Problem = partial_write(path: Text, method: Method)

// The files were unsafe from the event `from` until the event `until`, if any was seen to end that.
pub data Finding { problem: Problem, from: EventNumber, until: EventNumber?, evidence: Evidence }

// Finds each write to a file under the name that readers use.
pub fn partial_writes(events: [Event], files: Histories) -> List<Finding> {
  var findings = List<Finding>()
  for path, versions in files {
    for version in versions {
      if partial_write(events, path, version) is some(finding) { findings.push(finding) }
    }
  }

  findings
}

fn partial_write(events: [Event], path: Str, version: Version) -> Finding? {
  (first, last) = try version.writes
  until = version.closed else version.end
  numbers = [version.start, first, last] + present([version.opened, until])
  Finding {
    problem: :partial_write(path, version.method),
    from: version.start,
    until,
    evidence: cite(events, numbers),
  }
}

fn present(numbers: [EventNumber?]) -> List<EventNumber> { numbers.filter_map(number => number) }
