// What a finding says, and the findings that are about a single file.
import ./emptiness { Emptiness }
import ./evidence { Evidence, cite }
import ./history { Histories, Method, Version }
import ./trace { Event, EventNumber, is_write }

pub type Problem =
  | partial_write(path: Text, method: Method)
  | empty_file(path: Text)
  | out_of_step(Mismatch, index: Text, targets: List<Text>)

pub type Mismatch =
  | early_index     // The index was published before the targets were finished.
  | missing_target  // The targets weren't there, though the index was.
  | mixed_versions  // The targets were replaced under an older index.

// The files were unsafe from the event `from` until the event `until`, if any was seen to end that.
pub data Finding { problem: Problem, from: EventNumber, until: EventNumber?, evidence: Evidence }

// The moment just after this event is in the interval.
pub spec fn Finding.covers(self, number: Int) -> Bool {
  @from <= number and not (@until is some(until) and until <= number)
}

// It cites events of this run in their order, which include the ends of its interval.
pub spec fn Finding.is_shown_by(self, events: [Event]) -> Bool {
  @evidence.is_observed_in(events)
    and @evidence.cites(@from)
    and if @until is some(until) { @evidence.cites(until) } else { true }
}

pub spec fn cites_its_write(finding: Finding) -> Bool {
  if finding.problem is :partial_write(path, _) {
    any cited in finding.evidence.citations {
      cited.action is :wrote(written) and written == path and finding.covers(cited.number)
    }
  } else {
    true
  }
}

pub spec fn Finding.reports_write(self, path: Str, number: Int) -> Bool {
  @problem is :partial_write(named, _) and named == path and @covers(number)
}

pub spec fn report_all_writes(findings: [Finding], files: Histories) -> Bool {
  every path, versions in files {
    every number: Int {
      if history.has_write(versions, number) {
        any finding in findings { finding.reports_write(path, number) }
      }
    }
  }
}

// Finds each write to a file under the name that readers use.
pub fn partial_writes(events: [Event], files: Histories) -> List<Finding> {
  proved require history.are_sound(files, events, events.size)
  claim every finding in result { cites_its_write(finding) and finding.is_shown_by(events) }
  claim report_all_writes(result, files)
  claim every finding in result {
    finding.problem is :partial_write(path, _) and files.has(path)
  }

  var findings = List<Finding>()
  for path, versions in files {
    for version in versions {
      if partial_write(events, path, version) is some(finding) { findings.push(finding) }
    }
  }

  findings
}

fn partial_write(events: [Event], path: Str, version: Version) -> Finding? {
  proved require version.is_dated() and version.has_real_writes(events, path, events.size)
  claim (result is not none) == (version.writes is not none)
  claim if result is some(finding) {
    finding.problem is :partial_write(named, _) and named == path
  }

  claim if result is some(finding) { cites_its_write(finding) and finding.is_shown_by(events) }
  claim if result is some(finding) and version.writes is some((first, last)) {
    finding.reports_write(path, first) and finding.reports_write(path, last)
  }

  (first, last) = try version.writes
  until = version.closed else version.end
  numbers = [version.start, first, last] + present([version.opened, until])
  Finding {
    problem: :partial_write(path, version.method),
    from: version.start,
    until,
    evidence: cite(events, numbers),
  }
}

// Finds each empty file that readers could take for the real one. One that stays, under a name that
// never had content, is meant to be empty, as a marker is.
pub fn empty_files(events: [Event], files: Histories, emptiness: Emptiness) -> List<Finding> {
  proved require every _, versions in files { history.are_dated(versions) }
  claim every finding in result {
    finding.problem is :empty_file(path) and files.has(path) and finding.is_shown_by(events)
  }

  var findings = List<Finding>()
  for path, versions in files {
    is_abandoned = versions.last()?.fate == :removed
    first_real = versions.find_where(version => {
      not emptiness.is_empty(path, version) and version.method is not :staged
    })

    last_real = versions.find_last_where(version => not emptiness.is_empty(path, version)) else 0
    for at, version in versions {
      is_misleading = (first_real is some(first) and first < at)
        or at < last_real
        or (is_abandoned and version.method is :created_empty)
      if is_misleading
          and emptiness.is_empty(path, version)
          and version.method is not :existing
          and not version.has_ended_by(version.start) {
        findings.push(Finding {
          problem: :empty_file(path),
          from: version.start,
          until: version.end,
          evidence: cite(
            events,
            [version.start] + present([version.end, version.opened, version.closed]),
          ),
        })
      }
    }
  }

  findings
}

fn present(numbers: [EventNumber?]) -> List<EventNumber> { numbers.filter_map(number => number) }
