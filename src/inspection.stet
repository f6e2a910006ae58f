// Judges a run.
import ./findings { Finding }
import ./history { Histories }
import ./references { Description }
import ./trace { Cut, Ending, Run }

pub data Inspection {
  // The files that the description covers.
  files: Histories,
  findings: List<Finding>,
  doubts: List<Doubt>,
}

// A reason why there may be more to find than was found.
pub type Doubt = cut_short(Cut) | exporter_failed(Ending)

pub table Verdict | exit_code: u8 {
  clean           | 0
  unsafe          | 1
  inconclusive    | 3
}

pub fn Inspection.verdict(self) -> Verdict {
  if not @findings.is_empty() {
    :unsafe
  } else if not @doubts.is_empty() {
    :inconclusive
  } else {
    :clean
  }
}

pub fn inspect(description: Description, run: Run) -> Inspection {
  // Only a whole recording of a successful export is declared clean.
  claim if result.verdict() is :clean { run.trace.cut is none and run.ending == :exited(0) }

  var files = history.replay(run.trace)
  files.retain((path, _) => description.describes(path))
  found = findings.partial_writes(run.trace.events, files)

  var doubts = List<Doubt>()
  if run.trace.cut is some(cut) { doubts.push(:cut_short(cut)) }
  if run.ending != :exited(0) { doubts.push(:exporter_failed(run.ending)) }
  Inspection { files, findings: found.sorted_by(finding => finding.from), doubts }
}
