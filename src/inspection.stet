// Judges a run.
import ./findings { Finding }
import ./history { Histories }
import ./references { Description, References }
import ./trace { Cut, Ending, Run, Survey }

pub data Inspection {
  // The files that the description covers.
  files: Histories,
  findings: List<Finding>,
  doubts: List<Doubt>,
  unmatched_patterns: List<Text>,
}

// A reason why there may be more to find than was found.
pub type Doubt =
  | cut_short(Cut)
  | exporter_failed(Ending)
  | unseen(path: Text)       // It was saved in a new folder before that could be watched.
  | unexplained(path: Text)  // What's on disk isn't what the events lead to.
  | no_references            // No file that changed refers to another, or is referred to.

pub table Verdict | exit_code: u8 {
  clean           | 0
  unsafe          | 1
  inconclusive    | 3
}

pub fn Inspection.verdict(self) -> Verdict {
  if not @findings.is_empty() {
    :unsafe
  } else if not @doubts.is_empty() {
    :inconclusive
  } else {
    :clean
  }
}

pub fn inspect(description: Description, run: Run) -> Inspection {
  // Only a whole recording of a successful export is declared clean.
  claim if result.verdict() is :clean { run.trace.cut is none and run.ending == :exited(0) }

  var files = history.replay(run.trace)
  files.retain((path, _) => description.describes(path))
  paths = files.keys()
  references = description.references(paths)
  found = findings.partial_writes(run.trace.events, files)

  var doubts = List<Doubt>()
  if run.ending != :exited(0) { doubts.push(:exporter_failed(run.ending)) }
  for path, versions in files {
    if versions.any(version => version.method is :unseen) { doubts.push(:unseen(path)) }
  }

  if run.trace.cut is some(cut) {
    doubts.push(:cut_short(cut))
  } else {
    for path in unexplained_paths(description, files, run.survey) {
      doubts.push(:unexplained(path))
    }

    if not involves_a_change(references, files) { doubts.push(:no_references) }
  }

  Inspection {
    files,
    findings: found.sorted_by(finding => finding.from),
    doubts,
    unmatched_patterns: description.unmatched_patterns(paths),
  }
}

// inotify doesn't report a write through a mapping, or through a hard link in another folder.
fn unexplained_paths(description: Description, files: Histories, survey: Survey) -> List<Text> {
  var paths =
    survey.present.keys().filter(path => not files.has(path) and description.describes(path))
  for path, versions in files {
    if history.exists_at_end(versions) != survey.present.has(path)
        or (survey.altered.has(path) and not history.is_changed(versions)) {
      paths.push(path)
    }
  }

  paths
}

fn involves_a_change(references: References, files: Histories) -> Bool {
  references.any((index, targets) => {
    has_changed(files, index) or targets.any(reference => has_changed(files, reference.target))
  })
}

fn has_changed(files: Histories, path: Str) -> Bool {
  files.get(path) is some(versions) and history.is_changed(versions)
}
