// Judges a run.
import ./emptiness { Emptiness }
import ./findings { Finding }
import ./history { Histories }
import ./listings
import ./ordering
import ./plan { Plan }
import ./references { Description, References, refers_to }
import ./relations { Relations }
import ./staging { Published }
import ./trace { Cut, Ending, Event, Move, Run, Survey, is_folder }

pub data Inspection {
  // The files that the description covers.
  files: Histories,
  findings: List<Finding>,
  safer_order: Plan,
  doubts: List<Doubt>,
  unmatched_patterns: List<Text>,
  temporary_names: List<Text>,
}

// A reason why there may be more to find than was found.
pub type Doubt =
  | cut_short(Cut)
  | exporter_failed(Ending)
  | unseen(path: Text)  // It was saved in a new folder before that could be watched.
  | missed(path: Text)  // A folder or a file went before it could be watched.
  | unexplained(path: Text)  // What's on disk isn't what the events lead to.
  | temporary(paths: List<Text>)  // These were excused, but readers may have used them.
  | unread(index: Text)  // What one of its versions listed isn't known.
  | moved_in(index: Text)  // It's read for its list, and came from an unwatched place.
  | unlisted(paths: List<Text>)  // These were saved, so a rule's text may be mistyped.
  | symlink(folder: Text)  // It's a symbolic link, and those aren't followed.
  | maybe_empty(path: Text)  // A link or an empty file had this name before the real file.
  | maybe_renamed(from: Text, to: Text)  // What's taken for a swap may be a rename there and back.
  | no_references  // No file that changed refers to another, or is referred to.

pub table Verdict | exit_code: u8 {
  clean           | 0
  unsafe          | 1
  inconclusive    | 3
}

// A script that only tests the exit code never takes another run for a clean one.
claim every verdict: Verdict { (verdict.exit_code == 0) == (verdict is :clean) }

pub fn Inspection.verdict(self) -> Verdict {
  claim (result is :unsafe) == not @findings.is_empty()

  if not @findings.is_empty() {
    :unsafe
  } else if not @doubts.is_empty() {
    :inconclusive
  } else {
    :clean
  }
}

pub fn inspect(description: Description, run: Run) -> Inspection {
  // Only a whole recording of a successful export is declared clean.
  claim if result.verdict() is :clean { run.trace.cut is none and run.ending == :exited(0) }

  // Nor is a run clean if a name was taken as temporary, or if a described name was written to.
  claim if result.verdict() is :clean { result.temporary_names.is_empty() }
  claim if result.verdict() is :clean {
    every event in run.trace.events {
      not (event.action is :wrote(path) and description.describes(path))
    }
  }

  // Nor if a described file was saved before its folder was watched.
  claim if result.verdict() is :clean {
    every at, event in run.trace.events {
      every path in event.found {
        if description.describes(path) { trace.is_created_after(run.trace.events, at + 1, path) }
      }
    }
  }

  // Nor if one was only seen to go, or a folder that could hold one was never watched.
  claim if result.verdict() is :clean {
    every path in run.trace.missed {
      if is_folder(path) {
        not description.reaches_into(path)
      } else {
        not description.describes(path)
      }
    }
  }

  // Nor if a version of an index that's to be read wasn't, from the last temporary use of its name
  // on.
  claim if result.verdict() is :clean {
    listings.are_all_read(description, run.trace, result.files)
  }

  // Nor if such an index came from an unwatched place, as that event may stand for several
  // versions.
  claim if result.verdict() is :clean {
    every event in run.trace.events { brings_no_index(description, event.moves) }
  }

  // Nor if a described file could lie behind a symbolic link.
  claim if result.verdict() is :clean {
    every folder in run.symlinked_folders { not description.reaches_into(folder) }
  }

  // Nor if one appeared, vanished or changed with no event.
  claim if result.verdict() is :clean {
    every path: Text {
      if description.describes(path) and not any event in run.trace.events { event.affects(path) } {
        run.survey.present.has(path) == run.trace.files_before.has(path)
          and not (run.survey.present.has(path) and run.survey.altered.has(path))
      }
    }
  }

  // Nor if the described files on disk aren't just those that the report has left there.
  claim if result.verdict() is :clean {
    every path: Text {
      if description.describes(path) {
        run.survey.present.has(path)
          == history.exists_at_end(history.versions_of(result.files, path))
      }
    }
  }

  // Every finding cites events of this run in their order, including those that begin and end it.
  claim every finding in result.findings { finding.is_shown_by(run.trace.events) }

  // A partial write always cites a write under that very name, made during its interval. So none
  // begins with a rename that comes after the file's last write.
  claim every finding in result.findings { findings.cites_its_write(finding) }

  // No partial write or empty file is reported under an ignored name.
  claim every finding in result.findings {
    if finding.problem is :partial_write(path, _) | :empty_file(path) {
      not description.ignores(path)
    }
  }

  // Every write to a described name is in a partial write of that name, unless the name is listed
  // as temporary.
  claim every at, event in run.trace.events {
    if event.action is :wrote(path)
        and description.describes(path)
        and not result.temporary_names.has(path) {
      any finding in result.findings { finding.reports_write(path, at + 1) }
    }
  }

  // That excuse is never made for a name that readers were using, or one that no file left.
  claim every path in result.temporary_names {
    not description.spells_out(path)
      and not (run.trace.files_before.has(path) and description.is_index(path))
      and not refers_to(description.references(run.trace.files_before), path)
      and staging.may_have_left(run.trace, path)
  }

  emptiness = Emptiness(run)
  histories = emptiness.correct_methods(history.replay(run.trace))
  contents = listings.contents_of(description, run.trace, histories)
  lists = listings.lists_of(description, contents, histories)
  Published { files, temporary_names } = staging.published(description, run, histories, lists)
  unexplained = if run.trace.cut is none {
    unexplained_paths(description, files, run.survey)
  } else {
    []
  }

  relations = Relations(description, run, files, contents, lists, unexplained)

  unread = listings.unread_indexes(contents, files)
  prove if unread.is_empty() and temporary_names.is_empty() {
    listings.are_all_read(description, run.trace, files)
  }

  var doubts = List<Doubt>()
  if run.ending != :exited(0) { doubts.push(:exporter_failed(run.ending)) }
  doubts.append(doubts_about_saves(files, emptiness))
  for path in unexplained { doubts.push(:unexplained(path)) }
  if not temporary_names.is_empty() { doubts.push(:temporary(temporary_names.sorted())) }
  doubts.append(unread.map(path => Doubt.unread(path)))
  doubts.append(doubts_about_moves_in(description, run.trace.events))
  if run.trace.cut is none {
    doubts.append(doubts_about_unlisted(description, files, relations.possible))
  }

  doubts.append(doubts_about_symlinks(description, run.symlinked_folders))
  doubts.append(doubts_about_trace(description, run.trace))
  if run.trace.cut is some(cut) { doubts.push(:cut_short(cut)) }
  if doubts.is_empty() and not involves_a_change(relations.certain, files) {
    doubts.push(:no_references)
  }

  Inspection {
    files,
    findings: all_findings(run, files, emptiness, relations.certain),
    safer_order: plan.safer_order(files, relations.possible),
    doubts,
    unmatched_patterns: description.unmatched_patterns(files.keys()),
    temporary_names,
  }
}

fn all_findings(
  run: Run,
  files: Histories,
  emptiness: Emptiness,
  references: References,
) -> List<Finding> {
  proved require history.are_sound(files, run.trace.events, run.trace.events.size)
  claim every finding in result {
    finding.is_shown_by(run.trace.events) and findings.cites_its_write(finding)
  }

  claim findings.report_all_writes(result, files)
  claim every finding in result {
    if finding.problem is :partial_write(path, _) | :empty_file(path) { files.has(path) }
  }

  found = findings.partial_writes(run.trace.events, files)
    + findings.empty_files(run.trace.events, files, emptiness)
    + ordering.mismatches(run, files, references)
  found.sorted_by(finding => finding.from)
}

fn doubts_about_trace(description: Description, recorded: trace.Trace) -> List<Doubt> {
  missed = recorded.missed.keys().filter(path => {
    if is_folder(path) { description.reaches_into(path) } else { description.describes(path) }
  })

  guessed = recorded.guessed_swaps.keys()
    .filter(((from, to)) => description.describes(from) or description.describes(to))
  missed.map(path => Doubt.missed(path))
    + guessed.map(((from, to)) => Doubt.maybe_renamed(from, to))
}

// None of the moves brings the index of a `listed as` rule from an unwatched place.
spec fn brings_no_index(description: Description, moves: [Move]) -> Bool {
  every moved in moves {
    if moved.to is some(path) and description.reads(path) { moved.from is not none }
  }
}

// Linux merges an event with the one before it if they have the same kind and name. A rename has
// an event for its old name too, which keeps two of them apart, but a move in has no other.
fn doubts_about_moves_in(description: Description, events: [Event]) -> List<Doubt> {
  claim if result.is_empty() {
    every event in events { brings_no_index(description, event.moves) }
  }

  var indexes = List<Text>()
  for at, event in events {
    invariant if indexes.is_empty() {
      every earlier in events[..at] { brings_no_index(description, earlier.moves) }
    }

    for moved in event.moves {
      if moved.from is none and moved.to is some(path) and description.reads(path) {
        indexes.push(path)
      }
    }
  }

  indexes.sort()
  indexes.dedup()
  indexes.map(index => Doubt.moved_in(index))
}

fn doubts_about_unlisted(
  description: Description,
  files: Histories,
  references: References,
) -> List<Doubt> {
  paths = listings.unlisted(description, files, references)
  if paths.is_empty() { [] } else { [:unlisted(paths)] }
}

fn doubts_about_symlinks(description: Description, folders: Set<Text>) -> List<Doubt> {
  folders.keys()
    .sorted()
    .filter(folder => description.reaches_into(folder))
    .map(folder => Doubt.symlink(folder))
}

fn doubts_about_saves(files: Histories, emptiness: Emptiness) -> List<Doubt> {
  claim if result.is_empty() {
    every path: Text { not history.has_unseen(files, path) }
  }

  var doubts = List<Doubt>()
  for path, versions in files {
    invariant if doubts.is_empty() {
      every name: Text { _rest.has(name) or not history.has_unseen(files, name) }
    }

    if versions.any(version => version.method is :unseen) { doubts.push(:unseen(path)) }
    if emptiness.is_in_doubt(path, versions) { doubts.push(:maybe_empty(path)) }
  }

  doubts
}

// inotify doesn't report a write through a mapping, or through a hard link in another folder.
fn unexplained_paths(description: Description, files: Histories, survey: Survey) -> List<Text> {
  claim every path in survey.present {
    files.has(path) or not description.describes(path) or result.has(path)
  }

  claim every path, versions in files { is_explained(survey, path, versions) or result.has(path) }

  var paths =
    survey.present.keys().filter(path => not files.has(path) and description.describes(path))
  for path, versions in files {
    if not is_explained(survey, path, versions) { paths.push(path) }
  }

  paths
}

fn is_explained(survey: Survey, path: Str, versions: [history.Version]) -> Bool {
  history.exists_at_end(versions) == survey.present.has(path)
    and (history.is_changed(versions) or not survey.altered.has(path))
}

fn involves_a_change(references: References, files: Histories) -> Bool {
  references.any((index, targets) => {
    has_changed(files, index) or targets.any(reference => has_changed(files, reference.target))
  })
}

fn has_changed(files: Histories, path: Str) -> Bool {
  history.is_changed(history.versions_of(files, path))
}
