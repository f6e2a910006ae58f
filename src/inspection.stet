// Judges a run.
import ./doubts { Doubt, brings_no_index }
import ./facts { Facts }
import ./findings { Finding }
import ./history { Histories }
import ./listings
import ./ordering
import ./plan { Plan }
import ./references { Description, refers_to }
import ./staging
import ./trace { Run, is_folder }

pub data Inspection {
  // The files that the description covers.
  files: Histories,
  findings: List<Finding>,
  safer_order: Plan,
  doubts: List<Doubt>,
  unmatched_patterns: List<Text>,
  temporary_names: List<Text>,
}

pub table Verdict | exit_code: u8 {
  clean           | 0
  unsafe          | 1
  inconclusive    | 3
}

// A script that only tests the exit code never takes another run for a clean one.
claim every verdict: Verdict { (verdict.exit_code == 0) == (verdict is :clean) }

pub fn Inspection.verdict(self) -> Verdict {
  claim (result is :unsafe) == not @findings.is_empty()

  if not @findings.is_empty() {
    :unsafe
  } else if not @doubts.is_empty() {
    :inconclusive
  } else {
    :clean
  }
}

pub fn inspect(description: Description, run: Run) -> Inspection {
  // Only a whole recording of a successful export is declared clean.
  claim if result.verdict() is :clean { run.trace.cut is none and run.ending == :exited(0) }

  // Nor is a run clean if a name was taken as temporary, or if a described name was written to.
  claim if result.verdict() is :clean { result.temporary_names.is_empty() }
  claim if result.verdict() is :clean {
    every event in run.trace.events {
      not (event.action is :wrote(path) and description.describes(path))
    }
  }

  // Nor if a described file was saved before its folder was watched.
  claim if result.verdict() is :clean {
    every at, event in run.trace.events {
      every path in event.found {
        if description.describes(path) { trace.is_created_after(run.trace.events, at + 1, path) }
      }
    }
  }

  // Nor if one was only seen to go, or a folder that could hold one was never watched.
  claim if result.verdict() is :clean {
    every path in run.trace.missed {
      if is_folder(path) {
        not description.reaches_into(path)
      } else {
        not description.describes(path)
      }
    }
  }

  // Nor if a version of an index that's to be read wasn't, from the last temporary use of its name
  // on.
  claim if result.verdict() is :clean {
    listings.are_all_read(description, run.trace, result.files)
  }

  // Nor if such an index came from an unwatched place, as that event may stand for several
  // versions.
  claim if result.verdict() is :clean {
    every event in run.trace.events { brings_no_index(description, event.moves) }
  }

  // Nor if a described file could lie behind a symbolic link.
  claim if result.verdict() is :clean {
    every folder in run.symlinked_folders { not description.reaches_into(folder) }
  }

  // Nor if one appeared, vanished or changed with no event.
  claim if result.verdict() is :clean {
    every path: Text {
      if description.describes(path) and not any event in run.trace.events { event.affects(path) } {
        run.survey.present.has(path) == run.trace.files_before.has(path)
          and not (run.survey.present.has(path) and run.survey.altered.has(path))
      }
    }
  }

  // Nor if the described files on disk aren't just those that the report has left there.
  claim if result.verdict() is :clean {
    every path: Text {
      if description.describes(path) {
        run.survey.present.has(path)
          == history.exists_at_end(history.versions_of(result.files, path))
      }
    }
  }

  // Every finding cites events of this run in their order, including those that begin and end it.
  claim every finding in result.findings { finding.is_shown_by(run.trace.events) }

  // A partial write always cites a write under that very name, made during its interval. So none
  // begins with a rename that comes after the file's last write.
  claim every finding in result.findings { findings.cites_its_write(finding) }

  // No partial write or empty file is reported under an ignored name.
  claim every finding in result.findings {
    if finding.problem is :partial_write(path, _) | :empty_file(path) {
      not description.ignores(path)
    }
  }

  // Every write to a described name is in a partial write of that name, unless the name is listed
  // as temporary.
  claim every at, event in run.trace.events {
    if event.action is :wrote(path)
        and description.describes(path)
        and not result.temporary_names.has(path) {
      any finding in result.findings { finding.reports_write(path, at + 1) }
    }
  }

  // That excuse is never made for a name that readers were using, or one that no file left.
  claim every path in result.temporary_names {
    not description.spells_out(path)
      and not (run.trace.files_before.has(path) and description.is_index(path))
      and not refers_to(description.references(run.trace.files_before), path)
      and staging.may_have_left(run.trace, path)
  }

  facts = Facts(description, run)
  found = all_findings(facts)
  doubted = doubts.all(facts)
  drop(take facts.relations.certain)  // These can be millions, and the safer order needs the room.

  Inspection {
    findings: found,
    safer_order: plan.safer_order(facts.files, facts.relations.possible),
    doubts: doubted,
    unmatched_patterns: description.unmatched_patterns(facts.files.keys()),
    files: facts.files,
    temporary_names: facts.temporary_names,
  }
}

fn all_findings(facts: Facts) -> List<Finding> {
  proved require history.are_sound(facts.files, facts.run.trace.events, facts.run.trace.events.size)
  claim every finding in result {
    finding.is_shown_by(facts.run.trace.events) and findings.cites_its_write(finding)
  }

  claim findings.report_all_writes(result, facts.files)
  claim every finding in result {
    if finding.problem is :partial_write(path, _) | :empty_file(path) { facts.files.has(path) }
  }

  found = findings.partial_writes(facts.run.trace.events, facts.files)
    + findings.empty_files(facts.run.trace.events, facts.files, facts.emptiness)
    + ordering.mismatches(facts.run, facts.files, facts.relations.certain)
  found.sorted_by(finding => finding.from)
}
