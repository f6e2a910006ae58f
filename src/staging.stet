// Tells the files that readers use from the exporter's temporary ones.
//
// A rule such as `maps/*` also matches `maps/north.tmp`. Writing that and renaming it into place is
// the safe way to save, so it mustn't count as a partial write.
import ./history { Histories, Version }
import ./references { Description }
import ./trace { Run }

pub data Published {
  files: Histories = Map(),
  // The names that match a rule, but were used to prepare a file for another name.
  temporary_names: List<Text> = [],
}

pub fn published(description: Description, run: Run, take histories: Histories) -> Published {
  proved require history.writes_are_real(run.trace.events, histories)
  claim history.writes_are_real(run.trace.events, result.files)

  // Half of a rename is all that's seen if the other half is lost, or is in an unwatched new
  // folder.
  may_miss_arrivals =
    run.trace.cut is not none or run.trace.events.any(event => not event.found.is_empty())

  var result = Published {}
  for path, versions in take histories {
    if not description.describes(path) { continue }
    is_present = run.survey.present.has(path)
    moved_on = versions.map(version => match version.fate {
      :renamed(to) => description.describes(to)
      :moved_out => may_miss_arrivals
      :kept => run.trace.cut is not none and not is_present
      :removed | :replaced => false
    })

    is_staged = staged(versions, moved_on)
    if description.spells_out(path) or not is_staged.has(true) {
      result.files[path] = versions
    } else {
      result.temporary_names.push(path)
      if is_present { result.files[path] = without_writes(versions, is_staged) }
    }
  }

  result
}

// Marks the versions that this run saved in a file which then moved on.
fn staged(versions: [Version], moved_on: [Bool]) -> List<Bool> {
  var marks = List.filled(versions.size, false)
  for at, version in reverse versions {
    is_rewritten = versions.get(at + 1)?.method == :overwritten
    marks[at] =
      version.method is not :existing and (moved_on[at] or (is_rewritten and marks[at + 1]))
  }

  marks
}

fn without_writes(versions: [Version], is_staged: [Bool]) -> List<Version> {
  List.filled_by(versions.size, at => if is_staged[at] {
    Version { ..versions[at], method: :staged, writes: none }
  } else {
    copy versions[at]
  })
}
