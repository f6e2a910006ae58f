// Says when a file is empty. No other module decides that.
//
// The inspector only reads sizes before and after the run. In between, it goes by the clue that
// each version has from its events, and corrects that where the disk at the end knows better.
import ./history { Histories, Version }
import ./trace { EventNumber, Run }

pub type Emptiness {
  run: read Run,
  // The closes of files that had content by then, whether or not they'd had a write.
  closes_with_content: Set<EventNumber>,
}

pub fn Emptiness.new(run: Run) -> Emptiness {
  Emptiness { run, closes_with_content: closes_with_content(run) }
}

type Contents =
  | filled
  | empty
  | unknown      // It's either a link or an empty file.
  | found_empty  // Its events give no sign, as it was truncated or came from outside.

fn Emptiness.contents(self, path: Str, version: Version) -> Contents {
  // Readers pass over a temporary name, so nothing under it counts as empty.
  if version.method is :staged { return :filled }

  match version.clue {
    :empty_before_run => :empty
    :closed_unwritten(_) => if @is_touched_link(version) { :filled } else { :empty }
    :only_created => if @ends_empty(path, version) { :empty } else { :unknown }
    :no_sign => if @ends_empty(path, version) { :found_empty } else { :filled }
  }
}

// If it's empty at the end, and wasn't written under this name, then it has been since it came.
fn Emptiness.ends_empty(self, path: Str, version: Version) -> Bool {
  version.end is none
    and version.writes is none
    and @run.trace.cut is none
    and @run.survey.empty.has(path)
}

// A hard link that's touched has the events of an empty file: a creation, and a close with no
// write.
fn Emptiness.is_touched_link(self, version: Version) -> Bool {
  version.clue is :closed_unwritten(close) and @closes_with_content.has(close)
}

pub fn Emptiness.is_empty(self, path: Str, version: Version) -> Bool {
  @contents(path, version) is :empty | :found_empty
}

// Returns whether a file that may have been empty came before one that was saved as a real one.
// Linux doesn't report the close of a file that has already lost its name, and only that tells it
// from a link.
pub fn Emptiness.is_in_doubt(self, path: Str, versions: [Version]) -> Bool {
  last_real = versions.find_last_where(
    version => @contents(path, version) is :filled | :found_empty
  ) else return false
  versions[..last_real].any(version => @contents(path, version) is :unknown)
}

// Takes back the method `created_empty` from each touched link.
pub fn Emptiness.correct_methods(self, take files: Histories) -> Histories {
  proved require history.are_true_to(files, @run.trace)
  claim history.are_true_to(result, @run.trace)

  for _, edit versions in files { @correct(edit versions) }
  prove every path: Text {
    files.has(path) == (old files).has(path)
      and are_corrections(history.versions_of(old files, path), history.versions_of(files, path))
  }

  files
}

fn Emptiness.correct(self, edit versions: List<Version>) {
  claim are_corrections(old versions, versions)

  for edit version in versions {
    if version.method is :created_empty and @is_touched_link(version) {
      version.method = :created_unwritten
    }
  }
}

spec fn are_corrections(before: [Version], after: [Version]) -> Bool {
  before.size == after.size and every at, version in before {
    after[at] == version
      or (version.method is :created_empty
        and after[at] == Version { ..version, method: :created_unwritten })
  }
}

// What the disk at the end shows of a file that has content there.
type Witness =
  | content      // A write, or what a cut recording missed, could have brought that.
  | second_name  // It's a hard link, so it's taken to have had content even before a write.

// Follows each file that has content at the end back through its names, to its creation.
fn closes_with_content(run: Run) -> Set<EventNumber> {
  // The files that are still being followed, by their names at this point.
  var followed = Map<Text, Witness>()
  for path in run.survey.filled {
    if run.survey.hard_linked.has(path) {
      followed[path] = :second_name
    } else if run.trace.cut is none {
      followed[path] = :content
    }
  }

  var closes = Set<EventNumber>()
  for at, event in reverse run.trace.events {
    match event.action {
      :closed(path) => if followed.has(path) { closes.add(at + 1) }
      :wrote(path) => if followed.get(path) == :content { followed.swap_remove(path) }
      :created(path) => { followed.swap_remove(path) }
      :removed(_) | :renamed(_, _) | :swapped(_, _) | :moved_in(_) | :moved_out(_) => {}
    }

    for path in event.found { followed.swap_remove(path) }
    undo_moves(edit followed, event.moves)
  }

  closes
}

fn undo_moves(edit followed: Map<Text, Witness>, moves: [trace.Move]) {
  // In a swap, both files have to leave before either goes back.
  var sources = List<(Text, Witness)>()
  for moved in moves {
    if moved.to is some(to)
        and followed.swap_remove(to) is some(witness)
        and moved.from is some(from) {
      sources.push((from, witness))
    }
  }

  for (path, witness) in sources { followed[path] = witness }
}
