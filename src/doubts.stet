// Finds the reasons why a run with no findings can't be called clean.
import ./facts { Facts }
import ./history { Histories }
import ./listings
import ./references { Description, References }
import ./trace { Cut, Ending, Move, is_folder }

// A reason why there may be more to find than was found.
pub type Doubt =
  | cut_short(Cut)
  | exporter_failed(Ending)
  | unseen(path: Text)  // It was saved in a new folder before that could be watched.
  | missed(path: Text)  // A folder or a file went before it could be watched.
  | unexplained(path: Text)  // What's on disk isn't what the events lead to.
  | temporary(paths: List<Text>)  // These were excused, but readers may have used them.
  | unread(index: Text)  // What one of its versions listed isn't known.
  | moved_in(index: Text)  // It's read for its list, and came from an unwatched place.
  | unlisted(paths: List<Text>)  // These were saved, so a rule's text may be mistyped.
  | symlink(folder: Text)  // It's a symbolic link, and those aren't followed.
  | maybe_empty(path: Text)  // A link or an empty file had this name before the real file.
  | maybe_renamed(from: Text, to: Text)  // What's taken for a swap may be a rename there and back.
  | no_references  // No file that changed refers to another, or is referred to.

// The report prints them in this order.
pub fn all(facts: Facts) -> List<Doubt> {
  claim if result.is_empty() {
    facts.run.trace.cut is none
      and facts.run.ending == :exited(0)
      and facts.unexplained.is_empty()
      and facts.temporary_names.is_empty()
      and facts.unread_indexes.is_empty()
      and (every path: Text { not history.has_unseen(facts.files, path) })
      and (every event in facts.run.trace.events {
        brings_no_index(facts.description, event.moves)
      })
      and (every folder in facts.run.symlinked_folders {
        not facts.description.reaches_into(folder)
      })
      and every path in facts.run.trace.missed {
        if is_folder(path) {
          not facts.description.reaches_into(path)
        } else {
          not facts.description.describes(path)
        }
      }
  }

  doubts = about_ending(facts)
    + about_saves(facts)
    + about_unexplained(facts)
    + about_temporary_names(facts)
    + about_unread_indexes(facts)
    + about_moves_in(facts)
    + about_unlisted(facts)
    + about_symlinks(facts)
    + about_missed(facts)
    + about_guessed_swaps(facts)
    + about_cut(facts)

  // Any other doubt may be why nothing was checked, so this one only comes alone.
  if doubts.is_empty() { about_references(facts) } else { doubts }
}

fn about_ending(facts: Facts) -> List<Doubt> {
  if facts.run.ending == :exited(0) { [] } else { [:exporter_failed(facts.run.ending)] }
}

fn about_saves(facts: Facts) -> List<Doubt> {
  claim if result.is_empty() {
    every path: Text { not history.has_unseen(facts.files, path) }
  }

  var doubts = List<Doubt>()
  for path, versions in facts.files {
    invariant if doubts.is_empty() {
      every name: Text { _rest.has(name) or not history.has_unseen(facts.files, name) }
    }

    if versions.any(version => version.method is :unseen) { doubts.push(:unseen(path)) }
    if facts.emptiness.is_in_doubt(path, versions) { doubts.push(:maybe_empty(path)) }
  }

  doubts
}

fn about_unexplained(facts: Facts) -> List<Doubt> {
  facts.unexplained.map(path => Doubt.unexplained(path))
}

fn about_temporary_names(facts: Facts) -> List<Doubt> {
  if facts.temporary_names.is_empty() { [] } else { [:temporary(facts.temporary_names.sorted())] }
}

fn about_unread_indexes(facts: Facts) -> List<Doubt> {
  facts.unread_indexes.map(index => Doubt.unread(index))
}

// None of the moves brings the index of a `listed as` rule from an unwatched place.
pub spec fn brings_no_index(description: Description, moves: [Move]) -> Bool {
  every moved in moves {
    if moved.to is some(path) and description.reads(path) { moved.from is not none }
  }
}

// Linux merges an event with the one before it if they have the same kind and name. A rename has
// an event for its old name too, which keeps two of them apart, but a move in has no other.
fn about_moves_in(facts: Facts) -> List<Doubt> {
  claim if result.is_empty() {
    every event in facts.run.trace.events { brings_no_index(facts.description, event.moves) }
  }

  events = facts.run.trace.events
  var indexes = List<Text>()
  for at, event in events {
    invariant if indexes.is_empty() {
      every earlier in events[..at] { brings_no_index(facts.description, earlier.moves) }
    }

    for moved in event.moves {
      if moved.from is none and moved.to is some(path) and facts.description.reads(path) {
        indexes.push(path)
      }
    }
  }

  indexes.sort()
  indexes.dedup()
  indexes.map(index => Doubt.moved_in(index))
}

fn about_unlisted(facts: Facts) -> List<Doubt> {
  // The index that lists them may have come after the cut.
  if facts.run.trace.cut is not none { return [] }
  paths = listings.unlisted(facts.description, facts.files, facts.relations.possible)
  if paths.is_empty() { [] } else { [:unlisted(paths)] }
}

fn about_symlinks(facts: Facts) -> List<Doubt> {
  facts.run.symlinked_folders.keys()
    .sorted()
    .filter(folder => facts.description.reaches_into(folder))
    .map(folder => Doubt.symlink(folder))
}

fn about_missed(facts: Facts) -> List<Doubt> {
  description = facts.description
  missed = facts.run.trace.missed.keys().filter(path => {
    if is_folder(path) { description.reaches_into(path) } else { description.describes(path) }
  })

  missed.map(path => Doubt.missed(path))
}

fn about_guessed_swaps(facts: Facts) -> List<Doubt> {
  facts.run.trace.guessed_swaps.keys()
    .filter(((from, to)) => facts.description.describes(from) or facts.description.describes(to))
    .map(((from, to)) => Doubt.maybe_renamed(from, to))
}

fn about_cut(facts: Facts) -> List<Doubt> {
  if facts.run.trace.cut is some(cut) { [:cut_short(cut)] } else { [] }
}

fn about_references(facts: Facts) -> List<Doubt> {
  if involves_a_change(facts.relations.certain, facts.files) { [] } else { [:no_references] }
}

fn involves_a_change(references: References, files: Histories) -> Bool {
  references.any((index, targets) => {
    has_changed(files, index) or targets.any(reference => has_changed(files, reference.target))
  })
}

fn has_changed(files: Histories, path: Str) -> Bool {
  history.is_changed(history.versions_of(files, path))
}
