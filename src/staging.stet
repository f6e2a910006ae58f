// Tells the files that readers use from the exporter's temporary ones.
//
// A rule such as `maps/*` also matches `maps/north.tmp`. Writing that and renaming it into place is
// the safe way to save, so it mustn't count as a partial write.
import graph
import ./history { Fate, Histories, Version }
import ./references { Description, References, refers_to }
import ./trace { Event, Run, Trace, folders_above, is_folder }

pub data Published {
  files: Histories,
  // The names that match a rule, but were used to prepare a file for another name.
  temporary_names: List<Text>,
}

// For each temporary name, which of its versions were being prepared for another name.
type Temporaries = Map<Text, List<Bool>>

pub spec fn may_have_left(trace: Trace, path: Str) -> Bool {
  trace.cut is not none or any event in trace.events {
    any moved in event.moves { moved.from == path }
  }
}

// `lists` is what the indexes that were read list.
pub fn published(
  description: Description,
  run: Run,
  take histories: Histories,
  lists: References,
) -> Published {
  proved require history.are_sound(histories, run.trace.events, run.trace.events.size)
  claim history.are_sound(result.files, run.trace.events, run.trace.events.size)
  claim every path, _ in result.files {
    description.describes(path) and not description.ignores(path)
  }

  claim every path: Text {
    if description.describes(path) and not result.temporary_names.has(path) {
      result.files.get(path) == (old histories).get(path)
    }
  }

  claim every path in result.temporary_names {
    not description.spells_out(path)
      and not (run.trace.files_before.has(path) and description.is_index(path))
      and not refers_to(description.references(run.trace.files_before), path)
      and may_have_left(run.trace, path)
  }

  temporaries = without_listed(find_temporaries(description, run, histories, lists), lists)
  referred = if temporaries.is_empty() {
    References()
  } else {
    references.merged(description.references(histories.keys()), lists)
  }

  histories.retain((path, _) => description.describes(path))
  spec described = histories
  for path, is_staged in temporaries {
    invariant history.are_sound(histories, run.trace.events, run.trace.events.size)
    invariant every other: Text {
      if _rest.has(other) or not temporaries.has(other) {
        histories.get(other) == described.get(other)
      }
    }

    if edit histories.get(path) is some(versions) { versions = without_writes(versions, is_staged) }
  }

  // Without its history, a name that an index requires would seem never to have been there.
  lasting =
    histories.keys().filter(path => not temporaries.has(path) or run.survey.present.has(path))
  required = graph.reachable(lasting, index => required_targets(referred, index))
  histories.retain((path, _) => not temporaries.has(path) or required.has(path))
  Published { files: histories, temporary_names: temporaries.keys() }
}

fn required_targets(referred: References, index: Str) -> List<Text> {
  targets = referred.get(index) else return []
  targets.filter(reference => reference.is_required).flat_map(reference => reference.choices())
}

// What an index lists isn't temporary, unless the index itself is, as in a staging folder.
fn without_listed(take temporaries: Temporaries, lists: References) -> Temporaries {
  if temporaries.is_empty() { return temporaries }
  real_indexes = lists.keys().filter(index => not temporaries.has(index))
  listed = graph.reachable(real_indexes, index => required_targets(lists, index))
  temporaries.retain((path, _) => not listed.has(path))
  temporaries
}

fn find_temporaries(
  description: Description,
  run: Run,
  files: Histories,
  lists: References,
) -> Temporaries {
  proved require history.are_sound(files, run.trace.events, run.trace.events.size)
  claim every path, _ in result {
    not description.spells_out(path)
      and not (run.trace.files_before.has(path) and description.is_index(path))
      and not refers_to(description.references(run.trace.files_before), path)
      and may_have_left(run.trace, path)
  }

  claim every path, is_staged in result {
    spares_old_files(history.versions_of(files, path), is_staged)
  }

  // Half of a rename is all that's seen if the other half is lost, or is in an unwatched new
  // folder.
  may_miss_arrivals = run.trace.cut is not none or run.trace.events.any(brings_a_folder)

  var candidates = Map<Text, List<Bool>>()
  for path, versions in files {
    invariant every name, _ in candidates {
      not description.spells_out(name) and may_have_left(run.trace, name)
    }

    if not description.describes(path) { continue }
    moved_on = versions.map(version => match follow(description, files, path, version) {
      (_, :renamed(to)) => to != path
      (_, :moved_out) => may_miss_arrivals
      (name, :kept) => run.trace.cut is not none and not run.survey.present.has(name)
      (_, :removed | :replaced) => false
    })

    if moved_on.has(true) and not description.spells_out(path) { candidates[path] = moved_on }
  }

  // Most runs have none, which saves applying the rules to all the old files.
  if candidates.is_empty() { return Map() }
  in_use = names_in_use(description, run.trace.files_before).union(listed_at_start(files, lists))
  folders_in_use = Set.of(in_use.keys().flat_map(folders_above))

  var temporaries = Temporaries()
  for path, moved_on in candidates {
    invariant every name, _ in temporaries { candidates.has(name) and not in_use.has(name) }

    if in_use.has(path) { continue }
    versions = history.versions_of(files, path)
    is_staged = staged(versions, List.filled_by(versions.size, at => {
      moved_on[at] and not left_in_one_of(folders_in_use, run.trace.events, path, versions[at])
    }))

    if is_staged.has(true) { temporaries[path] = is_staged }
  }

  temporaries
}

fn brings_a_folder(event: Event) -> Bool {
  not event.found.is_empty()
    or (event.action is :created(path) | :moved_in(path) and is_folder(path))
}

// Follows a file from `path` through any names that readers pass over. Returns the last of these
// names, and what became of it there.
fn follow(description: Description, files: Histories, path: Str, version: Version) -> (Text, Fate) {
  claim version.fate is :renamed(_) or result.1 == version.fate

  var name = copy path, current = copy version
  while current.fate is :renamed(to) and not description.describes(to) {
    arrival = current.end else panic("a rename ends a version")
    name = to
    versions = history.versions_of(files, name)
    var at = versions.partition_point(earlier => earlier.start < arrival)
    while versions.get(at + 1)?.method == :overwritten { at += 1 }
    current = versions[at]
  }

  (name, current.fate)
}

// Returns the names that readers were using before the run: each index, and what it referred to.
fn names_in_use(description: Description, files_before: [Text]) -> Set<Text> {
  claim every path in files_before {
    if description.is_index(path) { result.has(path) }
  }

  claim every path: Text {
    if refers_to(description.references(files_before), path) { result.has(path) }
  }

  indexes = files_before.filter(path => description.is_index(path))
  Set.of(indexes).union(references.all_targets(description.references(files_before)))
}

fn listed_at_start(files: Histories, lists: References) -> Set<Text> {
  var paths = Set<Text>()
  for index, listed in lists {
    if not history.existed_at_start(history.versions_of(files, index)) { continue }
    for reference in listed {
      if reference.version == 0 { paths.add(reference.target) }
    }
  }

  paths
}

// Returns whether this version lost its name because one of these folders was moved.
fn left_in_one_of(folders: Set<Text>, events: [Event], path: Str, version: Version) -> Bool {
  end = version.end else return false
  match events[end - 1].action {
    :renamed(from, _) | :moved_out(from) => folders.has(from)
    :swapped(first, second) => folders.has(if path.starts_with(first) { first } else { second })
    else => false
  }
}

spec fn spares_old_files(versions: [Version], is_staged: [Bool]) -> Bool {
  is_staged.size == versions.size
    and every at, version in versions { not (is_staged[at] and version.method is :existing) }
}

// Marks the versions that this run saved in a file which then moved on.
fn staged(versions: [Version], moved_on: [Bool]) -> List<Bool> {
  claim spares_old_files(versions, result)

  var marks = List.filled(versions.size, false)
  for at, version in reverse versions {
    is_rewritten = versions.get(at + 1)?.method == :overwritten
    marks[at] =
      version.method is not :existing and (moved_on[at] or (is_rewritten and marks[at + 1]))
  }

  marks
}

fn without_writes(versions: [Version], is_staged: [Bool]) -> List<Version> {
  List.filled_by(versions.size, at => if is_staged[at] {
    Version { ..versions[at], method: :staged, writes: none }
  } else {
    copy versions[at]
  })
}
