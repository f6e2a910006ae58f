// Gives each version of an index the contents that were read while it was there, and so its list.
import ./history { Histories, Version }
import ./references { Description, Reference, References, all_targets }
import ./trace { Event, Snapshot, Trace, before_run }

// For each index that's read, the contents of each of its versions, or none if they aren't known.
pub type Contents = Map<Text, List<List<u8>?>>

// Linux queues a write's event after the write, and nothing waits for that. So a read may have seen
// part of a write that's reported this much later.
const write_delay = 50ms

// The version was finished before the snapshot could have been taken, and still there after that.
pub spec fn shows(snapshot: Snapshot, version: Version) -> Bool {
  version.start <= snapshot.earliest
    and not (version.end is some(end) and end <= snapshot.latest)
    and (version.writes is none or (version.closed is some(closed) and closed <= snapshot.earliest))
}

pub spec fn was_read(trace: Trace, path: Str, version: Version, bytes: [u8]) -> Bool {
  any snapshot in trace.snapshots {
    snapshot.path == path and snapshot.contents == bytes and shows(snapshot, version)
  }
}

pub spec fn are_own(known: [List<u8>?], trace: Trace, path: Str, versions: [Version]) -> Bool {
  known.size == versions.size and every at, contents in known {
    if contents is some(bytes) { was_read(trace, path, versions[at], bytes) }
  }
}

pub spec fn are_all_read(description: Description, trace: Trace, files: Histories) -> Bool {
  every path, versions in files {
    every at, version in versions {
      if description.reads(path) and at >= history.first_in_use(versions) {
        any snapshot in trace.snapshots { snapshot.path == path and shows(snapshot, version) }
      }
    }
  }
}

pub fn contents_of(description: Description, trace: Trace, files: Histories) -> Contents {
  claim every path, _ in files {
    if description.reads(path) { result.has(path) }
  }

  // No version gets another's contents.
  claim every path, known in result {
    are_own(known, trace, path, history.versions_of(files, path))
  }

  var contents = Contents(), doubted = Set<(Text, Size)>()
  for path, versions in files {
    if description.reads(path) { contents[path] = List.filled(versions.size, none) }
  }

  for snapshot in trace.snapshots {
    edit known = contents.get(snapshot.path) else continue
    at = version_in(snapshot, history.versions_of(files, snapshot.path), trace.events) else continue

    // Two snapshots differ if the file was written through a hard link or a mapping.
    if known[at] is some(earlier) and earlier != snapshot.contents {
      doubted.add((snapshot.path, at))
    }

    known[at] = if doubted.has((snapshot.path, at)) { none } else { snapshot.contents }
  }

  contents
}

// Returns the position of the version that the snapshot shows, if that's certain.
fn version_in(snapshot: Snapshot, versions: [Version], events: [Event]) -> Size? {
  claim if result is some(at) { at < versions.size and shows(snapshot, versions[at]) }

  at = try Size.of(versions.partition_point(version => version.start <= snapshot.earliest) - 1)
  version = versions[at]
  is_finished =
    version.ready() <= snapshot.earliest and (version.writes is none or version.closed is not none)
  may_be_torn = snapshot.earliest != before_run
    and version.end is some(end)
    and events[end - 1].action is :wrote(_)
    and events[end - 1].time < snapshot.time + write_delay
  if is_finished and not version.has_ended_by(snapshot.latest) and not may_be_torn {
    at
  } else {
    none
  }
}

// Returns the indexes in `files` that had a version which readers could use, and which wasn't read.
pub fn unread_indexes(contents: Contents, files: Histories) -> List<Text> {
  claim if result.is_empty() {
    every path, versions in files {
      if contents.get(path) is some(known) {
        every at, bytes in known { bytes is not none or at < history.first_in_use(versions) }
      }
    }
  }

  var paths = List<Text>()
  for path, versions in files {
    if contents.get(path) is some(known) and known[history.first_in_use(versions)..].has(none) {
      paths.push(path)
    }
  }

  paths.sorted()
}

// Returns what each version lists. One that wasn't read lists nothing.
pub fn lists_of(description: Description, contents: Contents, files: Histories) -> References {
  if contents.is_empty() { return References() }
  seen = Set.of(files.keys())
  var lists = References()
  for index, known in contents {
    for at, bytes in known {
      for reference in description.listed_by(index, bytes else continue, seen) {
        lists.get_or_insert(index, []).push(Reference { ..reference, version: at })
      }
    }
  }

  lists
}

// Adds all that an index may list where its first or last version wasn't read, or it never came.
// That makes for careful advice, but no finding may rest on it.
pub fn with_guesses(
  description: Description,
  contents: Contents,
  files: Histories,
  take references: References,
) -> References {
  var unknown = Map<Text, List<Size?>>()
  for index, known in contents {
    if not files.has(index) { continue }
    for at, bytes in known {
      if bytes is none and (at == 0 or at == known.size - 1) {
        unknown.get_or_insert(index, []).push(at)
      }
    }
  }

  for path in all_targets(references) {
    if not files.has(path) and description.reads(path) { unknown[path] = [none] }
  }

  if unknown.is_empty() { return references }
  possible = description.possible_lists(unknown.keys(), files.keys())
  for index, versions in unknown {
    listed = possible.get(index) else panic("a rule reads it")
    for version in versions {
      references.get_or_insert(index, [])
        .append(listed.map(guess => Reference { ..guess, version }))
    }
  }

  references
}

// Returns the files that the run saved and left for an index to list, and that none refers to.
pub fn unlisted(description: Description, files: Histories, references: References) -> List<Text> {
  var paths = Set<Text>()
  for path, versions in files {
    if history.exists_at_end(versions)
        and history.is_changed(versions)
        and description.is_meant_to_be_listed(path) {
      paths.add(path)
    }
  }

  for index, targets in references {
    versions = history.versions_of(files, index)
    if not history.exists_at_end(versions) { continue }
    for reference in targets {
      if reference.holds_for(versions.size - 1) { paths.swap_remove(reference.target) }
    }
  }

  paths.keys().sorted()
}
