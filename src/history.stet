// Replays a trace to find the versions that each name has held, and how each one was saved.
part history_specs

import ./trace {
  Event, EventNumber, Trace, before_run, is_created_after, is_folder, is_move, is_write,
}

// Each path's versions, oldest first.
pub type Histories = Map<Text, List<Version>>

pub table Method      | text: Str {
  existing            | "there before the run"
  unseen              | "already there when its folder was first watched"
  created_unwritten   | "created with no write, as a link is"
  created_empty       | "created empty"
  created_in_place    | "created and written in place"
  overwritten         | "overwritten in place"
  renamed             | "finished, and then renamed into place"
  renamed_early       | "renamed into place before it was finished"
  renamed_with_folder | "put in place by renaming its folder"
  swapped             | "swapped into place"
  moved_in            | "moved in from an unwatched folder"
  staged              | "used as a temporary name"
}

// What a reader would find under one name, from the event `start` until the event `end`.
pub data Version {
  method: Method,
  start: EventNumber,
  end: EventNumber? = none,
  fate: Fate = :kept,
  clue: Clue = :no_sign,
  // The first sign that it was open for writing, perhaps under an earlier name.
  opened: EventNumber? = none,
  // The first and last writes under this name.
  writes: (EventNumber, EventNumber)? = none,
  closed: EventNumber? = none,
}

pub type Fate = kept | replaced | removed | renamed(to: Text) | moved_out

// What the recording shows of a file that may be empty, under this name or an earlier one. Only
// emptiness.stet says whether it is.
pub type Clue =
  | empty_before_run
  | only_created                   // No write or close has followed.
  | closed_unwritten(EventNumber)  // It was created, and then closed with no write.
  | no_sign                        // It was written to, had content before the run, or came unseen.

fn Version.is_open(self) -> Bool { @opened is not none and @closed is none }

// Returns the event from which a reader would get all of it.
pub fn Version.ready(self) -> EventNumber {
  if @writes is some((_, last)) { @closed else last } else { @start }
}

pub fn Version.has_ended_by(self, number: EventNumber) -> Bool {
  @end is some(end) and end <= number
}

pub fn versions_of(files: Histories, path: Str) -> [Version] {
  if files.get(path) is some(versions) { versions } else { [] }
}

pub fn existed_at_start(versions: [Version]) -> Bool { versions.first()?.method == :existing }

pub fn exists_at_end(versions: [Version]) -> Bool {
  versions.last() is some(last) and last.end is none
}

// Readers pass over a name for as long as it's in use as a temporary one. Returns the position of
// the first version after that.
pub fn first_in_use(versions: [Version]) -> Size {
  claim result == 0 or (result <= versions.size and versions[result - 1].method is :staged)

  if versions.find_last_where(version => version.method is :staged) is some(last) {
    last + 1
  } else {
    0
  }
}

// Returns whether any event affected this name.
pub fn is_changed(versions: [Version]) -> Bool {
  versions.any(version => version.method is not :existing or version.end is not none)
}

fn old_file(is_empty: Bool) -> Version {
  Version {
    method: :existing,
    start: before_run,
    clue: if is_empty { :empty_before_run } else { :no_sign },
  }
}

pub fn replay(trace: Trace) -> Histories {
  claim are_sound(result, trace.events, trace.events.size)
  claim record_all_writes(result, trace.events, trace.events.size)
  claim record_all_found(result, trace.events, trace.events.size)
  claim every path: Text {
    is_as_before(result, trace, path) or any event in trace.events { event.affects(path) }
  }

  var histories = Histories()
  for at, path in trace.files_before {
    invariant every name: Text { histories.has(name) == trace.files_before[..at].has(name) }
    invariant every _, versions in histories { is_unaffected(versions) }

    histories[path] = [old_file(trace.empty_before.has(path))]
  }

  for at in 0..trace.events.size {
    invariant record_all_writes(histories, trace.events, at)
    invariant record_all_found(histories, trace.events, at)

    apply(edit histories, trace.events, at + 1)
  }

  histories
}

fn apply(edit histories: Histories, events: [Event], number: EventNumber) {
  proved require are_sound(histories, events, number - 1)
  claim are_sound(histories, events, number)
  claim carries_over(old histories, histories, events[number - 1])
  claim if events[number - 1].action is :wrote(path) { records_write(histories, path, number) }
  claim every path in events[number - 1].found { has_unseen(histories, path) }

  event = events[number - 1]
  match event.action {
    :created(path) => if not is_folder(path) {
      create(edit histories.get_or_insert(path, []), number)
    }
    :wrote(path) => write(edit histories.get_or_insert(path, []), number)
    :closed(path) => if edit histories.get(path) is some(versions) { close(edit versions, number) }
    :removed(path) => if edit histories.get(path) is some(versions) {
      finish(edit versions, number, :removed)
    }
    :renamed(from, _) => move(
      edit histories,
      events,
      number,
      if is_folder(from) { :renamed_with_folder } else { :renamed },
    )
    :swapped(_, _) => move(edit histories, events, number, :swapped)
    :moved_in(_) | :moved_out(_) => move(edit histories, events, number, :moved_in)
  }

  for at, path in event.found {
    invariant are_sound(histories, events, number)
    invariant carries_over(old histories, histories, event)
    invariant if event.action is :wrote(written) { records_write(histories, written, number) }
    invariant every done in event.found[..at] { has_unseen(histories, done) }

    begin(edit histories.get_or_insert(path, []), Version { method: :unseen, start: number })
  }
}

fn create(edit versions: List<Version>, number: EventNumber) {
  proved require every version in versions {
    version.method is not :unseen or version.writes is none
  }

  claim every earlier: Int {
    if has_write(old versions, earlier) { has_write(versions, earlier) }
  }

  // A file that's created just after its folder's watch begins is listed as well as observed.
  if versions.last() is some(listed) and listed.method is :unseen and listed.end is none {
    _ = versions.pop()
  }

  // Only a later write or close tells an opened file from a link.
  begin(edit versions, Version {
    method: :created_unwritten,
    start: number,
    clue: :only_created,
    opened: number,
  })
}

fn write(edit versions: List<Version>, number: EventNumber) {
  proved require every version in versions {
    not (version.writes is some((_, last)) and last > number)
  }

  claim every earlier: Int {
    if has_write(old versions, earlier) { has_write(versions, earlier) }
  }

  if edit versions.last() is some(version) and version.end is none and version.is_open() {
    if version.writes is some((first, _)) {
      version.writes = (first, number)
    } else {
      version.writes = (number, number)
      version.clue = :no_sign
      version.method = if version.method is :created_unwritten {
        :created_in_place
      } else {
        :renamed_early
      }
    }
  } else {
    begin(edit versions, Version {
      method: :overwritten,
      start: number,
      opened: number,
      writes: (number, number),
    })
  }
}

fn close(edit versions: List<Version>, number: EventNumber) {
  if edit versions.last() is some(version) and version.end is none and version.is_open() {
    version.closed = number
    if version.clue is :only_created { version.clue = :closed_unwritten(number) }
    if version.method is :created_unwritten { version.method = :created_empty }
  }
}

fn move(edit histories: Histories, events: [Event], number: EventNumber, method: Method) {
  proved require 1 <= number <= events.size and events[number - 1].action is not :wrote(_)
  proved require method is not :unseen
  proved require are_sound(histories, events, number)
  claim are_sound(histories, events, number)
  claim carries_over(old histories, histories, events[number - 1])

  // In a swap, both files have to leave before either arrives.
  var arrivals = List<(Text, Version)>()
  for moved in events[number - 1].moves {
    invariant are_sound(histories, events, number)
    invariant carries_over(old histories, histories, events[number - 1])
    invariant every arrival in arrivals {
      arrival.1.has_just_arrived(number) and events[number - 1].affects(arrival.0)
    }

    var arrival = Version { method, start: number }
    if moved.from is some(from) and edit histories.get(from) is some(versions) {
      if versions.last() is some(version) and version.end is none {
        arrival.clue = version.clue
        if version.is_open() { arrival.opened = version.opened }
      }

      finish(edit versions, number, if moved.to is some(to) { :renamed(to) } else { :moved_out })
    }

    if moved.to is some(to) { arrivals.push((to, arrival)) }
  }

  for (path, version) in arrivals {
    invariant are_sound(histories, events, number)
    invariant carries_over(old histories, histories, events[number - 1])

    begin(edit histories.get_or_insert(path, []), version)
  }
}

fn begin(edit versions: List<Version>, take version: Version) {
  finish(edit versions, version.start, :replaced)
  versions.push(version)
}

fn finish(edit versions: List<Version>, number: EventNumber, take fate: Fate) {
  if edit versions.last() is some(version) and version.end is none {
    version.end = number
    version.fate = fate
  }
}
