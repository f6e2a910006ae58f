// What was observed during one run of the exporter. Paths are relative to the watched folder.
import unix

// An event's place in its run, counting from 1.
pub type EventNumber = Size

// Stands for the time before the first event.
pub const before_run = 0

// A folder's path ends with a slash, apart from the top folder's, which is empty.
pub fn is_folder(path: Str) -> Bool { path.is_empty() or path.ends_with("/") }

pub fn folders_above(path: Str) -> List<Text> {
  var folders = List<Text>()
  for at, byte in path.bytes {
    if byte == '/' { folders.push(path[..at + 1]) }
  }

  folders
}

pub type Action =
  | created(Text)
  | wrote(Text)
  | closed(Text)
  | removed(Text)
  | renamed(from: Text, to: Text)
  | swapped(Text, Text)
  | moved_in(Text)
  | moved_out(Text)

// One file's change of name. A missing end is somewhere that wasn't being watched.
pub data Move { from: Text?, to: Text? }

pub data Event {
  action: Action,
  // When the inspector read the event, from the start of the run. Linux doesn't say when it
  // happened.
  time: Duration,
  // Every file that the event moved, including those inside a folder.
  moves: List<Move> = [],
  // If it brought a new folder, the files that were already there once that was being watched. How
  // and when they were saved wasn't observed, so they have no events of their own.
  found: List<Text> = [],
} where found.is_empty() or action is not :wrote(_)

// The event with this number is a write under this very name.
pub spec fn is_write(events: [Event], number: Int, path: Str) -> Bool {
  1 <= number <= events.size and events[number - 1].action is :wrote(written) and written == path
}

// The event with this number takes a file from the name `from`, to `to` or to an unwatched place.
pub spec fn is_move(events: [Event], number: Int, from: Str, to: Text?) -> Bool {
  1 <= number <= events.size
    and any moved in events[number - 1].moves { moved.from == from and moved.to == to }
}

pub spec fn is_created_after(events: [Event], number: Int, path: Str) -> Bool {
  any at, event in events {
    at >= number and event.action is :created(name) and name == path
  }
}

// The event could account for a change to the file with this name.
pub spec fn Event.affects(self, path: Str) -> Bool {
  (@action is :created(name) | :wrote(name) | :removed(name) and name == path)
    or @found.has(path)
    or any moved in @moves { moved.from == path or moved.to == path }
}

// What was under an index's name at some moment when the events up to `earliest` had happened, and
// none after `latest` had.
pub data Snapshot {
  path: Text,
  contents: List<u8>,
  earliest: EventNumber,
  latest: EventNumber,
  // When the read ended, from the start of the run.
  time: Duration = 0s,
}

// Why a recording stopped before the exporter did.
pub type Cut = overflow | folder_gone | cannot_watch(reason: Text)

pub data Trace {
  files_before: List<Text>,
  // Those of them that were empty.
  empty_before: Set<Text> = Set(),
  events: List<Event>,
  cut: Cut?,
  // The folders that never had a watch under these paths, and the names that were only seen to go.
  missed: Set<Text> = Set(),
  // The names in each swap that may really have been a rename there and back.
  guessed_swaps: Set<(Text, Text)> = Set(),
  snapshots: List<Snapshot> = [],
}

// How the exporter ended. If it was `interrupted`, the inspector got that signal and stopped it.
pub type Ending = exited(Int) | killed(signal: Int) | interrupted(unix.SignalKind)

// The files that are on disk after the run.
pub data Survey {
  present: Set<Text> = Set(),
  // Those that aren't just as they were before it.
  altered: Set<Text> = Set(),
  // A symbolic link or a pipe is neither of these.
  empty: Set<Text> = Set(),
  filled: Set<Text> = Set(),
  // Those that are filled, got their names during the run, and have another name somewhere.
  hard_linked: Set<Text> = Set(),
}

pub data Run {
  trace: Trace,
  survey: Survey,
  ending: Ending,
  // The symbolic links that led to a folder at its start or end, written as folders are.
  symlinked_folders: Set<Text> = Set(),
}

pub fn Run.is_behind_symlink(self, path: Str) -> Bool {
  folders_above(path).any(folder => @symlinked_folders.has(folder))
}

// Returns whether the exporter did all that it meant to, and the trace goes on to the end of that.
pub fn Run.is_complete(self) -> Bool { @trace.cut is none and @ending == :exited(0) }
