// Turns the kernel's notifications into a trace.
//
// inotify watches one folder at a time, and names a file by its folder's watch. So the recorder
// follows the shape of the tree, to know each watch's path at each point in the queue, and tells
// its caller which folders still need one.
import sorted { SortedMap }
import system
import unix
import ./swaps { Pair }
import ./trace { Action, Cut, Event, EventNumber, Move, Snapshot, Trace, before_run, is_folder }

pub type Recorder {
  pub readonly trace: Trace,
  // Every name that's known to exist, or that a possible swap would have left.
  tree: SortedMap<Text, Node>,
  watches: Map<WatchId, Text> = Map(),
  // The folders that need a watch, each with the event that put it at that path.
  unwatched: Map<Text, EventNumber>,
  new_watches: Map<WatchId, NewWatch> = Map(),
  // Every watch that has been added, whether or not it's still in use.
  used_ids: Set<WatchId> = Set(),
  // The first halves of renames, by the kernel's number for the pair.
  departures: Map<Int, Departure> = Map(),
  // The folders that seemed to leave in a swap with an unwatched place, by the same numbers.
  swapped_out: Map<Int, Text> = Map(),
  // By name, for as long as what came is still there.
  replacements: Map<Text, Replacement> = Map(),
  // The moves of files that may be swaps, by their second events.
  pairs: Map<EventNumber, Pair> = Map(),
  // The events that only completed a swap of folders.
  second_halves: Set<EventNumber> = Set(),
  // The swaps with a folder that had no watch, by the watch that would report a rename back.
  assumed_swaps: Map<WatchId, Pair> = Map(),
  // The watches whose folders went for good, as one does when another is renamed onto it.
  ended: Set<WatchId> = Set(),
  // The watches that reported something, or were retired, while their folders had no known path.
  strays: Set<WatchId> = Set(),
  // The names that a file has taken, or been closed under, since the caller last asked.
  saved_names: List<Text> = [],
}
  // Once the recording has been cut short, nothing makes it whole again.
  claim every method {
    if (old self).trace.cut is not none { @trace.cut is not none }
  }

pub type WatchId = Int

type Node = file | watched_folder(WatchId) | unwatched_folder

// A file, or a folder and all that's in it, by what follows its own path.
type Subtree = List<(Text, Node)>

type Departure { number: EventNumber, path: Text, subtree: Subtree, came_by: Replacement? }

// A rename onto a name that was taken, which may turn out to be half of a swap.
type Replacement { number: EventNumber, displaced: Subtree }

// A watch is added by path, and events that are still queued may have given that path to another
// folder. So it isn't trusted until all of those have been read.
type NewWatch { folder: Text, since: EventNumber, names: List<Text> }

pub fn Recorder.new() -> Recorder {
  var recorder = Recorder {
    trace: Trace { files_before: [], events: [], cut: none },
    tree: SortedMap.new(),
    unwatched: Map(),
  }

  recorder.add_name("", before_run)
  recorder
}

pub fn Recorder.unwatched_folders(self) -> List<Text> { @unwatched.keys() }

// Linux gives a folder its old watch again, and what that has queued may be from under another
// path. Returns whether `id` is such a watch, which the caller then has to replace.
// Call this for every watch that's added, even if its folder then can't be listed.
pub fn Recorder.retire_if_stale(edit self, id: WatchId) -> Bool {
  is_stale = @used_ids.has(id) and not @watches.has(id)
  @used_ids.add(id)
  if not is_stale { return false }
  @new_watches.swap_remove(id)
  @strays.add(id)
  true
}

// Notes a watch on one of `unwatched_folders`. `names` is a listing that was made after the watch
// began, with a slash after each folder's name.
pub fn Recorder.add_watch(edit self, folder: Str, id: WatchId, take names: List<Text>) {
  // A folder that's known by another path has just been moved here, and that event is still queued.
  if @watches.has(id) { return }
  since = @unwatched.get(folder) else panic("the folder is one of unwatched_folders")
  @new_watches[id] = NewWatch { folder, since, names }
}

pub fn Recorder.has_new_watches(self) -> Bool { not @new_watches.is_empty() }

pub fn Recorder.take_saved_names(edit self) -> List<Text> { replace(edit @saved_names, []) }

pub fn Recorder.add_snapshot(edit self, take snapshot: Snapshot) { @trace.snapshots.push(snapshot) }

// Call this when the queue is empty.
pub fn Recorder.catch_up(edit self) {
  for id in @new_watches.keys() { @trust_watch(id) }
}

fn Recorder.trust_watch(edit self, id: WatchId) {
  NewWatch { folder, since, names } = @new_watches.swap_remove(id) else return
  if @unwatched.get(folder) != since { return }

  @unwatched.swap_remove(folder)
  @watches[id] = folder
  _ = @tree.put(folder, :watched_folder(id))
  for name in names {
    path = folder + name
    if not @tree.has(path) { @add_name(path, since) }
    if is_folder(path) { continue }
    if since == before_run {
      @trace.files_before.push(path)
    } else {
      @trace.events[since - 1].found.push(path)
      @saved_names.push(path)
    }
  }
}

// Ends the recording. With some events missing, later ones would be misread.
pub fn Recorder.stop(edit self, take cut: Cut) {
  if @trace.cut is none { @trace.cut = cut }
}

// `present` is the files that are on disk at the end.
pub fn Recorder.finish(take self, present: Set<Text>) -> Trace {
  claim result.cut == (old self).trace.cut

  @trace.missed.extend(@unwatched.keys())
  swaps.settle(@trace, @pairs, @second_halves, present)
}

pub fn Recorder.record(edit self, change: unix.Change, time: Duration) {
  claim if change.kind is :events_lost { @trace.cut is not none }

  if change.kind is :events_lost { @stop(:overflow) }
  if @trace.cut is none { @follow(change, time) }
}

fn Recorder.follow(edit self, change: unix.Change, time: Duration) {
  // A watch can only report what happened after it began, so all earlier events have been read.
  @trust_watch(change.id)

  if @assumed_swaps.swap_remove(change.id) is some(pair) and change.kind is :watch_ended {
    @undo_swap(pair)
    return
  }

  if change.name.is_empty() {
    // Any other folder's fate is reported by the folder above it.
    if change.kind is :watch_ended and @watches.get(change.id) == "" { @stop(:folder_gone) }
    if not @watches.has(change.id) { @ended.add(change.id) }
    return
  }

  folder = @watches.get(change.id) else {
    @strays.add(change.id)
    return
  }

  path = folder + system.decode_file_name(change.name) + (if change.is_folder { "/" } else { "" })
  if change.kind is :removed | :moved_away and not @tree.has(path) { @trace.missed.add(path) }
  match change.kind {
    :created => {
      number = @add_event(:created(path), time)
      if not @tree.has(path) { @add_name(path, number) }
    }
    // The kernel merges a run of writes too, but only those that are in the queue together.
    :written => if @trace.events.last()?.action != :wrote(path) {
      _ = @add_event(:wrote(path), time)
    }
    :closed_after_write => {
      _ = @add_event(:closed(path), time)
      @saved_names.push(path)
    }
    :removed => {
      _ = @add_event(:removed(path), time)
      _ = @detach(path)
    }
    :moved_away => if @is_swap_with_unwatched(path) {
      @replacements.swap_remove(path)
      @swapped_out[change.move_id] = path
    } else {
      @depart(path, change.move_id, time)
    }
    :moved_here => @arrive(path, change.move_id, time)
    :metadata_changed | :watch_ended | :events_lost | :unreadable => {}
  }
}

fn Recorder.add_event(
  edit self,
  take action: Action,
  time: Duration,
  take moves: List<Move> = [],
) -> EventNumber {
  @trace.events.push(Event { action, time, moves })
  @trace.events.size
}

// Records a move out of the tree, which becomes a rename if its second half arrives.
fn Recorder.depart(edit self, path: Str, move_id: Int, time: Duration) {
  came_by = @replacements.swap_remove(path)
  subtree = @detach(path)
  number = @add_event(:moved_out(path), time, moves_of(subtree, path, none))
  if came_by is some(first) and @action_of(first) is :moved_in(_) {
    @allow_for_swap(first, number, path)
  }

  @departures[move_id] = Departure { number, path, subtree, came_by }
}

fn Recorder.arrive(edit self, path: Str, move_id: Int, time: Duration) {
  // If it arrives somewhere, then it did leave.
  if @swapped_out.swap_remove(move_id) is some(source) { @depart(source, move_id, time) }

  was_taken = @tree.has(path)
  displaced = @detach(path)
  departure = @departures.swap_remove(move_id) else {
    subtree = unknown_subtree(path)
    pushed_out = if is_folder(path) { moves_of(displaced, path, none) } else { [] }
    number = @add_event(:moved_in(path), time, pushed_out + moves_of(subtree, none, path))
    @attach(path, subtree, number)
    if was_taken { @replacements[path] = Replacement { number, displaced } }
    return
  }

  // It didn't go back to an unwatched place.
  if departure.came_by is some(first) and @action_of(first) is :moved_in(_) {
    @pairs.swap_remove(departure.number)
    @forget(departure.path)
  }

  // Linux reports RENAME_EXCHANGE as a rename onto a name that's taken, and then a rename back.
  if not was_taken
      and departure.came_by is some(first)
      and @action_of(first) == :renamed(path, departure.path) {
    if @is_folder_swap(first, departure) {
      @swap_folders(first, departure, path)
      return
    }

    @allow_for_swap(first, departure.number, departure.path)
  }

  @complete_rename(departure, path)
  if was_taken {
    @replacements[path] = Replacement { number: departure.number, displaced }
  }
}

fn Recorder.complete_rename(edit self, departure: Departure, path: Str) {
  edit event = @trace.events[departure.number - 1]
  event.action = :renamed(departure.path, path)
  event.moves = moves_of(departure.subtree, departure.path, path)
  @attach(path, departure.subtree, departure.number)
}

fn Recorder.action_of(self, replacement: Replacement) -> read Action {
  @trace.events[replacement.number - 1].action
}

// Keeps `name` in the tree if it may have been swapped, and so still be taken.
fn Recorder.allow_for_swap(edit self, first: Replacement, second: EventNumber, name: Str) {
  match first.displaced[0].1 {
    :file => @pairs[second] = Pair { first: first.number, second, name }
    :unwatched_folder => {}
    :watched_folder(_) => return
  }

  @add_name(name, second)
}

// If the displaced folder had no watch, the other's watch will say if this was no swap. If neither
// had one, all there is to go by is whether the way back came at once.
fn Recorder.is_folder_swap(self, first: Replacement, second: Departure) -> Bool {
  if first.displaced[..] is [(_, :unwatched_folder)] {
    second.subtree[0].1 is :watched_folder(_) or second.number == first.number + 1
  } else {
    @has_survived(first.displaced)
  }
}

// A rename only replaces an empty folder, and that folder's watch then says so.
fn Recorder.has_survived(self, displaced: Subtree) -> Bool {
  displaced.size > 1 or (displaced[0].1 is :watched_folder(id) and not @ended.has(id))
}

// If the other side of a swap has no watch, all that's reported is a move in and then a move out.
// The new folder stays, so it still needs a watch.
fn Recorder.is_swap_with_unwatched(self, leaving: Str) -> Bool {
  @replacements.get(leaving) is some(first)
    and @action_of(first) is :moved_in(_)
    and @has_survived(first.displaced)
}

// What seemed to leave again in fact stays, and what it displaced goes the other way.
fn Recorder.swap_folders(edit self, first: Replacement, second: Departure, source: Str) {
  @second_halves.add(second.number)
  @trace.events[second.number - 1].moves.clear()
  edit event = @trace.events[first.number - 1]
  event.action = :swapped(source, second.path)
  event.moves.append(moves_of(first.displaced, second.path, source))
  @attach(second.path, second.subtree, first.number)
  @attach(source, first.displaced, first.number)

  // If it was no swap after all, a watch that was added between the halves has gone back too.
  @new_watches.retain((_, watch) => watch.since != first.number)
  if not @has_survived(first.displaced) and second.subtree[0].1 is :watched_folder(id) {
    @assumed_swaps[id] = Pair { first: first.number, second: second.number, name: second.path }
  }
}

// The folder's watch has reported a second move, so it was renamed there and back. But a removal is
// reported in the same way, so an empty folder needs a new watch.
fn Recorder.undo_swap(edit self, pair: Pair) {
  edit event = @trace.events[pair.first - 1]
  :swapped(source, _) = copy event.action else panic("it was recorded as a swap")
  event.action = :renamed(source, pair.name)

  subtree = @detach(pair.name)
  if subtree[..] is [(_, :watched_folder(id))] { @strays.add(id) }
  @forget(source)
  @complete_rename(
    Departure { number: pair.second, path: pair.name, subtree, came_by: none },
    source,
  )
  @second_halves.swap_remove(pair.second)
}

// Drops a name that only a swap would have left.
fn Recorder.forget(edit self, path: Str) {
  @unwatched.swap_remove(path)
  _ = @detach(path)
}

fn Recorder.add_name(edit self, path: Str, since: EventNumber) {
  @attach(path, unknown_subtree(path), since)
}

fn Recorder.attach(edit self, top: Str, subtree: Subtree, since: EventNumber) {
  for (rest, node) in subtree {
    path = top + rest
    if node is :watched_folder(id) and not @strays.has(id) {
      @watches[id] = path
      _ = @tree.put(path, node)
    } else if node is :file {
      _ = @tree.put(path, :file)
      @saved_names.push(path)
    } else {
      @unwatched[path] = since
      _ = @tree.put(path, :unwatched_folder)
    }
  }
}

fn Recorder.detach(edit self, top: Str) -> Subtree {
  if not is_folder(top) or not @tree.has(top) {
    _ = @tree.remove(top)
    @replacements.swap_remove(top)
    return unknown_subtree(top)
  }

  subtree = sorted.with_prefix(@tree.iter(), top).map((path, node) => (copy path[top.size..], node))
  for (rest, node) in subtree {
    path = top + rest
    _ = @tree.remove(path)
    @replacements.swap_remove(path)
    if @unwatched.swap_remove(path) is not none { @trace.missed.add(path) }
    if node is :watched_folder(id) {
      @watches.swap_remove(id)
      @assumed_swaps.swap_remove(id)
    }
  }

  subtree
}

// What's known of a name that has just appeared.
fn unknown_subtree(path: Str) -> Subtree {
  [("", if is_folder(path) { :unwatched_folder } else { :file })]
}

fn moves_of(subtree: Subtree, from: Str?, to: Str?) -> List<Move> {
  var moves = List<Move>()
  for (rest, node) in subtree {
    if node is :file {
      moves.push(Move { from: from.map(top => top + rest), to: to.map(top => top + rest) })
    }
  }

  moves
}
