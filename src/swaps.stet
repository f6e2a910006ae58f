// Tells a swap of two files from a rename there and back.
//
// Linux reports both as a move onto a name that's taken, and then a move back. Only a swap leaves a
// file under that name, which a later event or the disk may show.
import ./trace { Event, EventNumber, Move, Trace }

// Two events that may be the halves of one swap. `name` is the one that was taken.
pub data Pair { first: EventNumber, second: EventNumber, name: Text }

// What became of the file that a swap would have left.
type Sign = present | absent | replaced_by(EventNumber) | unknown

type Inquiry {
  pair: Pair,
  // With no sign either way, it's taken to be a swap.
  is_likely: Bool,
  sign: Sign = :unknown,
  // The moves that the recorder gave that file, along with its folder.
  moves: List<(EventNumber, Move)> = [],
}

// Makes one event of each swap. `second_halves` are those of the swaps that are already known, and
// `present` is the files that are on disk at the end.
pub fn settle(
  take trace: Trace,
  pairs: Map<EventNumber, Pair>,
  take second_halves: Set<EventNumber>,
  present: Set<Text>,
) -> Trace {
  claim result.cut == (old trace).cut

  var proven = Set<EventNumber>(), false_moves = Set<(EventNumber, Move)>()
  for _, inquiry in reverse inquire(trace, pairs, present) {
    // A later swap of the same name needed a file there too.
    is_proven =
      inquiry.sign is :present or (inquiry.sign is :replaced_by(later) and proven.has(later))
    if is_proven {
      proven.add(inquiry.pair.first)
    } else if inquiry.sign is :absent or not inquiry.is_likely {
      false_moves.extend(inquiry.moves)
      continue
    }

    second_halves.add(inquiry.pair.second)
    edit event = trace.events[inquiry.pair.first - 1]
    if copy event.action is :renamed(from, to) {
      event.action = :swapped(from, to)
      event.moves.push(Move { from: to, to: from })
      if not is_proven { trace.guessed_swaps.add((from, to)) }
    }
  }

  var events = List<Event>()
  for at, recorded in replace(edit trace.events, []) {
    if second_halves.has(at + 1) { continue }
    var event = recorded
    event.moves.retain(moved => not false_moves.has((at + 1, moved)))
    events.push(event)
  }

  dropped = second_halves.keys().sorted()
  for edit snapshot in trace.snapshots {
    snapshot.earliest -= dropped.partition_point(number => number <= snapshot.earliest)
    snapshot.latest -= dropped.partition_point(number => number <= snapshot.latest)
  }

  Trace { ..trace, events }
}

// Follows the file that each pair would have left, until there's a sign of it.
fn inquire(trace: Trace, pairs: Map<EventNumber, Pair>, present: Set<Text>) -> List<Inquiry> {
  var search = Search {}
  for at, event in trace.events {
    search.follow(event, at + 1)
    if pairs.get(at + 1) is some(pair) { search.begin(pair, event) }
  }

  if trace.cut is none {
    for path in search.sought.keys() {
      search.end(path, if present.has(path) { :present } else { :absent })
    }
  }

  search.inquiries
}

type Search {
  inquiries: List<Inquiry> = [],
  // The inquiries that have no sign yet, by the name that their file would now have.
  sought: Map<Text, Size> = Map(),
  // The moves onto a name that was probably free after all.
  onto_free_names: Set<EventNumber> = Set(),
}

fn Search.begin(edit self, pair: Pair, second: Event) {
  is_likely = pair.second == pair.first + 1
    and second.action is :renamed(_, _)
    and not @onto_free_names.has(pair.first)
  @sought[pair.name] = @inquiries.size
  @inquiries.push(Inquiry { pair, is_likely })
}

fn Search.end(edit self, path: Str, sign: Sign) {
  if @sought.swap_remove(path) is some(at) { @inquiries[at].sign = sign }
}

fn Search.follow(edit self, event: Event, number: EventNumber) {
  match event.action {
    :created(path) => @end(path, :absent)
    :wrote(path) | :closed(path) | :removed(path) | :renamed(path, _) | :moved_out(path) =>
      @end(path, :present)
    :moved_in(_) | :swapped(_, _) => {}
  }

  // In a swap of folders, every file has to leave before any arrives.
  var arrivals = List<(Text, Size)>()
  for moved in event.moves {
    if moved.from is some(from) and @sought.swap_remove(from) is some(at) {
      @inquiries[at].moves.push((number, moved))
      if moved.to is some(to) { arrivals.push((to, at)) }
    }
  }

  for moved in event.moves {
    if moved.to is some(to) and @sought.get(to) is some(at) {
      if not @inquiries[at].is_likely { @onto_free_names.add(number) }
      @end(to, :replaced_by(number))
    }
  }

  for (path, at) in arrivals { @sought[path] = at }
  for path in event.found { @end(path, :unknown) }
}
