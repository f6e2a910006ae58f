// Tells a hard link that was touched from an empty file.
//
// Both are created, and then closed with no write. Only the disk at the end shows the difference,
// so this follows each file that has content there back through its names.
import ./trace { EventNumber, Run }

// Returns the closes of files that are taken to have had content by then.
pub fn closes_with_content(run: Run) -> Set<EventNumber> {
  // For each such file, by its name at this point, whether it has another at the end. If so, it's
  // taken for a link even if a write, or what a cut recording missed, could have filled it.
  var is_linked = Map<Text, Bool>()
  for path in run.survey.filled {
    if run.trace.cut is none or run.survey.hard_linked.has(path) {
      is_linked[path] = run.survey.hard_linked.has(path)
    }
  }

  var closes = Set<EventNumber>()
  for at, event in reverse run.trace.events {
    match event.action {
      :closed(path) => if is_linked.has(path) { closes.add(at + 1) }
      :wrote(path) => if is_linked.get(path) == false { is_linked.swap_remove(path) }
      :created(path) => { is_linked.swap_remove(path) }
      :removed(_) | :renamed(_, _) | :swapped(_, _) | :moved_in(_) | :moved_out(_) => {}
    }

    for path in event.found { is_linked.swap_remove(path) }

    // In a swap, both files have to leave before either goes back.
    var sources = List<(Text, Bool)>()
    for moved in event.moves {
      if moved.to is some(to)
          and is_linked.swap_remove(to) is some(linked)
          and moved.from is some(from) {
        sources.push((from, linked))
      }
    }

    for (path, linked) in sources { is_linked[path] = linked }
  }

  closes
}
