// Works out a safer order in which to make the same changes.
import graph
import ./history { Histories }
import ./references { References }

pub type Plan =
  // To take the steps again over their own output, first remove those indexes in that order.
  | steps(List<Step>, before_repeating: List<Text>)
  // Whichever of these files comes first refers to one that hasn't come yet.
  | cycle(List<Text>)

// A step's files don't refer to each other, so they can go in any order.
pub data Step { kind: StepKind, paths: List<Text> }

pub type StepKind =
  | take_down  // Remove an old index, because what it lists is about to change.
  | publish    // Rename a finished file into place.
  | clean_up   // Remove a file that nothing lists any more.

type Edges = Map<Text, List<Text>>

pub fn safer_order(files: Histories, references: References) -> Plan {
  existed = paths_where(files, history.existed_at_start)
  remaining = paths_where(files, history.exists_at_end)

  // An index that's read may list other files at the end than it did before the run.
  var old_indexes_of = Edges(), indexes_of = Edges(), required_by = Edges()
  for index, targets in references {
    last = history.versions_of(files, index).size - 1
    for reference in targets {
      if reference.version is none or (reference.version == 0 and existed.has(index)) {
        old_indexes_of.get_or_insert(reference.target, []).push(index)
      }

      if not reference.holds_for(last) { continue }
      indexes_of.get_or_insert(reference.target, []).push(index)
      if reference.is_required and not reference.stand_ins.any(path => remaining.has(path)) {
        required_by.get_or_insert(index, []).push(reference.target)
      }
    }
  }

  wanted = graph.reachable(remaining.keys(), path => neighbors(required_by, path))

  // A change calls for a new version of each index above it, and of any missing file that those
  // need.
  changed = paths_where(files, history.is_changed)
    .keys()
    .filter(path => existed.has(path) or wanted.has(path))
  involved = graph.reachable(changed, path => {
    above = neighbors(indexes_of, path).filter(index => wanted.has(index))
    if wanted.has(path) {
      above + neighbors(required_by, path).filter(target => not remaining.has(target))
    } else {
      above
    }
  })

  old_indexes = involved.keys()
    .filter(path => wanted.has(path) and existed.has(path))
    .flat_map(path => neighbors(old_indexes_of, path))
    .filter(index => existed.has(index))
  taken_down = graph.reachable(
    old_indexes,
    path => neighbors(old_indexes_of, path).filter(index => existed.has(index)),
  )

  (bottom_up, top_down) = (
    layers(involved, indexes_of),
    layers(involved, old_indexes_of).reversed(),
  ) catch Cycle(cycle) {
    return :cycle(cycle.paths)
  }

  take_downs = steps(:take_down, top_down, path => taken_down.has(path))
  var taken_down_at = Map<Text, Size>()
  for at, step in take_downs {
    for path in step.paths { taken_down_at[path] = at }
  }

  // Next time, each file that's published replaces an old one, so every index above it has to go.
  // An index that a step takes down has to go sooner if it refers to one of the others, or has come
  // to list one that the steps take down no later.
  new_indexes = involved.keys()
    .filter(path => wanted.has(path))
    .flat_map(path => neighbors(indexes_of, path).filter(index => {
      wanted.has(index) and not goes_first(taken_down_at, index, path)
    }))

  in_the_way = graph.reachable(
    new_indexes,
    path => neighbors(indexes_of, path).filter(index => wanted.has(index)),
  )

  :steps(
    take_downs
      + steps(:publish, bottom_up, path => wanted.has(path))
      + steps(:clean_up, top_down, path => not wanted.has(path) and not taken_down.has(path)),
    steps(:take_down, bottom_up.reversed(), path => in_the_way.has(path))
      .flat_map(step => copy step.paths),
  )
}

// Returns whether a step takes `index` down, and does so before any that takes `target` down.
fn goes_first(taken_down_at: Map<Text, Size>, index: Str, target: Str) -> Bool {
  taken_down_at.get(index) is some(at)
    and not (taken_down_at.get(target) is some(other) and other <= at)
}

data Cycle { paths: List<Text> }

// Sorts the paths into layers, so that each file is in a later layer than all that it refers to.
fn layers(paths: Set<Text>, indexes_of: Edges) -> List<List<Text>> {
  var edges = List<(Text, Text)>()
  for target in paths {
    for index in neighbors(indexes_of, target) {
      if paths.has(index) { edges.push((index, target)) }
    }
  }

  order = match graph.dependency_order(paths.keys(), edges) {
    :sorted(order) => order
    :cycle(cycle) => fail Cycle { paths: cycle }
  }

  var heights = Map<Text, Int>(), by_height = List<List<Text>>()
  for path in order {
    height = copy heights.get_or_insert(path, 0)
    by_height.grow_to(height + 1, [])
    by_height[height].push(path)
    for index in neighbors(indexes_of, path) {
      edit above = heights.get_or_insert(index, 0)
      above = max(above, height + 1)
    }
  }

  by_height
}

fn steps(kind: StepKind, in_order: [List<Text>], is_included: fn(Str) -> Bool) -> List<Step> {
  in_order
    .map(layer => Step { kind, paths: layer.filter(path => is_included(path)).sorted() })
    .filter(step => not step.paths.is_empty())
}

fn paths_where(files: Histories, test: fn([history.Version]) -> Bool) -> Set<Text> {
  Set.of(files.filter_map((path, versions) => if test(versions) { copy path } else { none }))
}

fn neighbors(edges: Edges, path: Str) -> List<Text> {
  if edges.get(path) is some(paths) { paths } else { [] }
}
