// Works out a safer order in which to make the same changes.
import graph
import ./history { Histories }
import ./references { References }

pub type Plan =
  // To take the steps again over their own output, first remove those indexes in that order.
  | steps(List<Step>, before_repeating: List<Text>)
  // Whichever of these files comes first refers to one that hasn't come yet.
  | cycle(List<Text>)

// A step's files don't refer to each other, so they can go in any order.
pub data Step { kind: StepKind, paths: List<Text> }

pub type StepKind =
  | take_down  // Remove an old index, because what it lists is about to change.
  | publish    // Rename a finished file into place.
  | clean_up   // Remove a file that nothing lists any more.

pub fn safer_order(files: Histories, references: References) -> Plan {
  transition = Transition(files, references)
  (bottom_up, top_down) = (
    layers(transition.involved, transition.after.indexes_of),
    layers(transition.involved, transition.before.indexes_of).reversed(),
  ) catch Cycle(cycle) {
    return :cycle(cycle.paths)
  }

  this_export = transition.steps_of_this_export(bottom_up, top_down)
  before_repeating = transition.removals_before_next_export(this_export, bottom_up)
  :steps(this_export, before_repeating)
}

// What the order has to bring about.
type Transition {
  // The folder as it was before the run.
  before: Folder,
  // The folder as the run left it, with the files that it should have left too.
  after: Folder,
  // The files that the order deals with.
  involved: Set<Text>,
}

// An index that's read may list other files at the end than it did before the run, so each folder
// has its own references.
type Folder { files: Set<Text>, indexes_of: Edges }

type Edges = Map<Text, List<Text>>

fn Transition.new(files: Histories, references: References) -> Transition {
  existed = paths_where(files, history.existed_at_start)
  left = paths_where(files, history.exists_at_end)

  var old_indexes_of = Edges(), new_indexes_of = Edges(), required_by = Edges()
  for index, targets in references {
    last = history.versions_of(files, index).size - 1
    for reference in targets {
      if reference.version is none or (reference.version == 0 and existed.has(index)) {
        old_indexes_of.get_or_insert(reference.target, []).push(index)
      }

      if not reference.holds_for(last) { continue }
      new_indexes_of.get_or_insert(reference.target, []).push(index)
      if reference.is_required and not reference.stand_ins.any(path => left.has(path)) {
        required_by.get_or_insert(index, []).push(reference.target)
      }
    }
  }

  before = Folder { files: existed, indexes_of: old_indexes_of }
  after = Folder {
    files: graph.reachable(left.keys(), path => neighbors(required_by, path)),
    indexes_of: new_indexes_of,
  }

  // A change calls for a new version of each index above it, and of any missing file that those
  // need.
  changed = paths_where(files, history.is_changed)
    .keys()
    .filter(path => before.has(path) or after.has(path))
  involved = graph.reachable(changed, path => if after.has(path) {
    after.indexes(path) + neighbors(required_by, path).filter(target => not left.has(target))
  } else {
    after.indexes(path)
  })

  Transition { before, after, involved }
}

fn Folder.has(self, path: Str) -> Bool { @files.has(path) }

// Returns the indexes in this folder that refer to `path`.
fn Folder.indexes(self, path: Str) -> List<Text> {
  neighbors(@indexes_of, path).filter(index => @has(index))
}

fn Folder.with_indexes_above(self, paths: [Text]) -> Set<Text> {
  graph.reachable(paths, path => @indexes(path))
}

// Every old index above a file that's replaced comes down first. Then the files are published from
// the bottom, and those that are no longer needed are removed from the top.
fn Transition.steps_of_this_export(self, bottom_up: Layers, top_down: Layers) -> List<Step> {
  replaced = @involved.keys().filter(path => @before.has(path) and @after.has(path))
  taken_down = @before.with_indexes_above(replaced.flat_map(path => @before.indexes(path)))
  steps(:take_down, top_down, path => taken_down.has(path))
    + steps(:publish, bottom_up, path => @after.has(path))
    + steps(:clean_up, top_down, path => not @after.has(path) and not taken_down.has(path))
}

// Next time, each file that's published replaces an old one, so every index above it has to go. An
// index that a step takes down has to go sooner if it refers to one of the others, or has come to
// list one that the steps take down no later.
fn Transition.removals_before_next_export(
  self,
  this_export: [Step],
  bottom_up: Layers,
) -> List<Text> {
  var taken_down_at = Map<Text, Size>()
  for at, step in this_export {
    if step.kind is not :take_down { continue }
    for path in step.paths { taken_down_at[path] = at }
  }

  published = @involved.keys().filter(path => @after.has(path))
  removed_first = @after.with_indexes_above(published.flat_map(path => {
    @after.indexes(path).filter(index => not goes_first(taken_down_at, index, path))
  }))

  steps(:take_down, bottom_up.reversed(), path => removed_first.has(path))
    .flat_map(step => copy step.paths)
}

// Returns whether a step takes `index` down, and does so before any that takes `target` down.
fn goes_first(taken_down_at: Map<Text, Size>, index: Str, target: Str) -> Bool {
  taken_down_at.get(index) is some(at)
    and not (taken_down_at.get(target) is some(other) and other <= at)
}

type Layers = List<List<Text>>

data Cycle { paths: List<Text> }

// Sorts the paths into layers, so that each file is in a later layer than all that it refers to.
fn layers(paths: Set<Text>, indexes_of: Edges) -> Layers {
  var edges = List<(Text, Text)>()
  for target in paths {
    for index in neighbors(indexes_of, target) {
      if paths.has(index) { edges.push((index, target)) }
    }
  }

  order = match graph.dependency_order(paths.keys(), edges) {
    :sorted(order) => order
    :cycle(cycle) => fail Cycle { paths: cycle }
  }

  var heights = Map<Text, Int>(), by_height = Layers()
  for path in order {
    height = copy heights.get_or_insert(path, 0)
    by_height.grow_to(height + 1, [])
    by_height[height].push(path)
    for index in neighbors(indexes_of, path) {
      edit above = heights.get_or_insert(index, 0)
      above = max(above, height + 1)
    }
  }

  by_height
}

fn steps(kind: StepKind, in_order: Layers, is_included: fn(Str) -> Bool) -> List<Step> {
  in_order
    .map(layer => Step { kind, paths: layer.filter(path => is_included(path)).sorted() })
    .filter(step => not step.paths.is_empty())
}

fn paths_where(files: Histories, test: fn([history.Version]) -> Bool) -> Set<Text> {
  Set.of(files.filter_map((path, versions) => if test(versions) { copy path } else { none }))
}

fn neighbors(edges: Edges, path: Str) -> List<Text> {
  if edges.get(path) is some(paths) { paths } else { [] }
}
