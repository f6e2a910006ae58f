// Finds the intervals in which an index and the files that it refers to were out of step.
//
// Each version of an index is judged over its *span*: from when it was ready until it was replaced
// or removed. Under a rule with a `*`, what a version lists isn't known, so NOTES.md says how
// that's inferred.
import ./evidence { cite }
import ./findings { Finding, Mismatch }
import ./history { Histories, Version }
import ./references { Reference, References }
import ./trace { EventNumber, Run, before_run }

type Span {
  index: Version,
  // When the version before this one was ready.
  previous: EventNumber,
  // It's the exporter's last word, so it's meant to list whatever is saved after it too.
  is_final: Bool,
  is_recorded_in_full: Bool,
}
  claim @index.is_dated()

// If it's behind a symbolic link, it may have been there even when its events say that it wasn't.
type Target { path: Str, is_required: Bool, is_behind_symlink: Bool, versions: [Version] }
  claim history.are_dated(@versions)

type Needs {
  targets: List<Target> = [],
  // The sets of targets of which the index needs at least one.
  choices: List<List<Target>> = [],
}

// An interval in which one target was out of step, with the events that show it.
type Lapse {
  kind: Mismatch,
  target: Text,
  from: EventNumber,
  until: EventNumber?,
  numbers: List<EventNumber>,
}
  claim @from != before_run and @until != before_run

pub fn mismatches(run: Run, files: Histories, references: References) -> List<Finding> {
  proved require every _, versions in files { history.are_dated(versions) }
  claim every finding in result { finding.problem is :out_of_step(_, _, _) }
  claim every finding in result { finding.is_shown_by(run.trace.events) }

  var found = List<Finding>()
  for index, referred in references {
    versions = history.versions_of(files, index)
    by_version = referred.group_by(reference => reference.version)
    of_every_version = by_version.get(none) else []

    first_in_use = history.first_in_use(versions)
    for at, version in versions {
      if at < first_in_use { continue }
      if version.method is :unseen { continue }  // Nothing says when it appeared.
      needs = needs_of(run, files, of_every_version + (by_version.get(at) else []))
      span = Span {
        index: version,
        previous: if at == 0 { before_run } else { versions[at - 1].ready() },
        is_final: at == versions.size - 1 and run.is_complete(),
        is_recorded_in_full: run.trace.cut is none,
      }

      for group in overlapping(
        span.lapses(needs.targets) + needs.choices.flat_map(choice => span.absences(choice))
      ) {
        found.push(span.finding(run, index, group))
      }
    }
  }

  found
}

fn needs_of(run: Run, files: Histories, referred: [Reference]) -> Needs {
  proved require every _, versions in files { history.are_dated(versions) }

  var needs = Needs {}
  for reference in referred {
    if reference.stand_ins.is_empty() {
      needs.targets.push(target_at(run, files, reference.target, reference.is_required))
    } else {
      var choice: List<Target> = [target_at(run, files, reference.target, reference.is_required)]
      for path in reference.stand_ins { choice.push(target_at(run, files, path, true)) }
      if choice.all(target => target.is_required) { needs.choices.push(choice) }
    }
  }

  needs
}

fn target_at(run: Run, files: Histories, path: Str, is_required: Bool) -> Target {
  proved require every _, versions in files { history.are_dated(versions) }

  is_behind_symlink = run.is_behind_symlink(path)
  Target {
    path,
    is_required: is_required and not is_behind_symlink,
    is_behind_symlink,
    versions: history.versions_of(files, path),
  }
}

fn Span.lapses(self, targets: [Target]) -> List<Lapse> {
  var lapses = List<Lapse>(), replaced = List<Target>()
  for target in targets {
    versions = @versions_within(target.versions)
    held = versions.first_where(version => version.start <= @index.ready())
    later = versions.filter(version => version.ready() > @index.ready())
    is_listed = target.is_required or (held is some(version) and @was_made_for(version))
    if is_listed and not target.is_behind_symlink { lapses.append(@gaps(target, versions)) }

    if later.last() is some(last) and @is_waiting_for(target, held is not none, last) {
      lapses.push(@early(target, later))
    } else if held is some(old_one)
        and versions.get(1) is some(new_one)
        and (is_listed or old_one.end == new_one.start) {
      replaced.push(Target { ..target, versions })
    }
  }

  // The first round is each target's first replacement, and so on. Its mix lasts to the end of the
  // span, unless the index is left alone.
  var round: Size = 1
  while not replaced.is_empty() {
    lapses.append(@mixes(replaced.map(target => (target.path, copy target.versions[round]))))
    round += 1
    replaced.retain(target => @is_left_alone() and round < target.versions.size)
  }

  lapses
}

fn Span.is_left_alone(self) -> Bool { @index.method is :existing and @index.end is none }

// Returns the versions that a reader of this index could have met.
fn Span.versions_within(self, versions: [Version]) -> [Version] {
  proved require history.are_dated(versions)
  claim history.are_dated(result)

  first = versions.partition_point(version => version.has_ended_by(@index.ready()))
  rest = versions[first..]
  rest[..rest.partition_point(version => not @index.has_ended_by(version.start))]
}

// A file that's merely left over from an earlier export may be cleared away once the index is new.
fn Span.was_made_for(self, version: Version) -> Bool {
  @index.method is :existing or version.ready() > @previous
}

// Returns whether the index was published ahead of `last`, which is the target's last save in the
// span.
fn Span.is_waiting_for(self, target: Target, was_present: Bool, last: Version) -> Bool {
  if @index.method is :existing { return false }
  is_scratch = not was_present and last.end is some(end) and not @index.has_ended_by(end)
  (target.is_required and not was_present) or (@is_final and not is_scratch)
}

fn Span.early(self, target: Target, later: [Version]) -> Lapse {
  proved require @index.method is not :existing
  proved require every version in later { version.ready() > before_run }

  awaited = if @is_final { later[later.size - 1] } else { later[0] }
  until = @clip(awaited.ready())
  Lapse {
    kind: :early_index,
    target: target.path,
    from: @index.ready(),
    until,
    numbers: [awaited.start],
  }
}

// Returns the intervals in which a file that the index lists wasn't there.
fn Span.gaps(self, target: Target, versions: [Version]) -> List<Lapse> {
  proved require history.are_dated(versions)

  var gaps = List<Lapse>()

  // A recording that was cut short may not have listed the target's folder yet.
  if versions.is_empty() and @index.method is not :existing and @is_recorded_in_full {
    gaps.push(missing(target.path, @index.ready(), @index.end))
  }

  for at, version in versions {
    if version.end is some(end) and not @index.has_ended_by(end) {
      back = versions.get(at + 1)?.start
      if back == end { continue }
      gaps.push(missing(target.path, end, back else @index.end))
    }
  }

  gaps
}

// Returns the intervals in which none of these targets was there.
fn Span.absences(self, targets: [Target]) -> List<Lapse> {
  var stays = List<Stay>()
  for target in targets {
    for version in @versions_within(target.versions) { stays.push(Stay { target, version }) }
  }

  stays.sort_by(stay => stay.version.start)
  first = stays.first() else return @gaps(targets[0], [])

  var lapses = List<Lapse>(), longest = first
  if first.version.start > @index.ready() and @index.method is not :existing {
    lapses.push(@early(first.target, [first.version]))
  }

  for stay in stays {
    end = longest.version.end else return lapses
    if end < stay.version.start {
      lapses.push(missing(longest.target.path, end, stay.version.start))
    }

    if not stay.version.has_ended_by(end) { longest = stay }
  }

  lapses + @gaps(longest.target, [longest.version])
}

// One version of a target.
type Stay { target: Target, version: Version }
  claim @version.is_dated()

fn missing(target: Str, from: EventNumber, until: EventNumber?) -> Lapse {
  proved require from != before_run and until != before_run

  Lapse { kind: :missing_target, target, from, until, numbers: [] }
}

// Once a listed file has been replaced, the set is part old and part new until the index goes too.
fn Span.mixes(self, replacements: [(Str, Version)]) -> List<Lapse> {
  proved require every replacement in replacements {
    replacement.1.start > before_run and replacement.1.is_dated()
  }

  var until = @index.end
  if @is_left_alone() {
    // This export leaves the index alone, so the targets only have to agree with each other.
    if replacements.all(((_, version)) => version.start == replacements[0].1.start) { return [] }
    until = replacements.map(((_, version)) => version.ready()).max()
  }

  replacements.map(((path, version)) => Lapse {
    kind: :mixed_versions,
    target: path,
    from: version.start,
    until,
    numbers: [],
  })
}

// Returns `number`, or the end of the span if that's sooner.
fn Span.clip(self, number: EventNumber) -> EventNumber {
  if @index.end is some(end) { min(end, number) } else { number }
}

// Groups the lapses of one kind that together make an unbroken interval.
fn overlapping(lapses: [Lapse]) -> List<Group> {
  claim every group in result { group.has_its_ends() }

  var groups = List<Group>()
  for lapse in lapses.sorted_by(lapse => (Int(lapse.kind), lapse.from)) {
    if edit groups.last() is some(group)
        and group.kind == lapse.kind
        and not ends_before(group.until, lapse.from) {
      group.add(lapse)
    } else {
      var group = Group { kind: lapse.kind, from: lapse.from, until: lapse.until }
      group.add(lapse)
      groups.push(group)
    }
  }

  groups
}

type Group {
  kind: Mismatch,
  from: EventNumber,
  until: EventNumber?,
  targets: Set<Text> = Set(),
  numbers: List<EventNumber> = [],
}

spec fn Group.has_its_ends(self) -> Bool {
  @from != before_run
    and @numbers.has(@from)
    and if @until is some(until) { until != before_run and @numbers.has(until) } else { true }
}

fn Group.add(edit self, lapse: Lapse) {
  proved require @has_its_ends() or (@from == lapse.from and @until == lapse.until)
  claim @has_its_ends()

  @targets.add(lapse.target)
  @numbers.extend(lapse.numbers)
  @numbers.push(lapse.from)
  if lapse.until is some(until) {
    @numbers.push(until)
    if ends_before(@until, until) { @until = until }
  } else {
    @until = none
  }
}

fn ends_before(until: EventNumber?, number: EventNumber) -> Bool {
  until is some(end) and end < number
}

fn Span.finding(self, run: Run, index: Str, group: Group) -> Finding {
  proved require group.has_its_ends()
  claim result.is_shown_by(run.trace.events)

  Finding {
    problem: :out_of_step(group.kind, index, group.targets.keys()),
    from: group.from,
    until: group.until,
    evidence: cite(run.trace.events, group.numbers + [@index.start, @index.ready()]),
  }
}
