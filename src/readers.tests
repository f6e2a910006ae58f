// Generates exports whose indexes really list their maps, and has a reader look at the disk after
// every call. These rules have no `listed as`, so this checks what's inferred from the order alone.
import io
import random
import system { Disks, FakeDisk }
import unix { FakeWatch }
import ./calls { Call, new_file, publish }
import ./findings { Finding, Mismatch }
import ./inspection { Inspection, inspect }
import ./outlines { covers }
import ./references { Description }
import ./scripted { interleave }
import ./simulated { Exporter, start_watcher }

with Fs, Disk, Disks, FileInfo, FileControl = FakeDisk.new(), Watch = FakeWatch.new()

// A map holds its edition, and an index has a word such as `a.map=new` for each of its maps. A file
// is whole if it ends with a full stop.
fn read_whole(job: Str, name: Str) -> Text? {
  text = io.read_text("out/{job}/{name}") catch io.Error { reason: :missing, .. } { return none }
  copy try text.strip_suffix(".")
}

// Returns the files that a reader of this job would now find missing, unfinished or of the wrong
// edition.
fn broken_files(job: Str) -> List<Text> {
  if not io.exists("out/{job}/index") { return [] }
  index = read_whole(job, "index") else return ["{job}/index"]
  index.words().filter_map(entry => {
    (name, edition) = entry.cut('=')
    if read_whole(job, name) == edition { none } else { "{job}/{name}" }
  })
}

// The edition of a map that the old index lists, and the one that the new index does.
table Change | before: Str? | after: Str? {
  absent     | none         | none
  kept       | "old"        | "old"
  dropped    | "old"        | none
  added      | none         | "new"
  replaced   | "old"        | "new"
}

type Method = by_rename | by_matching_name | remove_first | in_place | renamed_early | over_empty

// `existed` says whether there's an old file of this name.
fn save(folder: Str, name: Str, contents: Str, existed: Bool, method: Method) -> List<Call> {
  path = folder + name
  temporary = if method is :by_matching_name and name != "index" {
    "{folder}new-{name}"
  } else {
    "{folder}.{name}"
  }

  renamed = publish(path, "{contents}.", temporary)
  writes: List<Call> = [:write(path, "half"), :write(path, "{contents}."), :close(path)]
  match method {
    :remove_first if existed => [Call.remove(path)] + renamed
    :over_empty if not existed => [Call.create(path), :close(path)] + renamed
    :in_place => if existed { writes } else { [Call.create(path)] + writes }
    :renamed_early => [Call.create(temporary), :rename(temporary, path)] + writes
    :by_rename | :by_matching_name | :remove_first | :over_empty => renamed
  }
}

// Where the export is built, and what then becomes of that folder.
type Site = own_folder | own_folder_renamed | stage_renamed | stage_swapped

type Job { name: Text, has_maps: Bool, setup: List<Call>, calls: List<Call> }

const map_names = ["a.map", "b.map", "c.map"]

fn listing(editions: [Str?]) -> Text {
  var words = List<Text>()
  for at, edition in editions {
    if edition is some(text) { words.push("{map_names[at]}={text}") }
  }

  words.join(" ")
}

fn one_of<T: Copy>(edit rng: random.Rng, choices: [T]) -> T { choices[rng.below(choices.size)] }

fn draw_job(edit rng: random.Rng, name: Str, methods: [Method], needs_a: Bool) -> Job {
  folder = "{name}/"
  site = one_of(edit rng, Site.all)
  is_update = site is :own_folder_renamed or rng.below(3) > 0
  changes = map_names.map(map => if needs_a and map == "a.map" {
    if is_update { one_of(edit rng, [Change.kept, :replaced]) } else { Change.added }
  } else if is_update {
    one_of(edit rng, Change.all)
  } else {
    one_of(edit rng, [Change.added, :absent])
  })

  var setup: List<Call> = [:create(folder)]
  for at, change in changes {
    if change.before is some(edition) { setup += new_file(folder + map_names[at], "{edition}.") }
  }

  if is_update {
    setup += new_file("{folder}index", "{listing(changes.map(change => change.before))}.")
  }

  is_staged = site is :stage_renamed | :stage_swapped
  built_in = if is_staged { "{one_of(edit rng, [".", "new-"])}{folder}" } else { copy folder }
  index = listing(changes.map(change => change.after))
  var saves: List<List<Call>> = [
    save(built_in, "index", index, is_update and not is_staged, one_of(edit rng, methods)),
  ]
  for at, change in changes {
    existed = change.before is not none and not is_staged
    if change.after is some(edition) and not (existed and change is :kept) {
      saves.push(save(built_in, map_names[at], edition, existed, one_of(edit rng, methods)))
    } else if existed and change is :dropped {
      saves.push([:remove(folder + map_names[at])])
    }
  }

  work = interleave(edit rng, saves)
  calls = match site {
    :own_folder => work
    :own_folder_renamed => work + [Call.rename(folder, "done-{folder}")]
    :stage_renamed => [Call.create(built_in)]
      + work
      + [Call.rename(folder, ".old-{folder}"), :rename(built_in, folder)]
    :stage_swapped => [Call.create(built_in)] + work + [Call.swap(built_in, folder)]
  }

  Job { name, has_maps: changes.any(change => change is not :absent), setup, calls }
}

// `broken[n]` is what a reader could have found broken between event n and the next.
type Outcome {
  inspection: Inspection,
  broken: List<Set<Text>>,
  has_maps: Bool,
  // The temporary names that were used, and that the rules describe.
  temporary_names: List<Text>,
}

// Exports two jobs at the same time. With `needs_a`, the rules name a.map outright, and with
// `ignores` they ignore the temporary names.
fn export(seed: u32, methods: [Method], needs_a: Bool = false, ignores: Bool = false) -> Outcome {
  var rng = random.new(seed)
  jobs = ["north", "south"].map(name => draw_job(edit rng, name, methods, needs_a))
  calls = interleave(edit rng, jobs.map(job => copy job.calls))

  var exporter = Exporter(jobs.flat_map(job => copy job.setup)), watcher = start_watcher()
  var broken: List<Set<Text>> = [Set()]
  for at, call in calls {
    exporter.make(call)
    watcher.catch_up()
    is_same_event =
      call is :write(path, _) and calls.get(at - 1) is some(:write(last, _)) and last == path
    if not is_same_event { broken.push(Set()) }
    for job in jobs { broken[broken.size - 1].extend(broken_files(job.name)) }
  }

  description = Description.parse(
    `{job}/index -> {job}/*.map`
      + (if needs_a { `, {job}/a.map` } else { "" })
      + (if ignores { "\nignore new-*, */new-*" } else { "" })
  )

  var temporary = Set<Text>()
  for call in calls {
    if call is :create(path) | :rename(_, path) and path.contains("new-") { temporary.add(path) }
  }

  Outcome {
    inspection: inspect(description, watcher.finish(:exited(0))),
    broken,
    has_maps: jobs.any(job => job.has_maps),
    temporary_names: temporary.keys().filter(path => description.describes(path)).sorted(),
  }
}

// Returns the files that the findings blame just after this event.
fn Outcome.blamed(self, number: Int) -> Set<Text> {
  Set.of(
    @inspection.findings
      .filter(finding => covers(finding, number))
      .flat_map(finding => match finding.problem {
        :partial_write(path, _) | :empty_file(path) => List.filled(1, copy path)
        :out_of_step(_, _, targets) => copy targets
      })
  )
}

fn job_of(path: Str) -> Text { path.cut('/').0 }

test "whatever a reader could find broken is in a finding at that moment" (
  seed: u32,
  needs_a: Bool,
  ignores: Bool,
) {
  outcome = export(seed, Method.all, needs_a, ignores)
  for number, broken in outcome.broken {
    // An index that's being written stands for its maps until it's closed.
    blamed = outcome.blamed(number)
    for path in broken {
      expect blamed.has(path) or blamed.has("{job_of(path)}/index")
    }
  }
}

const whole_file_methods = [Method.by_rename, :by_matching_name, :remove_first]

test "if files are put in place whole, a job has a finding just while a reader could be hurt" (
  seed: u32,
  needs_a: Bool,
  ignores: Bool,
) {
  outcome = export(seed, whole_file_methods, needs_a, ignores)
  expect outcome.inspection.findings.all(finding => finding.problem is :out_of_step(_, _, _))
  for number, broken in outcome.broken {
    expect Set.of(outcome.blamed(number).map(job_of)) == Set.of(broken.map(job_of))
  }

  if outcome.broken.any(broken => not broken.is_empty()) {
    expect outcome.inspection.verdict() == :unsafe
  } else if not outcome.temporary_names.is_empty() {
    expect outcome.inspection.doubts == [:temporary(outcome.temporary_names)]
    expect outcome.inspection.findings.is_empty()
  } else {
    // With no map at all, no order was checked.
    expect outcome.inspection.doubts == if outcome.has_maps { [] } else { [:no_references] }
    expect outcome.inspection.findings.is_empty()
  }
}

test "two jobs with no maps are inconclusive" {
  outcome = export(4263027079, whole_file_methods, ignores: true)
  expect not outcome.has_maps and outcome.inspection.doubts == [:no_references]
}

test "the drawn exports include clean ones, and each kind of mismatch" {
  inspections =
    List.filled_by(30, seed => export(u32(seed), whole_file_methods, ignores: true).inspection)
  expect inspections.any(inspected => inspected.verdict() is :clean)
  found = inspections.flat_map(inspected => copy inspected.findings)
  for kind in Mismatch.all {
    expect found.any(finding => finding.problem is :out_of_step(named, _, _) and named == kind)
  }
}
