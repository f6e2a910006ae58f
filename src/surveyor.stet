// Looks at the watched folder before and after the run, for what its events can't show.
import file_details
import io
import ./symlinks
import ./trace { Survey, Trace }

// Every file in the watched folder at one moment, by its path there.
pub type Stats = Map<Text, io.Stat>

pub type Surveyor { top: Path, before: Stats, symlinked_before: Set<Text> }

// Call this before the exporter starts.
pub fn Surveyor.new(top: Path) -> Surveyor {
  before = file_stats(top)
  Surveyor { top, symlinked_before: symlinks_to_folders(top, before), before }
}

pub fn Surveyor.empty_before(self) -> Set<Text> { empty_files(@before) }

// Returns the symbolic links that led to a folder before the run, or do after it.
pub fn Surveyor.symlinked_folders(self, after: Stats) -> Set<Text> {
  @symlinked_before.union(symlinks_to_folders(@top, after))
}

pub fn Surveyor.survey(self, after: Stats, trace: Trace) -> Survey {
  var survey = Survey { empty: empty_files(after) }
  for path, stat in after {
    survey.present.add(path)
    if @before.get(path) != stat { survey.altered.add(path) }
    if stat.kind is :file and stat.size > 0 { survey.filled.add(path) }
  }

  for path in new_names(trace) {
    if survey.filled.has(path) and has_other_names(@top, path) { survey.hard_linked.add(path) }
  }

  survey
}

// Returns the names that the run gave to a file.
fn new_names(trace: Trace) -> Set<Text> {
  var names = Set<Text>()
  for event in trace.events {
    if event.action is :created(path) { names.add(path) }
    names.extend(event.moves.filter_map(moved => copy moved.to))
  }

  names
}

// A failure leaves that open, so the file is then judged by its events.
fn has_other_names(top: Path, file: Str) -> Bool {
  path = top.inside(file) else panic("a listing has only valid names")
  metadata = file_details.metadata(path, follow: false) catch _ { return false }
  metadata is some(found) and found.links > 1
}

pub fn file_stats(top: Path) -> Stats {
  files = io.walk(top, _ => true).filter(entry => entry.stat.kind is not :folder)
  Map.of(files, entry => (copy entry.name, entry.stat))
}

fn empty_files(stats: Stats) -> Set<Text> {
  Set.of(stats.filter_map((path, stat) => {
    if stat.kind is :file and stat.size == 0 { copy path } else { none }
  }))
}

fn symlinks_to_folders(top: Path, stats: Stats) -> Set<Text> {
  Set.of(stats.filter_map((path, stat) => {
    if stat.kind is :link and may_lead_to_folder(top, path) { "{path}/" } else { none }
  }))
}

fn may_lead_to_folder(top: Path, link: Str) -> Bool {
  stat = symlinks.look_at(symlinks.below(top, link)) catch _ { return true }
  stat?.kind == :folder
}
