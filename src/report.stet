// Words what was observed for the developer.
import printf
import ./doubts { Doubt }
import ./evidence { Citation }
import ./findings { Finding, Problem }
import ./history { Histories, Version }
import ./inspection { Inspection }
import ./plan { Plan, Step, StepKind }
import ./trace { Action, Event }

pub fn text(inspection: Inspection) -> Text {
  var lines = section("Saving methods", method_lines(inspection.files))
  for at, finding in inspection.findings {
    lines.append(
      section("Finding {at + 1}: {problem_title(finding.problem)}", finding_lines(finding))
    )
  }

  if not inspection.findings.is_empty() {
    lines.append(section("A safer order", plan_lines(inspection.safer_order)))
  }

  lines.append(section("Notes", note_lines(inspection)))
  lines.append(section("Doubts", doubt_lines(inspection.doubts)))
  lines.push(verdict_line(inspection))
  as_text(lines)
}

// Returns the last line of `text`.
pub fn verdict_text(inspection: Inspection) -> Text { as_text([verdict_line(inspection)]) }

// Lists every event, one to a line.
pub fn event_log(events: [Event]) -> Text {
  var lines = List<Text>()
  for at, event in events {
    lines.push(event_line(Citation { number: at + 1, time: event.time, action: event.action }))
  }

  as_text(section("Events", lines))
}

fn section(title: Str, lines: [Text]) -> List<Text> {
  if lines.is_empty() { [] } else { [copy title] + lines.map(line => "  {line}") + [copy ""] }
}

// File names come from another program, so they mustn't be able to forge a line or drive a
// terminal.
fn as_text(lines: [Text]) -> Text {
  lines.map(line => printf.replace_control_chars(line) + "\n").join("")
}

fn method_lines(files: Histories) -> List<Text> {
  var lines = List<Text>()
  for path in files.keys().sorted() {
    steps = save_steps(history.versions_of(files, path))
    if not steps.is_empty() { lines.push("{path}: {steps.join("; ")}") }
  }

  lines
}

fn save_steps(versions: [Version]) -> List<Text> {
  var steps = List<Text>()
  for at, version in versions {
    if version.method is not :existing { steps.push(version.method.text) }
    if version.end is some(end) and versions.get(at + 1)?.start != end { steps.push("removed") }
  }

  steps
    .chunks_by(step => step[..])
    .map(run => if run.size == 1 { copy run[0] } else { "{run[0]} ({run.size} times)" })
}

fn problem_title(problem: Problem) -> Text {
  match problem {
    :partial_write(path, _) => "partial write of {path}"
    :empty_file(path) => "{path} was empty"
    :out_of_step(:early_index, index, _) => "{index} was published too early"
    :out_of_step(:missing_target, index, _) => "{index} referred to a missing file"
    :out_of_step(:mixed_versions, index, _) => "old and new files were mixed under {index}"
  }
}

fn problem_text(problem: Problem) -> Text {
  match problem {
    :partial_write(_, method) => "It was {method.text}, so a reader could get only part of it."
    :empty_file(_) => "A reader could take the empty file for the real one."
    :out_of_step(:early_index, _, targets) =>
      "A reader could follow it to {file_list(targets)} before the save was done."
    :out_of_step(:missing_target, _, targets) =>
      "A reader could follow it and not find {file_list(targets)}."
    :out_of_step(:mixed_versions, _, targets) =>
      "A reader could get part of the old export with the new {file_list(targets)}."
  }
}

fn file_list(paths: [Text]) -> Text {
  if paths.size <= 4 {
    paths.join(", ")
  } else {
    "{paths[..3].join(", ")} and {paths.size - 3} more"
  }
}

fn finding_lines(finding: Finding) -> List<Text> {
  until = finding.until.map(number => "#{number}") else "the end of the recording"
  [problem_text(finding.problem), "Unsafe from #{finding.from} until {until}:"]
    + finding.evidence.citations.map(cited => "  {event_line(cited)}")
}

const folder_advice = "build the export in a new folder, and rename or swap that into place."

fn plan_lines(plan: Plan) -> List<Text> {
  match plan {
    :steps(steps, before_repeating) => step_lines(steps) + repeat_lines(before_repeating)
    :cycle(paths) => [
      "No order of single files is safe, as these refer to each other: {file_list(paths)}.",
      "So {folder_advice}",
    ]
  }
}

fn step_lines(steps: [Step]) -> List<Text> {
  var lines = List<Text>()
  if steps.is_empty() or steps.any(step => step.kind is :publish) {
    lines.push("1. Write and close each file under a temporary name that readers pass over.")
  }

  first_number = lines.size + 1
  for at, step in steps {
    lines.push("{first_number + at}. {step_text(step.kind)}")
    lines.append(path_lines(step.paths))
  }

  if steps.any(step => step.kind is :take_down) {
    lines.push("To keep an export available throughout, give the files that change new names,")
    lines.push("or {folder_advice}")
  }

  lines
}

fn repeat_lines(indexes: [Text]) -> List<Text> {
  if indexes.is_empty() { return [] }
  [copy "If a later export uses these names again, first remove:"] + path_lines(indexes)
}

fn path_lines(paths: [Text]) -> List<Text> { paths.map(path => "     {path}") }

table step_text(kind: StepKind) -> Str {
  :take_down => "Remove, so that readers find no export until it's whole again:"
  :publish   => "Rename into place:"
  :clean_up  => "Remove:"
}

fn note_lines(inspection: Inspection) -> List<Text> {
  inspection.unmatched_patterns.map(pattern => "No file matched {pattern}.")
}

fn doubt_lines(doubts: [Doubt]) -> List<Text> {
  var lines = doubts.map(doubt_text)
  if doubts.any(doubt => doubt is :unseen(_) | :missed(_)) {
    lines.push(
      "To see into a new folder, make it inside the watched one, and use --one-cpu or make it before the run."
    )
  }

  lines
}

fn doubt_text(doubt: Doubt) -> Text {
  match doubt {
    :cut_short(:overflow) => "The event queue overflowed, so the rest of the run wasn't seen. Raise fs.inotify.max_queued_events."
    :cut_short(:folder_gone) => "The watched folder was moved or removed, so the rest of the run wasn't seen. Watch the folder above it."
    :cut_short(:cannot_watch(reason)) =>
      "Watching failed, so the rest of the run wasn't seen: {reason}."
    :exporter_failed(:exited(code)) => "The exporter failed with exit code {code}."
    :exporter_failed(:killed(signal)) => "The exporter was killed by signal {signal}."
    :exporter_failed(:interrupted(_)) => "The run was interrupted."
    :unseen(path) => "{path} was saved before its folder could be watched."
    :missed(path) => "{path} couldn't be watched in time."
    :unexplained(path) =>
      "{path} changed with no event to show how, as through a hard link or a mapping."
    :temporary(paths) => "These match a rule but were taken to be temporary. If readers pass over them, add an ignore line: {file_list(paths)}."
    :unread(index) => "{index} couldn't be read, so what it listed wasn't checked."
    :moved_in(index) => "{index} was moved in from an unwatched place, so another version may have gone unseen. Rename it from a hidden name inside the watched folder instead."
    :unlisted(paths) => "These were saved, but no index lists them: {file_list(paths)}."
    :symlink(folder) =>
      "{folder.trim_suffix("/")} is a symbolic link, so what's behind it wasn't watched."
    :maybe_empty(path) =>
      "{path} was first created with no write, so it was empty unless it was a link."
    :maybe_renamed(from, to) =>
      "{from} was taken to be swapped with {to}, but may have been renamed to it and back."
    :no_references => "No rule links a file that changed to another file, so no order was checked."
  }
}

fn verdict_line(inspection: Inspection) -> Text {
  count = inspection.findings.size.with_noun("finding", "findings")
  match inspection.verdict() {
    :clean => "CLEAN: no unsafe interval in this run."
    :unsafe => if inspection.doubts.is_empty() {
      "UNSAFE: {count}."
    } else {
      "UNSAFE: {count}, and there may be more."
    }
    :inconclusive => "INCONCLUSIVE: no findings, but see the doubts above."
  }
}

fn event_line(event: Citation) -> Text {
  milliseconds = (event.time.float_seconds() * 1000.0).to_fixed(1)
  "{"#{event.number}".pad_end(5)} {milliseconds.pad_start(7)} ms  {action_text(event.action)}"
}

fn action_text(action: Action) -> Text {
  match action {
    :created(path) => "create   {path}"
    :wrote(path) => "write    {path}"
    :closed(path) => "close    {path}"
    :removed(path) => "remove   {path}"
    :renamed(from, to) => "rename   {from} -> {to}"
    :swapped(first, second) => "swap     {first} <-> {second}"
    :moved_in(path) => "move in  {path}"
    :moved_out(path) => "move out {path}"
  }
}
