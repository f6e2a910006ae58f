// Saves the report in the file that --report names.
import file_details
import io
import ./aliases { Target }
import ./references { Description }
import ./symlinks

// What a save has to leave as it is.
pub data Inputs {
  rules: Path,
  // The rules file as it was read, by which it's known even if the exporter moves it.
  rules_stat: io.Stat?,
  description: Description,
  watched: Path,
}

pub data CannotSave { message: Text }

type Abandoned {}

// Fails if the file can't be used. It begins a save and abandons it, so the file stays as it is.
pub fn check(file: Setting, inputs: Inputs) {
  claim before io.save_with(_, _, _) { refuse_if_in_use(file, inputs) returned _ }
  claim never uses files except [files.read, io.save_with]

  {
    // A save would only call `reports/` or `.` invalid.
    if io.stat("{file}")?.kind == :folder { fail io.error("{file}", :is_folder) }
    refuse_if_in_use(file, inputs)
    io.save_with("{file}", _ => fail Abandoned {}) catch Abandoned(_) {}
  } catch io.Error(e) {
    fail cannot_save(file, "{e.reason}")
  }
}

// A reader gets the whole old report or the whole new one.
pub fn save(file: Setting, inputs: Inputs, report: Str) {
  claim before io.save(_, data) {
    data == report.bytes and refuse_if_in_use(file, inputs) returned _
  }

  claim if succeeds { io.save returned _ }
  claim never uses files except [files.read, io.save]

  {
    refuse_if_in_use(file, inputs)  // The exporter may have made links since the check.
    io.save("{file}", report)
  } catch io.Error(e) {
    fail cannot_save(file, "{e.reason}")
  }
}

fn refuse_if_in_use(file: Setting, inputs: Inputs) {
  refuse_if_watched(file, inputs.watched)
  target = Target.of("{file}")
  {
    is_as_read = target.stat is not none and target.stat == inputs.rules_stat
    if is_as_read or target.is_reached_by(inputs.rules) {
      fail cannot_save(file, "it's the rules file")
    }

    if target.described_name(inputs.watched, inputs.description) is some(name) {
      fail cannot_save(file, "{name} in the watched folder leads to it")
    }
  } catch io.Error(e) {
    fail cannot_save(file, "there's no telling what leads to it: {e}")
  }
}

// A link in the watched folder is one of its files, wherever it leads. And a save follows a link to
// a file that isn't there yet, which `is_within` wouldn't.
fn refuse_if_watched(file: Setting, watched: Path) {
  if symlinks.follow(watched) is :endless { return }  // Nothing can be within it.
  if io.is_within("{file.parent_folder()}", watched)
      or io.is_within(file_details.resolve_link("{file}"), watched) {
    fail cannot_save(file, "that would change the watched folder")
  }
}

fn cannot_save(file: Setting, reason: Str) -> CannotSave {
  CannotSave { message: "can't save the report in {file}: {reason}" }
}
