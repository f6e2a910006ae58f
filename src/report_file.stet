// Saves the report in the file that --report names.
import file_details
import io

pub data CannotSave { message: Text }

type Abandoned {}

// Fails if the file can't be used. It begins a save and abandons it, so the file stays as it is.
pub fn check(file: Setting, watched: Path) {
  claim before io.save_with(_, _, _) { refuse_if_watched(file, watched) returned _ }
  claim never uses files except [files.read, io.save_with]

  {
    // A save would only call `reports/` or `.` invalid.
    if io.stat("{file}")?.kind == :folder { fail io.error("{file}", :is_folder) }
    refuse_if_watched(file, watched)
    io.save_with("{file}", _ => fail Abandoned {}) catch Abandoned(_) {}
  } catch io.Error(e) {
    fail cannot_save(file, "{e.reason}")
  }
}

// A reader gets the whole old report or the whole new one.
pub fn save(file: Setting, watched: Path, report: Str) {
  claim before io.save(_, data) {
    data == report.bytes and refuse_if_watched(file, watched) returned _
  }

  claim if succeeds { io.save returned _ }
  claim never uses files except [files.read, io.save]

  {
    refuse_if_watched(file, watched)  // The exporter may have made links since the check.
    io.save("{file}", report)
  } catch io.Error(e) {
    fail cannot_save(file, "{e.reason}")
  }
}

// A link in the watched folder is one of its files, wherever it leads. And a save follows a link to
// a file that isn't there yet, which `is_within` wouldn't.
fn refuse_if_watched(file: Setting, watched: Path) {
  // Links that form a loop lead to no folder. Any other failure leaves open what's there.
  _ = io.stat(watched) catch io.Error { reason: :invalid, .. } { return }

  if io.is_within("{file.parent_folder()}", watched)
      or io.is_within(file_details.resolve_link("{file}"), watched) {
    fail cannot_save(file, "that would change the watched folder")
  }
}

fn cannot_save(file: Setting, reason: Str) -> CannotSave {
  CannotSave { message: "can't save the report in {file}: {reason}" }
}
