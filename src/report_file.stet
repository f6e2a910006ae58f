// Saves the report in the file that --report names.
import io

type Abandoned {}

// Fails if the file can't be used. It begins a save and abandons it, so the file stays as it is.
pub fn check(file: Path) {
  // A save would only call `reports/` or `.` invalid.
  if io.stat(file)?.kind == :folder { fail io.error(file, :is_folder) }
  io.save_with(file, _ => fail Abandoned {}) catch Abandoned(_) {}
}

// A reader gets the whole old report or the whole new one.
pub fn save(file: Path, report: Str) { io.save(file, report) }
