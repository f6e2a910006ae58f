// Saves the report in the file that --report names.
import io

// A reader gets the whole old report or the whole new one.
pub fn save(file: Path, report: Str) { io.save(file, report) }
