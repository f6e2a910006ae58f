// Asks where symbolic links lead. That may be outside the watched folder, so this opens no file.
import io

pub type Destination =
  | found(io.Stat)
  | missing
  | endless  // The links form a loop.

// Any other failure, as for lack of permission, leaves open what's there.
pub fn follow(path: Path) -> Destination {
  stat = io.stat(path) catch io.Error { reason: :invalid, .. } { return :endless }
  if stat is some(there) { :found(there) } else { :missing }
}

// Returns what a reader would find at `path`, if anything.
pub fn look_at(path: Path) -> io.Stat? {
  if follow(path) is :found(stat) { stat } else { none }
}

// Returns the path of a name from a listing of `folder`, whose links may lead anywhere.
pub fn below(folder: Path, name: Str) -> Path {
  (folder.inside(name) else panic("a listing has only valid names")).any_links()
}
