// What the tests' exporters do, as system calls and as scripts. scripted.tests plays the calls to a
// recorder, and simulated.tests makes them on a simulated disk.
import ./trace { is_folder }

// One system call. Paths are as in a trace, or begin with `../` if they're outside the watched
// folder.
pub type Call =
  | create(Text)  // Makes a folder, or a file that stays open.
  | write(Text, contents: Text)
  | close(Text)
  | remove(Text)
  | rename(Text, Text)
  | swap(Text, Text)
  | link(Text, to: Text)  // Makes a hard link.
  | open(Text)            // Opens a file that's there, for writing.

// Returns the calls that create a file, write to it and close it.
pub fn new_file(path: Str, contents: Str = "data") -> List<Call> {
  [:create(path), :write(path, contents), :close(path)]
}

// Returns the calls that write a temporary file, and rename it into place.
pub fn publish(path: Str, contents: Str = "data", temporary: Str = ".tmp") -> List<Call> {
  new_file(temporary, contents) + [Call.rename(temporary, path)]
}

// Returns the calls that make a folder such as `north/`, or a file such as `a.map` or `index=[a]`.
pub fn make(name: Str) -> List<Call> {
  (path, contents) = path_and_contents(name)
  if is_folder(path) { [:create(path)] } else { new_file(path, contents) }
}

fn path_and_contents(name: Str) -> (Str, Str) {
  (path, contents) = name.cut('=')
  (path, contents else "data")
}

// The calls of one step of a script. Those in `before` prepare for it, before the run.
pub data StepCalls { before: List<Call> = [], during: List<Call> }

// A script has steps with semicolons between them. A file's name N may give its contents, as in
// `index=[a]`.
//
//     create P, write P, close P, remove P, rename P Q, swap P Q
//     rewrite P   writes and closes
//     new N       makes a folder, or creates, writes and closes a file
//     publish N   makes a new .tmp, and renames that into place
//     put N       is a single event, which renames a finished file from `staged` into place
pub fn calls_of(step: Str, staged: Str) -> StepCalls {
  during: List<Call> = match step.words().list() {
    [] => []
    ["create", path] => [:create(path)]
    ["write", path] => [:write(path, "data")]
    ["close", path] => [:close(path)]
    ["remove", path] => [:remove(path)]
    ["rename", from, to] => [:rename(from, to)]
    ["swap", first, second] => [:swap(first, second)]
    ["rewrite", path] => [:write(path, "data"), :close(path)]
    ["new", name] => make(name)
    ["publish", name] => {
      (path, contents) = path_and_contents(name)
      publish(path, contents)
    }
    ["put", name] => {
      (path, contents) = path_and_contents(name)
      return StepCalls { before: new_file(staged, contents), during: [:rename(staged, path)] }
    }
    else => panic("unknown step: {step}")
  }

  StepCalls { during }
}
