import ./scripted { trace_of }

fn versions(existing: Str, script: Str, path: Str) -> List<Version> {
  copy (replay(trace_of(existing, script)).get(path) else panic("no history of {path}"))
}

fn methods(existing: Str, script: Str, path: Str = "a") -> List<Method> {
  versions(existing, script, path).map(version => version.method)
}

test "each saving method is recognized" {
  expect methods("", "new a") == [:created_in_place]
  expect methods("a", "rewrite a") == [:existing, :overwritten]
  expect methods("a", "publish a") == [:existing, :renamed]
  expect methods("", "create t; rename t a; write a; close a") == [:renamed_early]
  expect methods("", "rename ../t a") == [:moved_in]
  expect methods("", "new t; create a; remove t") == [:created_unwritten]
  expect methods("", "create a; close a") == [:created_empty]
  expect methods("", "create t/; new t/a; rename t/ job/", "job/a") == [:renamed_with_folder]
}

test "a file is finished at its last write, even if it's closed after the rename" {
  expect methods("", "create t; write t; rename t a; close a") == [:renamed]
}

test "writing to a file again after its rename is a separate save" {
  expect methods("", "publish a; rewrite a") == [:renamed, :overwritten]
}

test "opening a file without writing to it isn't a save" {
  expect methods("a", "close a") == [:existing]
}

test "a listed file is unseen, unless its creation was observed too" {
  expect methods("", "create job/ a", "job/a") == [:unseen]
  expect methods("", "create job/ a; rewrite job/a", "job/a") == [:unseen, :overwritten]
  expect methods("", "create job/ a; new job/a", "job/a") == [:created_in_place]
}

test "a version keeps the events that mark it" {
  expect versions("a", "remove a; create t; rename t a; write a; new b; write a; close a", "a") == [
    Version { method: :existing, start: 0, end: 1, fate: :removed },
    Version { method: :renamed_early, start: 3, opened: 2, writes: (4, 8), closed: 9 },
  ]
}
