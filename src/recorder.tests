import unix

// Starts with watch 1 on the top folder, which holds `index`, and watch 2 on `maps/`, which holds
// `a`.
fn started() -> Recorder {
  var recorder = Recorder.new()
  recorder.add_watch("", 1, ["index", "maps/"])
  recorder.catch_up()
  expect not recorder.retire_if_stale(2)
  recorder.add_watch("maps/", 2, ["a"])
  recorder.catch_up()
  recorder
}

fn Recorder.hear(edit self, id: Int, kind: unix.ChangeKind, name: Str, move_id: Int = 0) {
  is_folder = name.ends_with("/")
  @record(unix.Change { id, kind, is_folder, move_id, name: copy name.trim_suffix("/").bytes }, 0s)
}

fn Recorder.rename(edit self, from: Str, to: Str) {
  @hear(1, :moved_away, from, 7)
  @hear(1, :moved_here, to, 7)
}

fn Recorder.actions(self) -> List<Action> {
  (copy self).finish(Set()).events.map(event => copy event.action)
}

test "events get whole paths, and a run of writes is one event" {
  var recorder = started()
  for kind in [
    unix.ChangeKind.created,
    :written,
    :metadata_changed,
    :written,
    :closed_after_write,
  ] {
    recorder.hear(2, kind, "b")
  }

  expect recorder.trace.files_before == ["index", "maps/a"]
  expect recorder.actions() == [:created("maps/b"), :wrote("maps/b"), :closed("maps/b")]
}

test "the halves of a rename are joined, even with an event between them" {
  var recorder = started()
  recorder.hear(1, :moved_away, "index", 7)
  recorder.hear(2, :moved_here, "b", 8)
  recorder.hear(2, :moved_here, "index", 7)
  recorder.hear(2, :moved_away, "a", 9)
  expect recorder.actions()
    == [:renamed("index", "maps/index"), :moved_in("maps/b"), :moved_out("maps/a")]
}

test "a renamed folder takes its files and its watch along" {
  var recorder = started()
  recorder.rename("maps/", "old/")
  recorder.hear(2, :watch_ended, "")
  recorder.hear(2, :removed, "a")
  expect recorder.actions() == [:renamed("maps/", "old/"), :removed("old/a")]
  expect recorder.trace.events[0].moves == [Move { from: "maps/a", to: "old/a" }]
  expect recorder.trace.cut is none and recorder.unwatched_folders().is_empty()
}

test "a folder that has left the tree isn't recorded" {
  var recorder = started()
  recorder.hear(1, :moved_away, "maps/", 7)
  recorder.hear(2, :written, "a")
  expect recorder.actions() == [:moved_out("maps/")]
}

test "a folder that changed in the middle of its rename is listed again" {
  var recorder = started()
  recorder.hear(1, :moved_away, "maps/", 7)
  recorder.hear(2, :written, "a")
  recorder.hear(1, :moved_here, "old/", 7)
  expect recorder.retire_if_stale(2)
  recorder.add_watch("old/", 3, ["a"])
  recorder.catch_up()
  expect recorder.trace.events[0].found == ["old/a"]
}

test "what's found in a new folder doesn't become an event" {
  var recorder = started()
  recorder.hear(1, :created, "job/")
  recorder.add_watch("job/", 3, ["early", "deeper/"])
  recorder.hear(3, :written, "early")
  expect recorder.actions() == [:created("job/"), :wrote("job/early")]
  expect recorder.trace.events[0].found == ["job/early"]
  expect recorder.unwatched_folders() == ["job/deeper/"]
}

test "a watch that may have landed on a later folder of the same name isn't trusted" {
  var recorder = started()
  recorder.hear(1, :created, "stage/")
  recorder.add_watch("stage/", 3, [])
  recorder.rename("stage/", "job/")
  recorder.hear(1, :created, "stage/")
  recorder.hear(3, :written, "index")
  recorder.catch_up()
  expect recorder.actions() == [:created("stage/"), :renamed("stage/", "job/"), :created("stage/")]
  expect recorder.unwatched_folders().sorted() == ["job/", "stage/"]
}

test "the recording stops at an overflow, or when the top folder goes" {
  (id, kind, cut) =
    each((-1, unix.ChangeKind.events_lost, Cut.overflow), (1, :watch_ended, :folder_gone))
  var recorder = started()
  recorder.hear(id, kind, "")
  recorder.hear(1, :written, "index")
  expect recorder.trace.cut == cut and recorder.actions().is_empty()
}

test "a swap is one event, and each folder keeps its watch" {
  var recorder = started()
  recorder.hear(1, :created, "new/")
  recorder.add_watch("new/", 3, [])
  recorder.hear(3, :created, "b")
  recorder.rename("new/", "maps/")
  recorder.rename("maps/", "new/")
  recorder.hear(2, :removed, "a")
  recorder.hear(3, :written, "b")
  expect recorder.actions()[2..] == [:swapped("new/", "maps/"), :removed("new/a"), :wrote("maps/b")]
  expect recorder.trace.events[2].moves
    == [Move { from: "new/b", to: "maps/b" }, Move { from: "maps/a", to: "new/a" }]
}

test "a rename to a free name and back isn't a swap" {
  var recorder = started()
  recorder.rename("index", "aside")
  recorder.rename("aside", "index")
  expect recorder.actions() == [:renamed("index", "aside"), :renamed("aside", "index")]
}

test "a folder that's swapped in from an unwatched place stays, and gets a watch" {
  var recorder = started()
  recorder.hear(1, :moved_here, "maps/", 7)
  recorder.hear(1, :moved_away, "maps/", 8)
  expect recorder.actions() == [:moved_in("maps/")] and recorder.unwatched_folders() == ["maps/"]
  expect recorder.trace.events[0].moves == [Move { from: "maps/a", to: none }]
}

test "unless it turns out to have been renamed again" {
  var recorder = started()
  recorder.hear(2, :removed, "a")
  recorder.hear(1, :moved_here, "maps/", 6)
  recorder.rename("maps/", "old/")
  expect recorder.actions()[1..] == [:moved_in("maps/"), :renamed("maps/", "old/")]
  expect recorder.unwatched_folders() == ["old/"]
}

test "a watch keeps its old path until its folder's rename has been read" {
  var recorder = started()
  recorder.hear(1, :created, "job/")
  recorder.add_watch("job/", 2, ["a"])
  recorder.hear(2, :written, "a")
  recorder.rename("maps/", "job/")
  recorder.hear(2, :written, "a")
  expect recorder.actions()[1..] == [:wrote("maps/a"), :renamed("maps/", "job/"), :wrote("job/a")]
}

test "another thread's write in the middle of a swap isn't lost" {
  var recorder = started()
  recorder.hear(1, :created, "t")
  recorder.rename("t", "index")
  recorder.hear(1, :moved_away, "index", 8)
  recorder.hear(2, :written, "a")
  recorder.hear(1, :moved_here, "t", 8)
  expect recorder.actions().last() == :wrote("maps/a")
}

test "a file that goes between its folder's watch and its listing was missed" {
  var recorder = started()
  recorder.hear(1, :created, "job/")
  recorder.add_watch("job/", 3, [])
  recorder.hear(3, each(:removed, :moved_away), "index")
  expect recorder.finish(Set()).missed.keys() == ["job/index"]
}

test "a watch is stale even if its folder couldn't be listed the first time" {
  var recorder = started()
  expect not recorder.retire_if_stale(3)
  expect recorder.retire_if_stale(3)
}

test "a folder that's swapped with one that has no watch yet gets its new path" {
  var recorder = started()
  recorder.hear(1, :created, "new/")
  recorder.rename("maps/", "new/")
  recorder.hear(2, :watch_ended, "")
  recorder.hear(1, :written, "index")
  recorder.rename("new/", "maps/")
  recorder.hear(2, :removed, "a")
  expect recorder.actions()[1..] == [:swapped("maps/", "new/"), :wrote("index"), :removed("new/a")]
}

test "but not if its own watch says that it moved twice" {
  var recorder = started()
  recorder.hear(1, :created, "new/")
  for (from, to) in [("maps/", "new/"), ("new/", "maps/")] {
    recorder.rename(from, to)
    recorder.hear(2, :watch_ended, "")
  }

  recorder.hear(2, :removed, "a")
  expect recorder.actions()[1..]
    == [:renamed("maps/", "new/"), :renamed("new/", "maps/"), :removed("maps/a")]
  expect recorder.unwatched_folders().is_empty()
}

test "a folder that came from outside onto a new one can still be swapped" {
  var recorder = started()
  recorder.hear(1, :created, "new/")
  recorder.hear(1, :moved_here, "new/", 6)
  recorder.rename("new/", "maps/")
  recorder.rename("maps/", "new/")
  expect recorder.actions()[2..] == [:swapped("new/", "maps/")]
}
