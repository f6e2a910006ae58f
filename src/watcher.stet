// Makes the record of one run, from a follower's events, the indexes that are read, and a survey.
import tasks
import ./follower { Follower }
import ./index_reader { IndexReader }
import ./references { Description }
import ./surveyor { Stats, Surveyor, file_stats }
import ./trace { Ending, Run, Trace }

pub type Watcher { top: Path, surveyor: Surveyor, pub follower: Follower, reader: IndexReader }

// Returns once every folder that's now in `top` is being watched, and the indexes that
// `description` asks for have been read.
pub fn Watcher.start(top: Path, take description: Description) -> Watcher {
  var watcher = Watcher {
    top,
    surveyor: Surveyor(top),
    follower: Follower(top),
    reader: IndexReader(top, description),
  }

  watcher.follower.catch_up()
  watcher.read_indexes()
  watcher.follower.restart_clock()
  watcher
}

// Waits until there's something to catch up with, or the task is canceled.
pub fn Watcher.wait(edit self) {
  if @follower.is_cut_short() {
    _ = tasks.sleep(forever)
  } else if @reader.is_up_to_date() {
    @follower.wait()
  }
}

// Records all that's queued, watches any new folders, and reads any new versions of indexes.
pub fn Watcher.catch_up(edit self) {
  {
    @follower.catch_up()
    @read_indexes()
  } catch e {
    @follower.recorder.stop(:cannot_watch("{e}"))
  }
}

pub fn Watcher.read_indexes(edit self) { @reader.read_stale(edit @follower) }

// Call this once the exporter has ended. A process's events are all queued by then.
pub fn Watcher.finish(take self, ending: Ending) -> Run {
  // A second look shows whether an index has changed with no event.
  @reader.mark_all_stale()
  @catch_up()
  after = file_stats(@top) catch e {
    @follower.recorder.stop(:cannot_watch("{e}"))
    Stats()
  }

  survey = @surveyor.survey(after, @follower.recorder.trace)
  symlinked_folders = @surveyor.symlinked_folders(after)
  empty_before = @surveyor.empty_before()
  trace = Trace { ..@follower.recorder.finish(survey.present), empty_before }
  Run { trace, survey, ending, symlinked_folders }
}
