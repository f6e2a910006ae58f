// The process group that the exporter runs in decides how it's waited for, and how it's stopped.
import exec
import unix

// A writer that's left in the background is part of the export, so a group covers all that the
// exporter starts.
pub trait ProcessGroup {
  // What `exec.start` has to be told.
  setting(self) -> exec.ProcessGroup

  // Returns how the exporter ended, once all have, or `:timed_out` if the task is canceled first.
  wait_for_end(self, exporter: exec.Child) -> exec.StopResult

  // Passes the signal on, and kills what's left after `grace`.
  stop(self, exporter: exec.Child, signal: unix.SignalKind, grace: Duration)
}

// A group of the exporter's own, which ends even if the inspector is killed. It can't use a
// terminal.
pub data OwnGroup {}

pub OwnGroup is ProcessGroup {
  fn setting(self) -> exec.ProcessGroup { :tree(forever) }

  fn wait_for_end(self, exporter: exec.Child) -> exec.StopResult { exec.wait_for_end(exporter) }

  fn stop(self, exporter: exec.Child, signal: unix.SignalKind, grace: Duration) {
    _ = exec.stop(exporter, signal, grace)
  }
}
