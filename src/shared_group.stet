// Follows an exporter that shares the inspector's process group, and all that it starts.
//
// Only the group in the foreground may use the terminal and gets its Ctrl-C, so in a terminal the
// two have to share one. But `exec` only follows a child's descendants in a group of their own.
import exec
import io
import sockets
import tasks
import unix
import ./process_group { ProcessGroup }

pub type SharedGroup {
  // SIGCHLD. Orphans become the inspector's children, so the last process to end always sends it.
  exits: read sockets.SignalQueue,
  // The children that a shell left to the inspector, as for `> >(tee log)`.
  strangers: Set<Int>,
}

// Ctrl-C reaches the exporter by itself, and a second SIGINT could cut its cleanup short. There's
// no telling that from a SIGINT for the inspector alone, so it's only passed on after this long.
const ctrl_c_delay = 3s

// A process that can't be killed, as under sudo, is left after this many tries.
const kill_tries = 50

pub fn has_terminal() -> Bool {
  _ = io.open("/dev/tty") catch _ { return false }
  true
}

// Call this before the exporter starts.
pub fn SharedGroup.new(exits: sockets.SignalQueue) -> SharedGroup {
  if Exec.adopt_orphans() is :failed(reason) { fail reason }
  match Exec.adopted() {
    :ok(children) => SharedGroup { exits, strangers: Set.of(children) }
    :failed(reason) => fail reason
  }
}

pub SharedGroup is ProcessGroup {
  fn setting(self) -> exec.ProcessGroup { :inherit }

  fn wait_for_end(self, exporter: exec.Child) -> exec.StopResult {
    while @exits.next() is not none {
      while Exec.reap() is :exited(_, _) | :killed(_, _) {}
      if Exec.has_ended(exporter) and @has_no_orphans() {
        return tasks.uncanceled(5s, () => exec.wait_for_end(exporter))
      }
    }

    :timed_out
  }

  fn stop(self, exporter: exec.Child, signal: unix.SignalKind, grace: Duration) {
    delay = if signal is :int { ctrl_c_delay } else { 0s }
    if @ends_within(exporter, delay) { return }
    @signal_all(signal)
    if @ends_within(exporter, grace - delay) { return }

    // A process may start another just before it's killed.
    for _ in 0..kill_tries {
      @signal_all(:kill)
      if @ends_within(exporter, 20ms) { return }
    }
  }
}

// One that ends during the first look may leave another, which the second look shows.
fn SharedGroup.has_no_orphans(self) -> Bool {
  Exec.adopted() is :ok(running)
    and running.all(pid => @strangers.has(pid))
    and Exec.unreaped() is :ok(ended)
    and ended.is_empty()
}

fn SharedGroup.ends_within(self, exporter: exec.Child, time: Duration) -> Bool {
  tasks.limit_waits(time, () => @wait_for_end(exporter)) is not :timed_out
}

// The group itself can't be signaled, since it may hold the script that runs the inspector.
fn SharedGroup.signal_all(self, signal: unix.SignalKind) {
  var children = Map<Int, List<(Int, Int)>>()
  for name in io.list_names("/proc") catch _ { return } {
    if name.to_int() is some(pid)
        and pid > 1
        and not @strangers.has(pid)
        and Machine.process(pid) is :ok(process)
        and process.start_time is some(started) {
      children.get_or_insert(process.parent, []).push((pid, started))
    }
  }

  var parents: List<Int> = [Process.pid()]
  while parents.pop() is some(parent) {
    for (pid, started) in children.swap_remove(parent) else [] {
      _ = ProcessControl.signal_exact(pid, started, signal)  // It may have ended meanwhile.
      parents.push(pid)
    }
  }
}
