// Runs the exporter under a watcher.
import exec
import sockets
import system
import tasks
import unix
import ./family { Family }
import ./references { Description }
import ./trace { Ending, Run }
import ./watcher { Watcher }

pub data CannotRun { reason: LogLine }

pub const stop_signals: List<unix.SignalKind> = [:int, :term, :hup]

// How long the exporter has to clean up after a signal, before it's killed.
const grace = 5s

const lowest_priority: i8 = 19

// Returns once the exporter and all that it started have ended.
pub fn observe(
  folder: Path,
  description: Description,
  program: Setting,
  arguments: [Text],
  on_one_cpu: Bool,
) -> Run {
  if on_one_cpu { keep_to_one_cpu() }
  sockets.receive_signals(stop_signals, signals => sockets.receive_signals([:chld], exits => {
    var watcher = Watcher.start(folder, description)
    relatives = family_in_terminal(exits)
    child = start(program, arguments, on_one_cpu, shares_group: relatives is not none)
    ending = watch_until_end(edit watcher, child, relatives, signals)
    watcher.finish(ending)
  }))
}

// With no terminal, the exporter gets a group of its own, which ends even if the inspector is
// killed.
fn family_in_terminal(exits: sockets.SignalQueue) -> Family? {
  if not family.has_terminal() { return none }
  Family(exits) catch e {
    fail CannotRun { reason: "its processes can't be followed: {e}" }
  }
}

// A new folder has no watch until the inspector has woken up and added one, and a quick exporter
// can fill it in that time. If the two share a CPU, and the exporter has the lowest priority, the
// scheduler usually pauses it until the inspector is done.
fn keep_to_one_cpu() {
  cpus = Process.cpus()
  if ProcessControl.set_affinity([cpus[Random.below(cpus.size)]]) is :failed(reason) {
    fail CannotRun { reason: "it can't be kept to one CPU: {reason}" }
  }
}

fn start(program: Setting, arguments: [Text], on_one_cpu: Bool, shares_group: Bool) -> exec.Child {
  options = exec.Start {
    // An exporter that reads all of its input doesn't wait for the keyboard. It can open /dev/tty.
    input: if Terminal.is_terminal(:input) { :discard } else { :inherit },
    output: :inherit,
    error: :inherit,
    passes_inherited_fds: true,
    // A writer that's left in the background is part of the export.
    group: if shares_group { :inherit } else { :tree(forever) },
    priority: if on_one_cpu { lowest_priority } else { none },
  }

  match exec.start(exec.any_program(program, arguments), options) {
    :started(child) => child
    :not_runnable => fail CannotRun { reason: "it isn't a program" }
    :failed(reason) => fail CannotRun { reason: "{reason}" }
  }
}

fn watch_until_end(
  edit watcher: Watcher,
  child: exec.Child,
  relatives: Family?,
  signals: sockets.SignalQueue,
) -> Ending {
  loop {
    (_, status, received) =
      tasks.race(() => watcher.wait(), () => wait_for_end(child, relatives), () => signals.next())

    // Ctrl-C may end the exporter before its signal has been read here.
    if (received else signals.next(wait: 0s)) is some(signal) {
      if status is :timed_out { stop(child, relatives, signal) }
      return :interrupted(signal)
    }

    match status {
      :exited(code) => return :exited(code)
      :killed(number) => return :killed(number)
      :gone => panic("the exporter is waited for only here")
      :timed_out => watcher.catch_up()
    }
  }
}

fn wait_for_end(child: exec.Child, relatives: Family?) -> exec.StopResult {
  if relatives is some(all) { all.wait_for_end(child) } else { exec.wait_for_end(child) }
}

fn stop(child: exec.Child, relatives: Family?, signal: unix.SignalKind) {
  if relatives is some(all) {
    all.stop(child, signal, grace)
  } else {
    _ = exec.stop(child, signal, grace)
  }
}
