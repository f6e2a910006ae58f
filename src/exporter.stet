// Runs the exporter under a watcher.
import exec
import sockets
import system
import tasks
import unix
import ./references { Description }
import ./trace { Ending, Run }
import ./watcher { Watcher }

pub data CannotRun { reason: LogLine }

pub const stop_signals: List<unix.SignalKind> = [:int, :term, :hup]

// How long the exporter has to clean up after a signal, before it's killed.
const grace = 5s

const lowest_priority: i8 = 19

// Returns once the exporter and all that it started have ended.
pub fn observe(
  folder: Path,
  description: Description,
  program: Setting,
  arguments: [Text],
  on_one_cpu: Bool,
) -> Run {
  if on_one_cpu { keep_to_one_cpu() }
  sockets.receive_signals(stop_signals, signals => {
    var watcher = Watcher.start(folder, description)
    child = start(program, arguments, on_one_cpu)
    ending = watch_until_end(edit watcher, child, signals)
    watcher.finish(ending)
  })
}

// A new folder has no watch until the inspector has woken up and added one, and a quick exporter
// can fill it in that time. If the two share a CPU, and the exporter has the lowest priority, the
// scheduler usually pauses it until the inspector is done.
fn keep_to_one_cpu() {
  cpus = Process.cpus()
  if ProcessControl.set_affinity([cpus[Random.below(cpus.size)]]) is :failed(reason) {
    fail CannotRun { reason: "it can't be kept to one CPU: {reason}" }
  }
}

fn start(program: Setting, arguments: [Text], on_one_cpu: Bool) -> exec.Child {
  options = exec.Start {
    // In a process group of its own, the exporter would be suspended if it read the terminal.
    input: if Terminal.is_terminal(:input) { :discard } else { :inherit },
    output: :inherit,
    error: :inherit,
    passes_inherited_fds: true,
    // A writer that's left in the background is part of the export.
    group: :tree(forever),
    priority: if on_one_cpu { lowest_priority } else { none },
  }

  match exec.start(exec.any_program(program, arguments), options) {
    :started(child) => child
    :not_runnable => fail CannotRun { reason: "it isn't a program" }
    :failed(reason) => fail CannotRun { reason: "{reason}" }
  }
}

fn watch_until_end(
  edit watcher: Watcher,
  child: exec.Child,
  signals: sockets.SignalQueue,
) -> Ending {
  loop {
    (_, status, received) =
      tasks.race(() => watcher.wait(), () => exec.wait_for_end(child), () => signals.next())
    if received is some(signal) {
      _ = exec.stop(child, signal, grace)
      return :interrupted(signal)
    }

    match status {
      :exited(code) => return :exited(code)
      :killed(number) => return :killed(number)
      :gone => panic("the exporter is waited for only here")
      :timed_out => watcher.catch_up()
    }
  }
}
