// Runs the exporter under a watcher.
import exec
import sockets
import system
import tasks
import unix
import ./process_group { OwnGroup, ProcessGroup }
import ./references { Description }
import ./shared_group { SharedGroup }
import ./trace { Ending, Run }
import ./watcher { Watcher }

pub data CannotRun { reason: LogLine }

pub const stop_signals: List<unix.SignalKind> = [:int, :term, :hup]

// How long the exporter has to clean up after a signal, before it's killed.
const grace = 5s

const lowest_priority: i8 = 19

type Launch { program: Setting, arguments: [Text], on_one_cpu: Bool }

// Returns once the exporter and all that it started have ended.
pub fn observe(
  folder: Path,
  description: Description,
  program: Setting,
  arguments: [Text],
  on_one_cpu: Bool,
) -> Run {
  launch = Launch { program, arguments, on_one_cpu }
  if on_one_cpu { keep_to_one_cpu() }
  sockets.receive_signals(stop_signals, signals => sockets.receive_signals([:chld], exits => {
    var watcher = Watcher.start(folder, description)
    ending = if shared_group.has_terminal() {
      group = SharedGroup(exits) catch e {
        fail CannotRun { reason: "its processes can't be followed: {e}" }
      }

      run_in(group, launch, edit watcher, signals)
    } else {
      run_in(OwnGroup {}, launch, edit watcher, signals)
    }

    watcher.finish(ending)
  }))
}

// A new folder has no watch until the inspector has woken up and added one, and a quick exporter
// can fill it in that time. If the two share a CPU, and the exporter has the lowest priority, the
// scheduler usually pauses it until the inspector is done.
fn keep_to_one_cpu() {
  cpus = Process.cpus()
  if ProcessControl.set_affinity([cpus[Random.below(cpus.size)]]) is :failed(reason) {
    fail CannotRun { reason: "it can't be kept to one CPU: {reason}" }
  }
}

fn Launch.start(self, group: exec.ProcessGroup) -> exec.Child {
  options = exec.Start {
    // An exporter that reads all of its input doesn't wait for the keyboard. It can open /dev/tty.
    input: if Terminal.is_terminal(:input) { :discard } else { :inherit },
    output: :inherit,
    error: :inherit,
    passes_inherited_fds: true,
    group,
    priority: if @on_one_cpu { lowest_priority } else { none },
  }

  match exec.start(exec.any_program(@program, @arguments), options) {
    :started(child) => child
    :not_runnable => fail CannotRun { reason: "it isn't a program" }
    :failed(reason) => fail CannotRun { reason: "{reason}" }
  }
}

// Starts the exporter, and keeps the watcher up to date until it has ended or is stopped.
fn run_in(
  group: any ProcessGroup,
  launch: Launch,
  edit watcher: Watcher,
  signals: sockets.SignalQueue,
) -> Ending {
  child = launch.start(group.setting())
  loop {
    (_, status, received) =
      tasks.race(() => watcher.wait(), () => group.wait_for_end(child), () => signals.next())

    // Ctrl-C may end the exporter before its signal has been read here.
    if (received else signals.next(wait: 0s)) is some(signal) {
      if status is :timed_out { group.stop(child, signal, grace) }
      return :interrupted(signal)
    }

    match status {
      :exited(code) => return :exited(code)
      :killed(number) => return :killed(number)
      :gone => panic("the exporter is waited for only here")
      :timed_out => watcher.catch_up()
    }
  }
}
