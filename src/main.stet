// unsafe-save --folder FOLDER PROGRAM [ARGUMENT...]
import cli
import io
import ./exporter
import ./report

// Runs an exporter, and reports the moments when a reader could find its files broken.
data Options {
  folder: cli.File,      // the folder that the exporter writes to
  program: cli.Setting,  // the exporter
  arguments: cli.Rest,   // its arguments
}

Options is cli.Cli {
  folder as "-f --folder FOLDER"
  program as "PROGRAM"
  arguments as "ARGUMENT"
}

// The exit code when there's no report, which is also that of a wrong command line.
const trouble: u8 = 2

fn main() -> u8 {
  options = cli.read<Options>("unsafe-save") catch e { return cli.report(e) }
  run = exporter.observe(
    options.folder.path(),
    options.program.setting(),
    options.arguments.texts(),
  ) catch e {
    return match e {
      io.Error(cause) => io.report(trouble, "unsafe-save: can't watch {cause}")
      exporter.CannotRun(cause) =>
        io.report(trouble, "unsafe-save: can't run {options.program.text()}: {cause.reason}")
    }
  }

  io.write_stdout(report.event_log(run.trace.events)) catch e {
    return io.report(trouble, "unsafe-save: the report is incomplete: {e}")
  }

  // Shells expect a program to end by the signal that it received.
  if run.ending is :interrupted(signal) { Signals.exit_with_signal(signal) }
  0
}
