// unsafe-save --rules FILE --folder FOLDER [--events] [--one-cpu] PROGRAM [ARGUMENT...]
import cli
import exec
import io
import system
import ./exporter
import ./inspection
import ./references { Description, DescriptionError }
import ./report
import ./watcher

// Runs an exporter, and reports the moments when a reader could find its files broken.
data Options {
  rules: cli.File,       // which files refer to which, in lines such as: index.xml -> maps/*.map
  folder: cli.File,      // the folder that the exporter writes to
  events: Bool,          // also list every event
  one_cpu: Bool,         // slow the exporter down, to see more of what it does in new folders
  program: cli.Setting,  // the exporter
  arguments: cli.Rest,   // its arguments
}

Options is cli.Cli {
  rules as "-r --rules FILE"
  folder as "-f --folder FOLDER"
  program as "PROGRAM"
  arguments as "ARGUMENT"
}

// The reason why there's no report.
data Trouble { message: Text }

fn read_description(file: Path, name: Str) -> Description {
  text = io.read_text(file) catch e { fail Trouble { message: "{e}" } }
  Description.parse(text) catch e {
    fail Trouble {
      message: match e {
        :bad_line(number, problem) => "{name}, line {number}: {problem}"
        :no_rules => "{name} has no rules"
      },
    }
  }
}

fn inspect_exporter(options: Options) -> u8 {
  description = read_description(options.rules.path(), options.rules.text())
  run = exporter.observe(
    options.folder.path(),
    description,
    options.program.setting(),
    options.arguments.texts(),
    options.one_cpu,
  ) catch e {
    fail Trouble {
      message: match e {
        io.Error(cause) => "can't watch {cause}"
        exporter.CannotRun(cause) => "can't run {options.program.text()}: {cause.reason}"
      },
    }
  }

  inspected = inspection.inspect(description, run)
  log = if options.events { report.event_log(run.trace.events) } else { "" }
  io.write_stdout(log + report.text(inspected)) catch e {
    fail Trouble { message: "the report is incomplete: {e}" }
  }

  // Shells expect a program to end by the signal that it received.
  if run.ending is :interrupted(signal) { Signals.exit_with_signal(signal) }
  inspected.verdict().exit_code
}

fn main() -> u8 {
  claim never uses files except [files.read, exec.start]
  claim never uses io.Folder.read except [watcher.Watcher.read_index]

  options = cli.read<Options>("unsafe-save") catch e { return cli.report(e) }
  inspect_exporter(options) catch e {
    io.report(2, "unsafe-save: {system.unquoted_line(e.message)}")
  }
}
