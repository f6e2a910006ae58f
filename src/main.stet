// unsafe-save --rules FILE --folder FOLDER [OPTION...] PROGRAM [ARGUMENT...]
import cli
import exec
import io
import sockets
import system
import tasks
import ./exporter
import ./index_reader
import ./inspection
import ./references { Description, DescriptionError }
import ./report
import ./report_file { Inputs }

// Runs an exporter, and reports the moments when a reader could find its files broken.
data Options {
  rules: cli.File,       // which files refer to which, in lines such as: index.xml -> maps/*.map
  folder: cli.File,      // the folder that the exporter writes to
  report: cli.File?,     // save the report in FILE, and print only the verdict
  events: Bool,          // also list every event
  one_cpu: Bool,         // slow the exporter down, to see more of what it does in new folders
  program: cli.Setting,  // the exporter
  arguments: cli.Rest,   // its arguments
}

Options is cli.Cli {
  rules as "-r --rules FILE"
  folder as "-f --folder FOLDER"
  report as "--report FILE"
  program as "PROGRAM"
  arguments as "ARGUMENT"
}

// The reason why there's no report, or why it isn't where it should be.
data Trouble { message: Text }

fn read_description(file: Path, name: Str) -> Description {
  text = io.read_text(file) catch e { fail Trouble { message: "{e}" } }
  Description.parse(text) catch e {
    fail Trouble {
      message: match e {
        :bad_line(number, problem) => "{name}, line {number}: {problem}"
        :no_rules => "{name} has no rules"
      },
    }
  }
}

fn print_report(text: Str) {
  io.write_stdout(text) catch e { fail Trouble { message: "the report is incomplete: {e}" } }
}

// A signal in the middle of a save would leave a temporary file. So one that comes during `work`
// only ends the inspector when main returns or quits. Returns whether one came.
fn defer_signals<E>(work: fn() fails E) -> Bool {
  sockets.receive_signals(exporter.stop_signals, signals => {
    work()
    signal = signals.next(wait: 0s) else return false
    Signals.exit_with_signal(signal)
    true
  })
}

fn check_report_file(file: Setting, inputs: Inputs) {
  is_stopped = defer_signals(() => report_file.check(file, inputs)) catch e {
    fail Trouble { message: e.message }
  }

  if is_stopped { tasks.quit(2) }
}

fn save_report(file: Setting, inputs: Inputs, text: Str, verdict: Str) {
  // The report is never lost in silence: it's saved, or else it's printed and the run fails.
  claim if succeeds { report_file.save(file, inputs, text) returned _ }
  claim report_file.save(file, inputs, text) returned _ or print_report(text) called

  _ = defer_signals(() => report_file.save(file, inputs, text)) catch unsaved {
    print_report(text) catch unprinted {
      fail Trouble { message: "{unsaved.message}, and {unprinted.message}" }
    }

    fail Trouble { message: unsaved.message }
  }

  io.write_stdout(verdict) catch e {
    fail Trouble { message: "the report is saved, but its verdict can't be printed: {e}" }
  }
}

spec fn is_the_report(text: Str, has_events: Bool) -> Bool {
  last report.text returned body
    and if has_events {
      last report.event_log returned log and text == log + body
    } else {
      text == body
    }
}

fn inspect_exporter(options: Options) -> u8 {
  // The exporter only starts once the report's file has passed its check.
  claim before exporter.observe(_, _, _, _, _) {
    options.report is none or report_file.check returned _
  }

  // What's saved is just what would be printed.
  claim before report_file.save(_, _, text) { is_the_report(text, options.events) }
  claim before print_report(text) { is_the_report(text, options.events) }

  // Nothing is saved until the run is over, and saving doesn't change the exit code.
  claim before report_file.save(_, _, _) { exporter.observe returned _ }
  claim if succeeds {
    last inspection.inspect returned judged and result == judged.verdict().exit_code
  }

  description = read_description(options.rules.path(), options.rules.text())
  inputs = Inputs {
    rules: options.rules.path(),
    rules_stat: io.stat(options.rules.path()) catch e { fail Trouble { message: "{e}" } },
    description,
    watched: options.folder.path(),
  }

  if options.report is some(file) { check_report_file(file.setting(), inputs) }

  run = exporter.observe(
    options.folder.path(),
    description,
    options.program.setting(),
    options.arguments.texts(),
    options.one_cpu,
  ) catch e {
    fail Trouble {
      message: match e {
        io.Error(cause) => "can't watch {cause}"
        exporter.CannotRun(cause) => "can't run {options.program.text()}: {cause.reason}"
      },
    }
  }

  inspected = inspection.inspect(description, run)
  log = if options.events { report.event_log(run.trace.events) } else { "" }
  text = log + report.text(inspected)
  if options.report is some(file) {
    save_report(file.setting(), inputs, text, report.verdict_text(inspected))
  } else {
    print_report(text)
  }

  // Shells expect a program to end by the signal that it received.
  if run.ending is :interrupted(signal) { Signals.exit_with_signal(signal) }
  inspected.verdict().exit_code
}

fn main() -> u8 {
  claim never uses files except [files.read, exec.start, report_file.check, report_file.save]
  claim never uses io.Folder.read except [index_reader.IndexReader.read_index]

  options = cli.read<Options>("unsafe-save") catch e { return cli.report(e) }
  inspect_exporter(options) catch e {
    io.report(2, "unsafe-save: {system.unquoted_line(e.message)}")
  }
}
