// These tests run the real main on a simulated machine. The scripts in test/ use the real kernel.
import exec { Script }
import file_details
import io
import sim
import system
import tasks
import unix
import server/scenarios {
  CommandResult, HostProcess, main_host, read_file, run_command, start_command, write_file,
}

with scenarios

fn with_tool(scene: fn()) {
  scenarios.run(
    main,
    autostart: false,
    files: [("out/old", ""), ("rules", "index -> *.map\n")],
    scene,
  )
}

test "a missing folder or exporter is reported" {
  with_tool(() => {
    Exec.only_scripts = true
    expect run_command("-r rules -f nowhere export") == CommandResult {
      exit_code: 2,
      stderr: "unsafe-save: can't watch \"nowhere\": no such file or folder\n",
    }

    expect run_command("-r rules -f out nothing") == CommandResult {
      exit_code: 2,
      stderr: "unsafe-save: can't run nothing: no such file or folder\n",
    }
  })
}

test "a bad description is reported before the exporter starts" {
  with_tool(() => {
    write_file("bad", "# jobs\nindex\n")
    expect run_command("-r bad -f out export") == CommandResult {
      exit_code: 2,
      stderr: "unsafe-save: bad, line 2: expected INDEX -> TARGET, TARGET\n",
    }

    expect run_command("-r out/old -f out export")
      == CommandResult { exit_code: 2, stderr: "unsafe-save: out/old has no rules\n" }
    expect run_command("-r none -f out export")
      == CommandResult { exit_code: 2, stderr: "unsafe-save: \"none\": no such file or folder\n" }
  })
}

const old_report = "An older report.\n"
const verdict = "INCONCLUSIVE: no findings, but see the doubts above.\n"

const notes = "Notes\n  No file matched index.\n  No file matched *.map.\n\n"
const no_link = "No rule links a file that changed to another file, so no order was checked."
const idle_report = "{notes}Doubts\n  {no_link}\n\n{verdict}"

// The exporter `export` takes an hour, and does nothing. A test can act for it meanwhile.
fn with_old_report(scene: fn()) {
  with_tool(() => {
    Exec.register("export", Script { steps: [:sleep(1h)] })
    write_file("reports/job", old_report)
    scene()
  })
}

fn start_export(options: Str) -> HostProcess {
  tool = start_command("-r rules -f out {options} export")
  _ = tasks.sleep(1m)
  tool
}

fn result_of(tool: HostProcess) -> CommandResult {
  exit_code = tool.wait_for_exit(2h) else panic("it never ended")
  CommandResult { exit_code, stdout: tool.stdout(), stderr: tool.stderr() }
}

fn names_in(folder: Path) -> List<Text> { main_host().run_function(() => io.list_names(folder)) }

test "the older report stays until the run is over, and then only the verdict is printed" {
  with_old_report(() => {
    tool = start_export("--report reports/job")
    expect read_file("reports/job") == old_report and names_in("reports") == ["job"]

    expect result_of(tool) == CommandResult { exit_code: 3, stdout: verdict }
    expect read_file("reports/job") == idle_report and names_in("reports") == ["job"]
  })
}

test "an interrupted run saves its report" {
  with_old_report(() => {
    (signal, exit_code) = each((unix.SignalKind.hup, 129), (:int, 130), (:term, 143))
    tool = start_export("--report reports/job")
    tool.signal(signal)
    expect result_of(tool) == CommandResult { exit_code, stdout: verdict }
    expect read_file("reports/job") == "{notes}Doubts\n  The run was interrupted.\n\n{verdict}"
  })
}

test "a report that can't be saved is printed" {
  with_old_report(() => {
    tool = start_export("--report reports/job")
    main_host().edit_disk((edit disk) => disk.free_bytes = each(0, 20))
    expect result_of(tool) == CommandResult {
      exit_code: 2,
      stdout: idle_report,
      stderr: "unsafe-save: can't save the report in reports/job: the disk is full\n",
    }

    expect read_file("reports/job") == old_report and names_in("reports") == ["job"]
  })
}

test "a file that can't be used is refused before the exporter starts" {
  with_old_report(() => {
    main_host().run_function(() => {
      file_details.make_pipe("pipe", 0o644)
      file_details.make_folder("locked", 0o555)
      file_details.chmod("reports/job", 0o444)
    })

    (file, reason) = each(
      ("nowhere/job", "no such file or folder"),
      ("reports", "it's a folder"),
      ("reports/", "it's a folder"),
      ("rules/job", "it isn't a folder"),
      ("locked/job", "access is denied"),
      ("reports/job", "access is denied"),
      ("pipe", "it's a pipe, a socket or a device that can't be used here"),
    )

    names = names_in(".")
    expect run_command("-r rules -f out --report {file} export") == CommandResult {
      exit_code: 2,
      stderr: "unsafe-save: can't save the report in {file}: {reason}\n",
    }

    expect Exec.calls.is_empty() and names_in(".") == names
    expect read_file("reports/job") == old_report and names_in("reports") == ["job"]
  })
}

// Each of these names leads into the watched folder, once `make_links` has run.
const watched_names: List<Text> = [
  "out/old",
  "out/new",
  "out/maps/new",
  "reports/../out/new",
  "/here/out/new",
  "to_folder/new",
  "to_old",
  "to_new",
  "to_link",
  "out/outward",
]

fn make_links() {
  main_host().run_function(() => {
    io.make_folders("out/maps")
    file_details.make_symlink("out", "to_folder")
    file_details.make_symlink("out/old", "to_old")
    file_details.make_symlink("out/new", "to_new")
    file_details.make_symlink("to_new", "to_link")
    file_details.make_symlink("../reports/job", "out/outward")
  })
}

test "a file in the watched folder is refused, however it's named" {
  with_old_report(() => {
    make_links()
    file = each(watched_names)
    expect run_command("-r rules -f {each("out", "./out/", "to_folder")} --report {file} export")
      == CommandResult {
        exit_code: 2,
        stderr: "unsafe-save: can't save the report in {file}: that would change the watched folder\n",
      }

    expect Exec.calls.is_empty() and read_file("reports/job") == old_report
    expect read_file("out/old") == "" and names_in("out") == ["maps", "old", "outward"]
  })
}

test "so is a link to a watched folder that's missing" {
  with_old_report(() => {
    main_host().run_function(() => file_details.make_symlink("gone", "latest"))
    expect run_command("-r rules -f gone --report latest export") == CommandResult {
      exit_code: 2,
      stderr: "unsafe-save: can't save the report in latest: that would change the watched folder\n",
    }
  })
}

test "a file beside the watched folder is saved, and a link to it stays" {
  with_old_report(() => {
    main_host().run_function(() => file_details.make_symlink("out.txt", "latest"))
    tool = start_export("--report {each("out.txt", "out/../out.txt", "latest")}")
    expect result_of(tool) == CommandResult { exit_code: 3, stdout: verdict }
    expect read_file("out.txt") == idle_report
    expect main_host().run_function(() => io.stat_no_follow("latest"))?.kind == :link
  })
}

test "a file that comes to lead into the watched folder isn't saved" {
  with_old_report(() => {
    tool = start_export("--report new")
    main_host().run_function(() => file_details.make_symlink("out/old", "new"))
    expect result_of(tool) == CommandResult {
      exit_code: 2,
      stdout: idle_report,
      stderr: "unsafe-save: can't save the report in new: that would change the watched folder\n",
    }

    expect read_file("out/old") == ""
  })
}

test "a file that comes to be the rules isn't saved" {
  with_old_report(() => {
    change = each(0..4)
    tool = start_export("--report new")
    main_host().run_function(() => match change {
      0 => file_details.make_symlink("rules", "new")
      1 => file_details.make_hard_link("rules", "new")
      2 => io.rename("rules", "new")
      else => {
        io.remove("rules")
        file_details.make_symlink("new", "rules")
      }
    })

    contents = read_file("new")
    expect result_of(tool) == CommandResult {
      exit_code: 2,
      stdout: idle_report,
      stderr: "unsafe-save: can't save the report in new: it's the rules file\n",
    }

    expect read_file("new") == contents
  })
}

test "a link that can't be followed stops the save only if it has a described name" {
  with_old_report(() => {
    name = each("a.map", "a.txt")
    main_host().run_function(() => {
      file_details.make_folder("private", 0)
      file_details.make_symlink("../private/a", "out/{name}")
    })

    result = result_of(start_export("--report new"))
    if name == "a.txt" {
      expect result == CommandResult { exit_code: 3, stdout: verdict }
    } else {
      expect result == CommandResult {
        exit_code: 2,
        stderr: "unsafe-save: can't save the report in new: there's no telling what leads to it: \"out/a.map\": access is denied\n",
      }
    }
  })
}

// Each of these may be a file, a symbolic link or missing.
table Name | path: Str {
  index    | "out/index"
  maps     | "out/maps"
  map      | "out/maps/a.map"
  ignored  | "out/maps/x.map"
  hidden   | "out/.store"
  far_map  | "far/a.map"
  far_text | "far/b.txt"
  near     | "near"
  near_map | "near/a.map"
  report   | "r"
  rules    | "rules"
}

type Entry = file(Name) | link(Name, to: Name) | link_to_far(Name) | link_to_top(Name)

// An entry is left out if its name is taken, or can't be made.
fn make_entries(entries: [Entry]) {
  for entry in entries {
    match entry {
      :file(name) => io.save_new(prepared(name), name.path)
      :link(name, to) =>
        file_details.make_symlink(system.any_path("/here/{to.path}"), prepared(name))
      :link_to_far(name) => file_details.make_symlink("/here/far", prepared(name))
      :link_to_top(name) => file_details.make_symlink("/here", prepared(name))
    } catch _ {}
  }
}

fn prepared(name: Name) -> Path {
  if name is :map | :ignored and not io.exists("out/maps") { io.make_folders("out/maps") }
  system.any_path(name.path)
}

// What's read under the name of the rules, and under each name that they could describe.
fn readers_view() -> List<Text?> {
  ["rules", "out/index", "out/maps/a.map"].map(name => {
    io.read_text(system.any_path(name)) catch _ { none }
  })
}

test "whatever is linked, a file is refused just if saving it would change the rules or a map" (
  all_entries: List<Entry>,
  file: Name,
  is_late: Bool,
) {
  with_old_report(() => {
    write_file("rules", "index -> maps/*.map\nignore maps/x.map")
    write_file("far/other", "")
    entries = all_entries.first_items(8)
    if not is_late { main_host().run_function(() => make_entries(entries)) }
    var view = main_host().run_function(readers_view)
    tool = start_export("--report far/../{file.path}")
    if is_late and not Exec.calls.is_empty() {
      main_host().run_function(() => make_entries(entries))
      view = main_host().run_function(readers_view)
    }

    result = result_of(tool)
    expect main_host().run_function(readers_view) == view
    if result.exit_code == 2 and not result.stderr.contains("would change the watched folder") {
      expect is_late or Exec.calls.is_empty()
      main_host().run_function(() => {
        io.save(system.any_path(file.path), "report") catch _ { return }
        expect readers_view() != view
      })
    }
  })
}

test "with no report, no file is made or changed" {
  with_old_report(() => {
    Exec.only_scripts = true
    file = each("reports/job", "reports/new")
    rest = each("-r out/old -f out export", "-r rules -f nowhere export", "-r rules -f out nothing")
    result = run_command("--report {file} {rest}")
    expect result.exit_code == 2 and result.stdout == ""
    expect read_file("reports/job") == old_report and names_in("reports") == ["job"]
  })
}

test "a signal at any point leaves a whole report, and no other file" {
  with_old_report(() => {
    var operation = 0, unheeded = 0
    loop {
      operation += 1
      write_file("reports/job", old_report)
      tool = start_command("-r rules -f out --report reports/job export")
      (result, signaled) =
        sim.pause_at_file_operation(operation, 1m, () => result_of(tool), _ => tool.signal(:term))
      if signaled is none { break }

      expect names_in("reports") == ["job"]
      saved = read_file("reports/job") else panic("the report is gone")
      if result.stdout.is_empty() {
        expect saved == old_report
      } else {
        expect result.stdout == verdict and is_whole_report(saved)
      }

      if result.exit_code != 143 {
        expect result.exit_code == 3 and saved == idle_report
        unheeded += 1
      }
    }

    // With or without --report, a signal is too late during the watcher's last look at the folder.
    expect unheeded == 1
  })
}

// A fault may hit the watcher or the exporter, which changes the report's one doubt.
fn is_whole_report(text: Str) -> Bool {
  doubt = text.strip_prefix("{notes}Doubts\n  ")?.strip_suffix(".\n\n{verdict}")
  doubt is some(line) and not line.has('\n')
}

test "whatever fails, the file holds the whole old report or the whole new one" {
  with_old_report(() => {
    tool = start_export("--report reports/job")
    result = simulate(() => result_of(tool))
    saved = read_file("reports/job") else panic("the report is gone")
    expect saved == old_report or is_whole_report(saved)
    if result.exit_code == 3 { expect is_whole_report(saved) and result.stdout == verdict }
    if result.exit_code == 2 {
      // A disk that fails may also refuse to remove the temporary file.
      if Disk.unlink never returned :failed(_) { expect names_in("reports") == ["job"] }
      if result.stderr.contains("its verdict can't be printed") {
        expect is_whole_report(saved)
      } else {
        expect result.stderr.contains("can't save the report in reports/job")
        expect is_whole_report(result.stdout) != result.stderr.contains("the report is incomplete")
      }
    }
  })
}
