// These tests run the real main on a simulated machine. The scripts in test/ use the real kernel.
import exec { Script }
import tasks
import server/scenarios { CommandResult, run_command, write_file, start_command }

fn with_tool(scene: fn()) {
  scenarios.run(
    main,
    autostart: false,
    files: [("out/old", ""), ("rules", "index -> *.map\n")],
    scene,
  )
}

test "a missing folder or exporter is reported" with scenarios {
  with_tool(() => {
    Exec.only_scripts = true
    expect run_command("-r rules -f nowhere export") == CommandResult {
      exit_code: 2,
      stderr: "unsafe-save: can't watch \"nowhere\": no such file or folder\n",
    }

    expect run_command("-r rules -f out nothing") == CommandResult {
      exit_code: 2,
      stderr: "unsafe-save: can't run nothing: no such file or folder\n",
    }
  })
}

test "a bad description is reported before the exporter starts" with scenarios {
  with_tool(() => {
    write_file("bad", "# jobs\nindex\n")
    expect run_command("-r bad -f out export") == CommandResult {
      exit_code: 2,
      stderr: "unsafe-save: bad, line 2: expected INDEX -> TARGET, TARGET\n",
    }

    expect run_command("-r out/old -f out export")
      == CommandResult { exit_code: 2, stderr: "unsafe-save: out/old has no rules\n" }
    expect run_command("-r none -f out export")
      == CommandResult { exit_code: 2, stderr: "unsafe-save: \"none\": no such file or folder\n" }
  })
}
