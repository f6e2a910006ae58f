// These tests run the real main on a simulated machine. The scripts in test/ use the real kernel.
import exec { Script }
import tasks
import server/scenarios { CommandResult, run_command, start_command }

fn with_tool(scene: fn()) {
  scenarios.run(main, autostart: false, files: [("out/old", "")], scene)
}

test "a missing folder or exporter is reported" with scenarios {
  with_tool(() => {
    Exec.only_scripts = true
    expect run_command("-f nowhere export") == CommandResult {
      exit_code: 2,
      stderr: "unsafe-save: can't watch \"nowhere\": no such file or folder\n",
    }

    expect run_command("-f out nothing") == CommandResult {
      exit_code: 2,
      stderr: "unsafe-save: can't run nothing: no such file or folder\n",
    }
  })
}
