#!/bin/sh
# Runs the built program in a terminal, on exporters that use it.
set -eu
. "$(dirname "$0")/helpers"

fresh index maps/a
python3 - <<'END'
import os, shlex, signal
from in_terminal import Terminal, inspect, inspector

run = inspect("read x </dev/tty; echo got $x")
run.type("secret\n")
run.expect_end(3, "got secret", "no order was checked")

inspect("stty -echo <&1; stty echo <&1; echo went on").expect_end(3, "went on", "no order was checked")

# Whichever process uses the terminal, and however, it gets what it would without the inspector.
uses = [
    "echo ready; read x </dev/tty; echo got $x",
    "exec </dev/tty; stty -echo; echo ready; read x; stty echo; echo got $x",
    "stty tostop </dev/tty; echo ready; head -1 /dev/tty",
    "python3 -c 'import getpass; print(getpass.getpass(\"ready\"))'",
]
users = ["{}", "({}) | cat", "(sleep 0.2; {}) &"]
for script in [user.format(use) for use in uses for user in users]:
    printed = []
    for command in [["sh", "-c", script], inspector(script)]:
        # The shell stays until all that has the pipe open has ended. No stream is the terminal.
        run = Terminal(["sh", "-c", shlex.join(command) + " </dev/null 2>&1 | cat"])
        run.wait_for("ready")
        run.type("secret\n")
        run.expect_end(0, "secret")
        printed.append(run.printed)
    alone, inspected = printed
    if not (inspected.startswith(alone) and "no order was checked" in inspected):
        raise SystemExit(f"{script}: expected\n{alone}but got\n{inspected}")

# A background writer is waited for, even if it leaves the session, and the exit code is the exporter's.
for start in ["", "setsid"]:
    run = inspect(f"{start} sh -c 'sleep 0.3; (sleep 0.3; echo 1 > out/index) &' & exit 7")
    run.expect_end(1, "partial write of index", "exit code 7")

# So it is if the exporter makes a group or a session of its own.
for leader in ["timeout 60", "setsid"]:
    run = inspect(f"exec {leader} sh -c '(sleep 0.3; echo 1 > out/index) & exit 7'")
    run.expect_end(1, "partial write of index", "exit code 7")

# One that has ended is gone, so the exporter can wait for that.
run = inspect("pid=$(sleep 0.1 >&- & echo $!); while kill -0 $pid 2>&-; do sleep 0.05; done")
run.expect_end(3, "no order was checked")

# A process that the inspector's shell left it is no part of the export.
run = Terminal(["bash", "-c", f"trap '' HUP; exec {shlex.join(inspector('true'))} > >(cat)"])
run.expect_end(3, "no order was checked")

# Ctrl-C gives the report, whatever the exporter makes of it.
for script in ["", "trap 'exit 0' INT;", "trap '' INT;"]:
    run = inspect(f"{script} echo 1 > out/index; echo ready; read x </dev/tty")
    run.wait_for("ready")
    run.type("\x03")
    run.expect_end(-signal.SIGINT, "partial write of index", "The run was interrupted.")

# The exporter gets it once, and has time to clean up.
run = inspect("trap 'sleep 1 && echo cleaned up; exit' INT; echo ready; read x </dev/tty")
run.wait_for("ready")
run.type("\x03")
run.expect_end(-signal.SIGINT, "cleaned up", "The run was interrupted.")

# A signal to the inspector alone reaches the exporter, and what that's waiting for.
for sent in [signal.SIGINT, signal.SIGTERM, signal.SIGHUP]:
    run = inspect("trap 'echo cleaned up' INT TERM HUP; sh -c 'echo ready; exec sleep 60'")
    run.wait_for("ready")
    os.kill(run.pid, sent)
    run.expect_end(-sent, "cleaned up", "The run was interrupted.")

# What ignores the signal is killed.
run = inspect("setsid sh -c 'trap \"\" TERM; sleep 60 & echo $! > left; echo ready; wait' &")
run.wait_for("ready")
os.kill(run.pid, signal.SIGTERM)
run.expect_end(-signal.SIGTERM, "The run was interrupted.")
stat = f"/proc/{open('left').read().strip()}/stat"
if os.path.exists(stat) and open(stat).read().split()[2] != "Z":
    run.give_up("a process was left running")
END
