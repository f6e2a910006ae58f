#!/bin/sh
# Runs the built program in a terminal, on exporters that use it.
set -eu
. "$(dirname "$0")/helpers"

fresh index maps/a
PYTHONPATH=$(dirname "$0") python3 -B - <<'END'
from in_terminal import *

run = inspect("read x </dev/tty; echo got $x")
run.type("secret\n")
run.expect_end(3, "got secret", "no order was checked")

inspect("stty -echo <&1; stty echo <&1; echo went on").expect_end(3, "went on", "no order was checked")
END
