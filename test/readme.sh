#!/bin/sh
# Runs the examples in README.md as they're shown there.
set -eu
. "$(dirname "$0")/helpers"

readme="$(dirname "$0")/../README.md"

# blocks KIND: prints all that's in the README's code blocks of this kind.
blocks() {
  sed -n "/^\`\`\`$1\$/,/^\`\`\`\$/p" "$readme" | grep -v '^```'
}

fresh
ln -s "$PROGRAM" out/unsafe-save
blocks sh > examples.sh
TMPDIR=$PWD sh examples.sh > printed 2>&1 || give_up "the last example failed"
blocks text | sed 's/  *[0-9.]* ms  / /' | expect_report

blocks rules > rules
fresh
inspect 3 true
expect_text 'No file matched TASKDATA/{log}.BIN.'
