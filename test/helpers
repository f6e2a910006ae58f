# Shared by the scripts in this folder, each of which starts in an empty folder of its own.

options=
echo 'index -> maps/*' > rules

# fresh [FILE...]: makes a new out/ that holds these files.
fresh() {
  rm -rf out
  mkdir out
  for file in "$@"; do
    mkdir -p "$(dirname "out/$file")"
    echo old > "out/$file"
  done
}

# inspect CODE SCRIPT: runs a shell script in out/ as the exporter, and checks the exit code.
inspect() {
  code=0
  "$PROGRAM" --rules rules --folder out $options sh -ec "cd out; $2" > printed 2>&1 || code=$?
  [ "$code" = "$1" ] || give_up "$2: expected the exit code $1, but got $code"
}

give_up() {
  echo "$1"
  head -100 printed
  exit 1
}

# expect_events: compares the list of all events, without their times, with standard input.
expect_events() {
  sed -n 's/^  \(#[0-9]*\) .* ms  /\1 /p' printed | tr -s ' ' > events
  diff - events || give_up "those aren't the expected events"
}

# expect_report: compares all that was printed, without the times, with standard input.
expect_report() {
  sed 's/  *[0-9.]* ms  / /' printed > report
  diff - report || give_up "that isn't the expected report"
}

expect_text() {
  grep -qF -- "$1" printed || give_up "expected to see: $1"
}
