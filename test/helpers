# Shared by the scripts in this folder, each of which starts in an empty folder of its own.

export PYTHONPATH="$(cd "$(dirname "$0")"; pwd)" PYTHONDONTWRITEBYTECODE=1
options=
echo 'index -> maps/*' > rules

# fresh [FILE...]: makes a new out/ that holds these files.
fresh() {
  rm -rf out
  mkdir out
  for file in "$@"; do
    mkdir -p "$(dirname "out/$file")"
    echo old > "out/$file"
  done
}

# Each exporter is a shell script that starts in out/, and can call this:
#
# publish PATH [SOURCE]: writes .tmp, or copies SOURCE to it, and renames that into place.
prelude='
  publish() {
    if [ $# = 2 ]; then cp "$2" .tmp; else echo new > .tmp; fi
    mv .tmp "$1"
  }
  cd out'

# inspect CODE SCRIPT: runs the exporter, and checks the exit code.
inspect() {
  code=0
  (become_inspector "$2") || code=$?
  expect_code "$1" "$2"
}

# inspect_suspended CODE FIRST SECOND: suspends the inspector while the second script runs.
inspect_suspended() {
  mkfifo started go done
  become_inspector "$2; echo > ../started; read _ < ../go; $3; echo > ../done" &
  read -r _ < started
  kill -STOP $!
  echo > go
  read -r _ < done
  kill -CONT $!
  code=0
  wait $! || code=$?
  expect_code "$1" "$3"
  rm started go done
}

# inspect_terminated SCRIPT: sends the inspector SIGTERM soon after the script has made ../started,
# and checks that it ends by that signal.
inspect_terminated() {
  become_inspector "$1" &
  until [ -e started ]; do sleep 0.05; done
  sleep 0.1
  kill -TERM $!
  code=0
  wait $! || code=$?
  expect_code 143 "$1"
  rm started
}

become_inspector() {
  exec "$PROGRAM" --rules rules --folder out $options sh -ec "$prelude; $1" > printed 2>&1
}

expect_code() {
  [ "$code" = "$1" ] || give_up "$2: expected the exit code $1, but got $code"
}

give_up() {
  echo "$1"
  head -100 printed
  exit 1
}

# expect_events: compares the list of all events, without their times, with standard input.
expect_events() {
  sed -n 's/^  \(#[0-9]*\) .* ms  /\1 /p' printed | tr -s ' ' > events
  diff - events || give_up "those aren't the expected events"
}

# expect_report: compares all that was printed, without the times, with standard input.
expect_report() {
  sed 's/  *[0-9.]* ms  / /' printed > report
  diff - report || give_up "that isn't the expected report"
}

expect_text() {
  grep -qF -- "$1" printed || give_up "expected to see: $1"
}
