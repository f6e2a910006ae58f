#!/bin/sh
# Runs the built program on exporters that are large, or too quick for it to see every new folder.
set -eu
. "$(dirname "$0")/helpers"

cat > export.py <<'END'
import os, shutil, sys, time
from concurrent.futures import ThreadPoolExecutor
from exporting import publish, swap, write

def by_folder(job, stage):
    os.mkdir(stage)
    for name in ["index", "a.map", "b.map"]:
        write(f"{stage}/{name}")
    os.rename(stage, job)

def by_file(job):
    os.makedirs(job, exist_ok=True)
    for name in ["a.map", "b.map", "index"]:
        publish(f"{job}/{name}", temporary=f"{job}/.tmp")

def by_swap(job):
    for name in ["index", "a.map"]:
        write(f".{job}/{name}")
    swap(job, f".{job}")

def by_new_folders(job):
    os.mkdir(job)
    for _ in range(300):
        os.mkdir(f".{job}")
        by_swap(job)
        shutil.rmtree(f".{job}")

jobs = [f"job{number}" for number in range(500)]
if sys.argv[1] == "folders":
    for job in jobs:
        by_folder(job, sys.argv[2])
elif sys.argv[1] == "threads":
    with ThreadPoolExecutor(8) as pool:
        list(pool.map(by_file, jobs))
elif sys.argv[1] == "swaps":
    with ThreadPoolExecutor(8) as pool:
        list(pool.map(by_swap, jobs))
elif sys.argv[1] == "new-folders":
    with ThreadPoolExecutor(8) as pool:
        list(pool.map(by_new_folders, jobs[:8]))
elif sys.argv[1] == "index-first":
    publish("job/index", temporary="job/.tmp")
    for number in range(20000):
        publish(f"job/{number}.map", temporary="job/.tmp")
        if number % 100 == 0:
            time.sleep(0.025)  # This keeps the queue from overflowing on a busy machine.
END
echo '{job}/index -> {job}/*.map' > rules

# How much is seen depends on the scheduler. But a safe exporter never has a finding, and the only
# doubts are about new folders, and a staging folder that matches the rule.
expect_no_findings() {
  fresh
  code=0
  "$PROGRAM" -r rules -f out sh -c "cd out; python3 ../export.py $1" > printed || code=$?
  expected=0
  if grep -q -e 'before its folder could be watched' -e " stage/ couldn't be watched" \
    -e 'add an ignore line: stage/' printed; then
    expected=3
  fi
  [ $code = $expected ] || give_up "$1: expected the exit code $expected, but got $code"
  if grep -e 'no event to show' -e 'Watching failed' printed; then give_up "$1: lost track"; fi
}

expect_no_findings 'folders .stage'
expect_no_findings 'folders stage'
expect_no_findings threads
expect_no_findings new-folders

# With the folders made beforehand, all is seen.
fresh
(cd out; seq -f 'job%g' 0 499 | xargs mkdir)
inspect 0 'python3 ../export.py threads'
(cd out; seq -f '.job%g' 0 499 | xargs mkdir)
inspect 0 'python3 ../export.py swaps'

fresh
mkdir out/job
inspect 1 'python3 ../export.py index-first'
expect_text 'Unsafe from #4 until #80004:'
expect_text 'UNSAFE: 1 finding.'
