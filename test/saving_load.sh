#!/bin/sh
# Saves large reports with the built program, from two runs at once, while a dashboard reads them.
set -eu
. "$(dirname "$0")/helpers"

cat > dashboard.py <<'END'
import hashlib, os, time

seen = set()
deadline = time.time() + 300
while not os.path.exists("stop") and time.time() < deadline:
    with open("reports/job.txt", "rb") as file:
        seen.add(hashlib.sha256(file.read()).hexdigest())
print("\n".join(sorted(seen)))
END

digest() { sha256sum | cut -d ' ' -f 1; }

# The exporter does nothing, so the report has no times. It has a note for each of these rules.
for job in north south; do
  seq -f "$job/index -> $job/$(printf %0200d 0)-%g-*" 2000 > $job.rules
done

fresh
mkdir reports
echo 'An older report.' > reports/job.txt
{
  digest < reports/job.txt
  for job in north south; do "$PROGRAM" -r $job.rules -f out true | digest; done
} > whole

# save_often JOB
save_often() {
  for _ in $(seq 20); do
    code=0
    "$PROGRAM" -r "$1.rules" -f out --report reports/job.txt true > "$1.printed" 2>&1 || code=$?
    [ $code = 3 ] || { tail -1 "$1.printed" >> printed; return; }
  done
}

: > printed
python3 dashboard.py > seen &
dashboard=$!
save_often north &
save_often south
wait $!
touch stop
wait $dashboard || give_up "the dashboard couldn't open the report"

[ ! -s printed ] || give_up "saving changed an exit code"
[ "$(wc -c < reports/job.txt)" -gt 400000 ] || give_up "the report is too small to test"
[ "$(wc -l < seen)" -ge 2 ] || give_up "the dashboard never saw the report change"
if grep -vxFf whole seen; then give_up "the dashboard saw part of a report"; fi
[ "$(ls -A reports)" = job.txt ] || give_up "reports/ holds: $(ls -A reports)"

# FILE is checked against 2,000 jobs that all link to one folder of 25,000 maps.
echo '{job}/index -> {job}/maps/*.map' > rules
fresh
mkdir shared
python3 - <<'END'
import os
for number in range(25000):
    open(f"shared/{number}.map", "w").close()
for number in range(2000):
    os.mkdir(f"out/job{number}")
    os.symlink("../../shared", f"out/job{number}/maps")
END
options='--report shared/report.txt'
began=$(date +%s)
inspect 3 true
[ $(($(date +%s) - began)) -lt 30 ] || give_up "checking FILE took too long"
