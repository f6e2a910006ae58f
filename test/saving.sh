#!/bin/sh
# Checks what the built program does with --report.
set -eu
. "$(dirname "$0")/helpers"

verdict='INCONCLUSIVE: no findings, but see the doubts above.'

# expect_saved FILE: compares FILE with standard input.
expect_saved() {
  diff - "$1" || give_up "that isn't the expected $1"
}

expect_only_the_report() {
  [ "$(ls -A reports)" = job.txt ] || give_up "reports/ holds: $(ls -A reports)"
}

echo 'index.xml -> maps/*.map' > rules
mkdir reports
yes 'An older report.' | head -40 > reports/job.txt
options='--report reports/job.txt'

fresh maps/.keep
inspect 0 'echo exporting; publish maps/a.map; publish index.xml; echo done'
expect_report <<'END'
exporting
done
CLEAN: no unsafe interval in this run.
END

# The last report is still there while the next exporter runs.
inspect 3 'cat ../reports/job.txt; exit 7'
expect_report <<END
Saving methods
  index.xml: finished, and then renamed into place
  maps/a.map: finished, and then renamed into place

CLEAN: no unsafe interval in this run.
$verdict
END

echo 'index.xml ->' > bad.rules
options='--report reports/job.txt --rules bad.rules'
inspect 2 'echo started'
expect_report <<'END'
unsafe-save: bad.rules, line 1: a pattern is a path inside the watched folder, with no name that's empty, . or ..
END
expect_only_the_report
expect_saved reports/job.txt <<END
Doubts
  The exporter failed with exit code 7.

$verdict
END

options='--report nowhere/job.txt'
inspect 2 'echo started'
echo "unsafe-save: can't save the report in nowhere/job.txt: no such file or folder" | expect_report
[ ! -e nowhere ] || give_up "a folder was made"

options='--report reports'
inspect 2 'echo started'
echo "unsafe-save: can't save the report in reports: it's a folder" | expect_report
expect_only_the_report

ln -s out/new.txt link
for file in out/index.xml out/new.txt link; do
  options="--report $file"
  before=$(stat -c '%n %i %z' out out/*)
  inspect 2 'echo started'
  echo "unsafe-save: can't save the report in $file: that would change the watched folder" | expect_report
  [ "$(stat -c '%n %i %z' out out/*)" = "$before" ] || give_up "$file changed the watched folder"
done

# A device can't be replaced whole.
options='--report /dev/full'
inspect 2 'echo started'
echo "unsafe-save: can't save the report in /dev/full: the path or the operation is invalid" | expect_report

options='--report /dev/null'
inspect 3 true
echo "$verdict" | expect_report

options='--events --report new.txt'
inspect 1 'echo more >> maps/a.map'
echo 'UNSAFE: 1 finding.' | expect_report
grep '^[A-Z]' new.txt > headings
expect_saved headings <<'END'
Events
Saving methods
Finding 1: partial write of maps/a.map
A safer order
UNSAFE: 1 finding.
END

# Apart from its times, that's what the same run prints without the option.
options=--events
inspect 1 'echo more >> maps/a.map'
sed 's/  *[0-9.]* ms  / /' new.txt | expect_report

# The exporter may have an option of the same name.
"$PROGRAM" -r rules -f out --report new.txt echo --report other > printed || [ $? = 3 ]
printf '%s\n' '--report other' "$verdict" | expect_report

# An interrupted run saves its report, and still ends by the signal.
options='--report new.txt'
inspect_terminated 'touch ../started; exec sleep 60'
echo "$verdict" | expect_report
grep -q 'The run was interrupted.' new.txt || give_up "the report wasn't saved"

# The report outlasts an output that has gone.
rm new.txt
code=0
"$PROGRAM" -r rules -f out --report new.txt true > /dev/full 2> printed || code=$?
[ $code = 2 ] || give_up "expected the exit code 2 with no output, but got $code"
expect_text "the report is saved, but its verdict can't be printed"
[ "$(tail -1 new.txt)" = "$verdict" ] || give_up "the report wasn't saved"

options='--report reports/job.txt'
for loss in 'rm -r out' 'rm -r out; touch out' 'rm -r out; ln -s out out'; do
  fresh
  echo old > reports/job.txt
  inspect 3 "cd ..; $loss"
  grep -q 'The watched folder was moved or removed' reports/job.txt || give_up "$loss: not saved"
done

fresh index.xml maps/a.map
inspect 2 'rm -r ../reports; exit 7'
expect_report <<END
Doubts
  The exporter failed with exit code 7.

$verdict
unsafe-save: can't save the report in reports/job.txt: no such file or folder
END
[ ! -e reports ] || give_up "a folder was made"

# The report never replaces the rules.
fresh index.xml maps/a.map
ln -s rules mine.txt
ln rules hard.txt
for file in rules ./out/../rules mine.txt hard.txt; do
  options="--report $file"
  inspect 2 'echo started'
  echo "unsafe-save: can't save the report in $file: it's the rules file" | expect_report
  echo 'index.xml -> maps/*.map' | expect_saved rules
done

# Nor does it become a map, whether the link is there at the start or comes later.
options='--report b.txt'
refusal="unsafe-save: can't save the report in b.txt: maps/b.map in the watched folder leads to it"
echo map > b.txt
inspect 2 'ln -s ../../b.txt maps/b.map'
expect_text 'maps/b.map: created with no write'
expect_text "$refusal"
inspect 2 'echo started'
echo "$refusal" | expect_report
echo map | expect_saved b.txt

rm b.txt
inspect 2 'echo started'
echo "$refusal" | expect_report
[ ! -e b.txt ] || give_up "the report took the missing map's place"

# Behind a link to a folder, only the described names are refused.
fresh index.xml
mkdir far
ln -s "$PWD/far" out/maps
options='--report far/new.map'
inspect 2 'echo started'
expect_text 'maps/new.map in the watched folder leads to it'
options='--report far/new.txt'
inspect 3 true
echo "$verdict" | expect_report

# The way may go through more links, a cycle, and a name that isn't UTF-8.
echo '*/*/index.xml -> */*/*.map' > rules
fresh
odd=$(printf 'odd\377')
mkdir "$odd"
ln -s . out/again
ln -s ../far out/north
ln -s "../$odd/next" far/b.map
ln -s ../last.txt "$odd/next"
options='--report last.txt'
inspect 2 'echo started'
expect_text 'again/north/b.map in the watched folder leads to it'
