#!/bin/sh
# Checks that the built program never calls a run clean when it has missed a part.
set -eu
. "$(dirname "$0")/helpers"

safe_export='publish maps/b; publish index'

# The inspector is suspended while the exporter fills the kernel's queue.
fresh index maps/a
limit=$(cat /proc/sys/fs/inotify/max_queued_events)
inspect_suspended 3 "$safe_export" "for _ in \$(seq $limit); do : > .scratch; done"
expect_text 'The event queue overflowed'

fresh index maps/a
inspect 3 "$safe_export; exit 7"
expect_text 'The exporter failed with exit code 7.'

fresh index maps/a
inspect 3 "$safe_export; cd ..; mv out elsewhere; mkdir out"
expect_text 'The watched folder was moved or removed'

fresh index maps/a
inspect 3 "$safe_export; ln maps/a ../link; echo more >> ../link"
expect_text 'maps/a changed with no event to show how'

fresh index maps/a
inspect 3 "echo 1 > maps/c; $safe_export; mv maps/c maps/d; publish index"
expect_text 'add an ignore line: maps/c.'

fresh maps/a
inspect 3 "exec 3> index; $safe_export; exec 3>&-"
expect_text 'index was first created with no write'

# Even root can't open a folder by a path this long.
fresh index maps/a
inspect 3 "$safe_export; mkdir -p $(printf '%0200d/' $(seq 25))"
expect_text 'Watching failed, so the rest of the run'

# Anything could be done to a folder between its arrival and its watch.
fresh index
inspect 3 'mkdir ../stage; echo 1 > ../stage/a; mv ../stage maps; publish index'
expect_text 'maps/a was saved before its folder could be watched'

# A new job that's written in place and then renamed looks just like a staging folder.
echo '{job}/index.xml -> {job}/*.map' > rules
fresh south/.keep
inspect 3 'echo new > south/index.xml; echo new > south/a.map; mv south south-done'
expect_report <<'END'
Saving methods
  south-done/a.map: put in place by renaming its folder
  south-done/index.xml: put in place by renaming its folder

Doubts
  These match a rule but were taken to be temporary. If readers pass over them, add an ignore line: south/a.map, south/index.xml.

INCONCLUSIVE: no findings, but see the doubts above.
END

fresh south/.keep
inspect 3 'for name in e.map index.xml c.map a.map b.map; do echo new > south/$name; done; mv south done'
expect_text 'add an ignore line: south/a.map, south/b.map, south/c.map and 2 more.'
