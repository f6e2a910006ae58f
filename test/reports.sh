#!/bin/sh
# Checks the built program's reports on real exporters.
set -eu
. "$(dirname "$0")/helpers"

fresh index maps/a
inspect 1 'publish maps/b; echo 2 > index'
expect_report <<'END'
Saving methods
  index: overwritten in place
  maps/b: finished, and then renamed into place

Finding 1: partial write of index
  It was overwritten in place, so a reader could get only part of it.
  Unsafe from #5 until #6:
    #5 write    index
    #6 close    index

A safer order
  1. Write and close each file under a temporary name that readers pass over.
  2. Rename into place:
       maps/b
  3. Rename into place:
       index
  If a later export uses these names again, first remove:
       index

UNSAFE: 1 finding.
END

fresh index maps/a
inspect 0 'publish maps/b; publish index; rm maps/a'
expect_report <<'END'
Saving methods
  index: finished, and then renamed into place
  maps/a: removed
  maps/b: finished, and then renamed into place

CLEAN: no unsafe interval in this run.
END

fresh index maps/a maps/b
inspect 1 'publish maps/a; rm maps/b; publish index
  publish maps/c'
expect_report <<'END'
Saving methods
  index: finished, and then renamed into place
  maps/a: finished, and then renamed into place
  maps/b: removed
  maps/c: finished, and then renamed into place

Finding 1: old and new files were mixed under index
  A reader could get part of the old export with the new maps/a.
  Unsafe from #4 until #9:
    #4 rename   .tmp -> maps/a
    #9 rename   .tmp -> index

Finding 2: index referred to a missing file
  A reader could follow it and not find maps/b.
  Unsafe from #5 until #9:
    #5 remove   maps/b
    #9 rename   .tmp -> index

Finding 3: index was published too early
  A reader could follow it to maps/c before the save was done.
  Unsafe from #9 until #13:
    #9 rename   .tmp -> index
    #13 rename   .tmp -> maps/c

A safer order
  1. Write and close each file under a temporary name that readers pass over.
  2. Remove, so that readers find no export until it's whole again:
       index
  3. Rename into place:
       maps/a
       maps/c
  4. Rename into place:
       index
  5. Remove:
       maps/b
  To keep an export available throughout, give the files that change new names,
  or build the export in a new folder, and rename or swap that into place.

UNSAFE: 3 findings.
END

fresh index maps/a
inspect 1 'exec 3> .tmp; mv .tmp index; echo 1 >&3'
expect_text 'index: renamed into place before it was finished'

fresh index maps/a
inspect 3 'echo 1 > maps/b.tmp; mv maps/b.tmp maps/b; publish index'
expect_text 'add an ignore line: maps/b.tmp.'

fresh index maps/a
inspect 1 'rm maps/a index'
expect_text '1. Remove:'

fresh maps/.keep
inspect 1 ': > index; publish maps/a; publish index'
expect_report <<'END'
Saving methods
  index: created empty; finished, and then renamed into place
  maps/a: finished, and then renamed into place

Finding 1: index was empty
  A reader could take the empty file for the real one.
  Unsafe from #1 until #10:
    #1 create   index
    #2 close    index
    #10 rename   .tmp -> index

A safer order
  1. Write and close each file under a temporary name that readers pass over.
  2. Rename into place:
       maps/a
  3. Rename into place:
       index
  If a later export uses these names again, first remove:
       index

UNSAFE: 1 finding.
END

# Over its own output, that order mixes old and new files unless the index goes first.
export='publish maps/a; publish index'
inspect 1 "$export"
inspect 0 "rm index; $export"

# Swapping a whole folder replaces an export in one step.
cat > swap.py <<'END'
import sys
from exporting import swap
swap(sys.argv[1], sys.argv[2])
END
echo '{job}/index -> {job}/*.map' >> rules
fresh job/index job/a.map next/stale
inspect 3 'rm next/stale; echo 1 > next/index; echo 2 > next/a.map; python3 ../swap.py next job; rm -r next'
expect_text 'job/index: swapped into place'
expect_text 'add an ignore line: next/a.map, next/index.'

# A folder that's swapped in from outside is watched from then on.
fresh job/index job/a.map
inspect 1 'cp -r job ../next; python3 ../swap.py ../next job; sleep 2; echo 1 > job/index'
expect_text 'partial write of job/index'

# A file that's swapped in from outside is never missing.
fresh index maps/a
inspect 0 'echo 1 > ../a; python3 ../swap.py ../a maps/a'

# Linux reports a swap just as it does these two renames.
fresh index maps/a .bak
inspect 1 'mv maps/a .bak; mv .bak maps/a'
expect_text 'index referred to a missing file'

fresh index maps/a
mkdir out/.bak
inspect 1 'mv -T maps .bak; mv .bak maps'
expect_text 'index referred to a missing file'

# A job that readers were using doesn't become a temporary one by being renamed.
fresh north/index north/a.map
inspect 1 'echo 1 > north/index; mv north north-done'
expect_text 'Finding 1: partial write of north/index'

# A file's name can't forge a line of the report.
fresh index maps/a
inspect 1 'echo 1 > "$(printf "maps/\377\nCLEAN")"'
if grep -q '^CLEAN' printed; then give_up "a name broke its line"; fi

# A map that's named outright is required, though a star matches it too.
echo 'index.xml -> maps/edge.map, maps/*.map' > rules
fresh maps/.keep
inspect 1 'publish maps/a.map; publish index.xml'
expect_text 'A reader could follow it and not find maps/edge.map.'
