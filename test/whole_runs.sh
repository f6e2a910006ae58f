#!/bin/sh
# Checks runs in which several parts of the inspector meet: levels of indexes, and kinds of doubt.
set -eu
. "$(dirname "$0")/helpers"

# The safer order has steps for this export, and a list for the next.
printf 'catalog.xml -> */index.xml\n{job}/index.xml -> {job}/*.map\n' > rules
fresh catalog.xml north/index.xml north/a.map north/old.map south/.keep
options='--report r.txt'
inspect 1 'publish north/a.map; publish north/index.xml; rm north/old.map
  publish south/b.map; publish south/index.xml; publish catalog.xml'
echo 'UNSAFE: 2 findings.' | expect_report

options='--report second.txt'
inspect 3 "grep '^Finding' ../r.txt; sed -n '/^A safer order/,/^\$/p' ../r.txt"
expect_report <<'END'
Finding 1: old and new files were mixed under north/index.xml
Finding 2: old and new files were mixed under catalog.xml
A safer order
  1. Write and close each file under a temporary name that readers pass over.
  2. Remove, so that readers find no export until it's whole again:
       catalog.xml
  3. Remove, so that readers find no export until it's whole again:
       north/index.xml
  4. Rename into place:
       north/a.map
       south/b.map
  5. Rename into place:
       north/index.xml
       south/index.xml
  6. Rename into place:
       catalog.xml
  7. Remove:
       north/old.map
  To keep an export available throughout, give the files that change new names,
  or build the export in a new folder, and rename or swap that into place.
  If a later export uses these names again, first remove:
       catalog.xml
       south/index.xml

INCONCLUSIVE: no findings, but see the doubts above.
END
options=

# The doubts keep their order.
printf 'index.xml -> maps/{m}.map listed as src="{m}"\nindex.xml -> extra/*.shp\n' > rules
fresh maps/.keep
echo 'src="a"' > v1
mkdir far
echo old > far/x.shp
inspect 3 'echo new > maps/t.map; mv maps/t.map maps/a.map; publish maps/b.map
  ln -s ../far extra; mv ../v1 index.xml; exit 7'
expect_report <<'END'
Saving methods
  index.xml: moved in from an unwatched folder
  maps/a.map: finished, and then renamed into place
  maps/b.map: finished, and then renamed into place

Notes
  No file matched extra/*.shp.

Doubts
  The exporter failed with exit code 7.
  These match a rule but were taken to be temporary. If readers pass over them, add an ignore line: maps/t.map.
  index.xml was moved in from an unwatched place, so another version may have gone unseen. Rename it from a hidden name inside the watched folder instead.
  These were saved, but no index lists them: maps/b.map.
  extra is a symbolic link, so what's behind it wasn't watched.

INCONCLUSIVE: no findings, but see the doubts above.
END

# A touched link and a marker have the same events, but not the same saving method.
printf 'ready -> index.xml\nindex.xml -> maps/*.map\n' > rules
fresh maps/.keep
mkdir cache
echo full > cache/a.map
inspect 0 'ln ../cache/a.map maps/a.map; touch maps/a.map; publish index.xml; touch ready'
expect_report <<'END'
Saving methods
  index.xml: finished, and then renamed into place
  maps/a.map: created with no write, as a link is
  ready: created empty

CLEAN: no unsafe interval in this run.
END

echo 'index.xml -> maps/*.map' > rules
fresh index.xml maps/a.map
inspect 3 'ln maps/a.map ../link; echo more >> ../link; publish index.xml'
expect_report <<'END'
Saving methods
  index.xml: finished, and then renamed into place

Doubts
  maps/a.map changed with no event to show how, as through a hard link or a mapping.

INCONCLUSIVE: no findings, but see the doubts above.
END

fresh maps/.keep
inspect 3 "publish maps/a.map; publish index.xml; kill -KILL \$\$"
expect_report <<'END'
Saving methods
  index.xml: finished, and then renamed into place
  maps/a.map: finished, and then renamed into place

Doubts
  The exporter was killed by signal 9.

INCONCLUSIVE: no findings, but see the doubts above.
END

# The report isn't saved until a writer in the background has ended.
fresh maps/.keep
options='--report r.txt'
inspect 1 'publish index.xml; (sleep 1; publish maps/a.map) &'
echo 'UNSAFE: 1 finding.' | expect_report

fresh maps/.keep
options='--report out/report.txt'
inspect 2 'echo started'
expect_report <<'END'
unsafe-save: can't save the report in out/report.txt: that would change the watched folder
END
