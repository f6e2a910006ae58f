#!/bin/sh
# Checks rules with `listed as` on real exporters.
set -eu
. "$(dirname "$0")/helpers"

maps_rule='index.xml -> maps/{map}.map listed as <map *src="{map}"'
unread="index.xml couldn't be read, so what it listed wasn't checked."
mkdir new

# index_of MAP...: prints an index that lists these maps.
index_of() {
  echo '<job>'
  for map in "$@"; do echo "  <map id=\"1\" src=\"$map\"/>"; done
  echo '</job>'
}

echo "$maps_rule" > rules
fresh maps/a.map maps/stale.map
index_of a > out/index.xml
printf '<job><map id="1"/><logo src="firm"/><map id="2"\n  src="b"/><map src=".hidden"/></job>\n' \
  > new/index
inspect 0 'rm maps/stale.map; publish maps/b.map; publish index.xml ../new/index; rm maps/a.map'
expect_report <<'END'
Saving methods
  index.xml: finished, and then renamed into place
  maps/a.map: removed
  maps/b.map: finished, and then renamed into place
  maps/stale.map: removed

CLEAN: no unsafe interval in this run.
END

fresh maps/.keep
index_of a b > new/index
options=--events
inspect 1 'publish maps/a.map; publish index.xml ../new/index'
options=
expect_report <<'END'
Events
  #1 create   .tmp
  #2 write    .tmp
  #3 close    .tmp
  #4 rename   .tmp -> maps/a.map
  #5 create   .tmp
  #6 write    .tmp
  #7 close    .tmp
  #8 rename   .tmp -> index.xml

Saving methods
  index.xml: finished, and then renamed into place
  maps/a.map: finished, and then renamed into place

Finding 1: index.xml referred to a missing file
  A reader could follow it and not find maps/b.map.
  Unsafe from #8 until the end of the recording:
    #8 rename   .tmp -> index.xml

A safer order
  1. Write and close each file under a temporary name that readers pass over.
  2. Rename into place:
       maps/a.map
       maps/b.map
  3. Rename into place:
       index.xml
  If a later export uses these names again, first remove:
       index.xml

UNSAFE: 1 finding.
END

fresh maps/.keep
index_of a > new/index
inspect 1 'publish index.xml ../new/index; sleep 1; publish maps/a.map; publish index.xml ../new/index'
expect_text 'index.xml was published too early'

fresh maps/stale.map
inspect 3 'publish maps/c.map; publish maps/a.map; publish index.xml ../new/index; publish maps/b.map'
expect_report <<'END'
Saving methods
  index.xml: finished, and then renamed into place
  maps/a.map: finished, and then renamed into place
  maps/b.map: finished, and then renamed into place
  maps/c.map: finished, and then renamed into place

Doubts
  These were saved, but no index lists them: maps/b.map, maps/c.map.

INCONCLUSIVE: no findings, but see the doubts above.
END

fresh maps/.keep
inspect 3 "for map in e d c b a; do publish maps/\$map.map; done; publish index.xml"
expect_text 'no index lists them: maps/a.map, maps/b.map, maps/c.map and 2 more.'

# Neither a pipe nor a link is read, though the link leads to a good index.
for make in 'mkfifo .t' 'ln -s ../new/index .t'; do
  fresh maps/a.map
  index_of a > out/index.xml
  inspect 3 "$make; mv .t index.xml"
  expect_report <<END
Saving methods
  index.xml: finished, and then renamed into place

Doubts
  $unread

INCONCLUSIVE: no findings, but see the doubts above.
END
done

# A writer that waits for a pipe's reader is left waiting.
fresh maps/a.map
inspect 3 'mkfifo index.xml; if timeout 1 sh -c ": > index.xml"; then exit 9; fi'
if grep -q 'exit code 9' printed; then give_up "the pipe was opened"; fi

# An index that comes to list a missing map with no event isn't clean.
fresh maps/a.map
inspect 3 "publish index.xml ../new/index; ln index.xml ../link; sleep 1; echo '<map src=\"b\"' >> ../link"
expect_text "$unread"

cat > rules <<'END'
TASKDATA/TASKDATA.XML -> TASKDATA/{grid}.BIN listed as <GRD *G="{grid}"
TASKDATA/TASKDATA.XML -> TASKDATA/{log}.XML, TASKDATA/{log}.BIN listed as <TLG *A="{log}"
END
fresh .next/.keep
mkdir task
for name in GRD00001.BIN TLG00001.BIN TLG00001.XML; do echo new > task/$name; done
cat > task/TASKDATA.XML <<'END'
<ISO11783_TaskData><TSK A="TSK1" G="1"><GRD A="52.1" B="5.2" E="9" F="9" G="GRD00001" I="2"/><TLG A="TLG00001"/></TSK></ISO11783_TaskData>
END
inspect 0 'cp ../task/* .next; mv .next TASKDATA'
expect_report <<'END'
Saving methods
  TASKDATA/GRD00001.BIN: put in place by renaming its folder
  TASKDATA/TASKDATA.XML: put in place by renaming its folder
  TASKDATA/TLG00001.BIN: put in place by renaming its folder
  TASKDATA/TLG00001.XML: put in place by renaming its folder

CLEAN: no unsafe interval in this run.
END

printf '{job}/list.txt -> {job}/{file} listed as {file}\nignore */*.log\n' > rules
fresh north/a.map south/a.map
printf 'a.map\r\n' > out/north/list.txt
printf 'a.map\n' > out/south/list.txt
printf 'low field.map\r\nexport.log\r\n' > new/list
inspect 0 "publish 'north/low field.map'; publish north/list.txt ../new/list; rm north/a.map"
expect_report <<'END'
Saving methods
  north/a.map: removed
  north/list.txt: finished, and then renamed into place
  north/low field.map: finished, and then renamed into place

CLEAN: no unsafe interval in this run.
END

cat > rules <<'END'
# The boundary needs a line of its own.
index.xml -> maps/{map}.map, boundary.shp listed as src="{map}"
END
fresh .keep
inspect 2 true
expect_report <<'END'
unsafe-save: rules, line 2: {map} has to be in every target
END
