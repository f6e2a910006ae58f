#!/bin/sh
# Checks indexes of `listed as` rules that come from outside the watched folder.
set -eu
. "$(dirname "$0")/helpers"

echo 'index.xml -> maps/{m}.map listed as src="{m}"' > rules
put='put() { echo new > .t; mv .t "$1"; }'

# While the inspector is suspended, Linux merges the events of the two moves.
fresh maps/a.map
echo 'src="a" src="b"' > v1
echo 'src="a"' > v2
mkfifo started go done
"$PROGRAM" -r rules -f out sh -ec '
  echo > started; read _ < go; mv v1 out/index.xml; mv v2 out/index.xml; echo > done' > printed &
read -r _ < started
kill -STOP $!
echo > go
read -r _ < done
kill -CONT $!
code=0
wait $! || code=$?
[ $code = 3 ] || give_up "expected the exit code 3 after two moves, but got $code"

fresh maps/.keep
echo 'src="a"' > v1
inspect 3 "$put; put maps/a.map; mv ../v1 index.xml"
expect_report <<'END'
Saving methods
  index.xml: moved in from an unwatched folder
  maps/a.map: finished, and then renamed into place

Doubts
  index.xml was moved in from an unwatched place, so another version may have gone unseen. Rename it from a hidden name inside the watched folder instead.

INCONCLUSIVE: no findings, but see the doubts above.
END

# It's still read and judged.
fresh maps/a.map
echo 'src="a" src="b"' > v1
inspect 1 'mv ../v1 index.xml'
expect_text 'not find maps/b.map.'
expect_text 'index.xml was moved in from an unwatched place'

# The advice is clean, and so are maps and other indexes that are moved in.
echo 'catalog.txt -> index.xml' >> rules
fresh maps/.keep
echo 'src="a" src="b"' > v1
echo new | tee a.map b.txt > catalog.txt
inspect 0 'mv ../a.map maps/a.map; ln -s ../../b.txt maps/b.map
  mv ../v1 .next; mv .next index.xml; mv ../catalog.txt catalog.txt'
