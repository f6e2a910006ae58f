#!/bin/sh
# Checks indexes of `listed as` rules that come from outside the watched folder.
set -eu
. "$(dirname "$0")/helpers"

echo 'index.xml -> maps/{m}.map listed as src="{m}"' > rules

# While the inspector is suspended, Linux merges the events of the two moves.
fresh maps/a.map
echo 'src="a" src="b"' > v1
echo 'src="a"' > v2
inspect_suspended 3 true 'mv ../v1 index.xml; mv ../v2 index.xml'

fresh maps/.keep
echo 'src="a"' > v1
inspect 3 'publish maps/a.map; mv ../v1 index.xml'
expect_report <<'END'
Saving methods
  index.xml: moved in from an unwatched folder
  maps/a.map: finished, and then renamed into place

Doubts
  index.xml was moved in from an unwatched place, so another version may have gone unseen. Rename it from a hidden name inside the watched folder instead.

INCONCLUSIVE: no findings, but see the doubts above.
END

# It's still read and judged.
fresh maps/a.map
echo 'src="a" src="b"' > v1
inspect 1 'mv ../v1 index.xml'
expect_text 'not find maps/b.map.'
expect_text 'index.xml was moved in from an unwatched place'

# The advice is clean, and so are maps and other indexes that are moved in.
echo 'catalog.txt -> index.xml' >> rules
fresh maps/.keep
echo 'src="a" src="b"' > v1
echo new | tee a.map b.txt > catalog.txt
inspect 0 'mv ../a.map maps/a.map; ln -s ../../b.txt maps/b.map
  mv ../v1 .next; mv .next index.xml; mv ../catalog.txt catalog.txt'
