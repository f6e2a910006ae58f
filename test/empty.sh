#!/bin/sh
# Checks what the built program makes of the empty files that real exporters leave.
set -eu
. "$(dirname "$0")/helpers"

printf 'index.xml -> maps/*.map\n' > rules
fresh index.xml maps/a.map
inspect 1 ': > .t; mv .t index.xml'
expect_report <<'END'
Saving methods
  index.xml: finished, and then renamed into place

Finding 1: index.xml was empty
  A reader could take the empty file for the real one.
  Unsafe from #3 until the end of the recording:
    #3 rename   .t -> index.xml

A safer order
  1. Write and close each file under a temporary name that readers pass over.
  2. Rename into place:
       index.xml

UNSAFE: 1 finding.
END

# The events of most of these don't show that the file is empty.
for failure in \
  'rm index.xml; touch index.xml' \
  'temporary=$(mktemp .XXXXXX); : > $temporary; mv $temporary index.xml' \
  ': > .leftover; mv .leftover index.xml' \
  ': > ../outside; mv ../outside index.xml' \
  ': > .t; ln -f .t index.xml'
do
  fresh index.xml maps/a.map .leftover
  inspect 1 "$failure"
  expect_text 'Finding 1: index.xml was empty'
  expect_text 'UNSAFE: 1 finding.'

  # A marker that was always empty may be renewed in the same ways.
  fresh index.xml maps/a.map .leftover
  : > out/index.xml
  inspect 0 "$failure"
done

fresh maps/a.map
inspect 1 'publish index.xml; : > .t; mv .t index.xml; rm index.xml'
expect_text 'Unsafe from #7 until #8:'

# A link that's touched has the events of an empty file.
link='ln ../cache/maps/a.map .m; touch .m; mv .m maps/a.map'
mkdir -p cache/maps
for relink in \
  "$link" \
  "$link; rm ../cache/maps/a.map" \
  "$link; mv maps/a.map .kept; publish maps/a.map" \
  'cp -alf ../cache/maps .; touch maps/*'
do
  echo full | tee cache/maps/a.map > cache/maps/b.map
  fresh index.xml maps/a.map
  inspect 0 "rm index.xml; $relink; publish index.xml"
  if grep -q empty printed; then give_up "$relink: a full map was called empty"; fi
done

fresh index.xml maps/a.map
inspect 1 "rm index.xml; $link; echo more >> maps/a.map; publish index.xml"
expect_text 'Finding 1: partial write of maps/a.map'
expect_text 'UNSAFE: 1 finding.'

: > cache/maps/a.map
fresh index.xml maps/a.map
inspect 1 "rm index.xml; $link; publish index.xml"
expect_text 'Finding 1: maps/a.map was empty'
expect_text 'UNSAFE: 1 finding.'
