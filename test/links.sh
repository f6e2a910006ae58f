#!/bin/sh
# Checks what the built program makes of symbolic links.
set -eu
. "$(dirname "$0")/helpers"

mkdir far
echo old | tee far/index.xml > far/a.map

echo '{job}/index.xml -> {job}/*.map' > rules
fresh north/index.xml north/a.map
inspect 3 'ln -s ../far south; echo half > south/index.xml; publish north/index.xml'
expect_report <<'END'
Saving methods
  north/index.xml: finished, and then renamed into place

Doubts
  south is a symbolic link, so what's behind it wasn't watched.

INCONCLUSIVE: no findings, but see the doubts above.
END

# It's a doubt if it's only there at the start, or stays in the tree, or has a name that isn't UTF-8.
fresh north/index.xml north/a.map
ln -s "$PWD/far" out/south
inspect 3 "rm south; ln -s north latest; ln -s latest \"\$(printf 'west\\377')\"; publish north/index.xml"
expect_text 'south is a symbolic link'
expect_text 'latest is a symbolic link'
expect_text '  west'

# These lead to no folder, or to none that could hold a described file.
printf '{job}/index.xml -> {job}/*.map\nignore latest, next/*\n' > rules
fresh north/index.xml north/a.map
(
  cd out
  ln -s ../far/a.map outside
  ln -s north/a.map inside
  ln -s ../nowhere dangling
  ln -s loop loop
  ln -s ../far .hidden
  ln -s ../../far north/deep
  ln -s ../far latest
  ln -s ../far next
)
inspect 0 'publish north/index.xml'

echo 'index.xml -> maps/a.map' > rules
fresh .keep
inspect 3 'ln -s ../far maps; publish index.xml'
expect_report <<'END'
Saving methods
  index.xml: finished, and then renamed into place

Notes
  No file matched maps/a.map.

Doubts
  maps is a symbolic link, so what's behind it wasn't watched.

INCONCLUSIVE: no findings, but see the doubts above.
END

# Nor does the safer order take that map for one that has to be added.
fresh .keep
inspect 1 'ln -s ../far maps; echo new > index.xml'
if grep '^ *maps/a.map' printed; then give_up "the map is in the safer order"; fi

# A map that moves behind a link isn't missing either.
fresh index.xml maps/a.map
inspect 3 'mv maps .maps; ln -s .maps maps'
