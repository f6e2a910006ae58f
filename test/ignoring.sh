#!/bin/sh
# Checks the rules' ignore lines on real exporters.
set -eu
. "$(dirname "$0")/helpers"

printf 'index.xml -> maps/*\nignore maps/*.tmp\n' > rules
reuse='echo new > maps/c.tmp; mv maps/c.tmp maps/c.map; publish index.xml'
fresh index.xml maps/a.map maps/c.tmp
inspect 0 "$reuse"
expect_report <<'END'
Saving methods
  index.xml: finished, and then renamed into place
  maps/c.map: finished, and then renamed into place

CLEAN: no unsafe interval in this run.
END

fresh index.xml maps/a.map maps/c.tmp
options=--events
inspect 0 "$reuse"
expect_text 'write    maps/c.tmp'
options=

# A leftover that isn't ignored can't be told from a file that readers use.
echo 'index.xml -> maps/*' > rules
fresh index.xml maps/a.map maps/c.tmp
inspect 1 "$reuse"
expect_text 'UNSAFE: 3 findings.'

printf 'ignore latest, next\n{job}/index.xml -> {job}/*.map\n' > rules
fresh next/index.xml next/a.map
inspect 0 'echo new > next/index.xml; echo new > next/a.map; mv next south; ln -s south latest'
expect_report <<'END'
Saving methods
  south/a.map: put in place by renaming its folder
  south/index.xml: put in place by renaming its folder

CLEAN: no unsafe interval in this run.
END

printf 'index.xml -> maps/edge.map\nignore maps\n' > rules
fresh index.xml maps/edge.map
inspect 2 true
expect_report <<'END'
unsafe-save: rules, line 2: maps covers maps/edge.map, which a rule names outright
END
