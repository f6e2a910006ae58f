#!/bin/sh
# Checks what the built program makes of a # in the rules.
set -eu
. "$(dirname "$0")/helpers"

printf '# Field jobs\nindex.xml -> maps/*.map, bounds/*.shp  # one per field\n' > rules
fresh maps/.keep bounds/.keep
inspect 2 'echo started; publish maps/a.map; publish index.xml; echo half > bounds/a.shp'
expect_report <<'END'
unsafe-save: rules, line 2: a comment needs its own line, and a name with white space before a # needs a * in place of that space
END

cat > rules <<'END'
  # Field #3 comes first.
index.xml -> maps/{m}#3.map listed as #use {m};
ignore maps/*#old
END
fresh maps/.keep
echo '#use north;' > index
inspect 0 "publish 'maps/north#3.map'; publish index.xml ../index"

echo 'index.xml -> maps/Field*#3.map' > rules
fresh maps/.keep
inspect 1 "echo half > 'maps/Field #3.map'; publish index.xml"
expect_text 'partial write of maps/Field #3.map'
