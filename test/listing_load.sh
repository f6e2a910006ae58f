#!/bin/sh
# Runs the built program on indexes that are large, or replaced too quickly for it to read them all.
set -eu
. "$(dirname "$0")/helpers"

cat > export.py <<'END'
import os, sys, time
from exporting import publish

def publish_index(maps):
    publish("index", "".join(f'<map id="{name}" src="{name}"/>\n' for name in maps))

if sys.argv[1] == "large":
    publish_index(range(int(sys.argv[2]), int(sys.argv[3])))
elif sys.argv[1] == "quick":
    # Each version is safe, but would list a missing map if it got the contents of another.
    for number in range(1, 3000):
        publish(f"maps/{number}.map")
        publish_index([number])
        os.remove(f"maps/{number - 1}.map")
        if number % 100 == 0:
            time.sleep(0.025)  # This keeps the queue from overflowing on a busy machine.
elif sys.argv[1] == "endless":
    open("../started", "w").close()
    for _ in range(30000):
        publish_index(range(2000))
END
echo 'index -> maps/{map}.map listed as <map *src="{map}"' > rules

fresh maps/0.map
(cd out/maps; seq -f '%g.map' 1 50000 | xargs touch; cd ..; python3 ../export.py large 0 50000)
began=$(date +%s)
inspect 0 'python3 ../export.py large 1 50001; rm maps/0.map'
inspect 1 'python3 ../export.py large 25000 75000'
expect_text 'not find maps/50001.map, maps/50002.map, maps/50003.map and 24996 more.'
[ $(($(date +%s) - began)) -lt 60 ] || give_up "50,000 maps took too long"

# How many versions are read depends on the scheduler. But none has a finding, or another doubt.
fresh maps/0.map
(cd out; python3 ../export.py large 0 1)
code=0
"$PROGRAM" -r rules -f out sh -c 'cd out; python3 ../export.py quick' > printed || code=$?
case $code in
  0) ;;
  3) [ "$(sed -n '/^Doubts/,/^$/p' printed)" = "Doubts
  index couldn't be read, so what it listed wasn't checked." ] || give_up "expected one doubt" ;;
  *) give_up "expected no finding, but got the exit code $code" ;;
esac

# An exporter that never lets the inspector catch up can still be stopped.
fresh maps/0.map
inspect_terminated 'exec python3 ../export.py endless'
expect_text 'The run was interrupted.'
