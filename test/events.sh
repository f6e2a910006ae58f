#!/bin/sh
# Checks what the built program observes of real processes.
set -eu
. "$(dirname "$0")/helpers"
options=--events

echo 'index -> job/*' > rules

fresh maps/a
inspect 3 'publish maps/b; rm maps/a; mv maps old; echo 2 >> old/b; mv old ../gone'
expect_events <<'END'
#1 create .tmp
#2 write .tmp
#3 close .tmp
#4 rename .tmp -> maps/b
#5 remove maps/a
#6 rename maps/ -> old/
#7 write old/b
#8 close old/b
#9 move out old/
END

# New folders are watched, and so is a writer that outlives the exporter.
fresh
inspect 1 'mkdir job; (sleep 2; echo 1 > job/late) &'
expect_events <<'END'
#1 create job/
#2 create job/late
#3 write job/late
#4 close job/late
END

# A signal stops the exporter, and what was seen until then is still printed.
fresh
inspect_terminated 'echo 1 > index; touch ../started; sleep 60'
expect_events <<'END'
#1 create index
#2 write index
#3 close index
END

# The exporter gets the descriptors that a shell would give it, as for <(...).
fresh
inspect 3 'cat <&7' 7< rules
expect_text 'index -> job/*'

fresh
options=--one-cpu
inspect 3 'echo "$(nproc) CPU at niceness $(nice)"'
expect_text '1 CPU at niceness 19'
