# Reviews

## 2027-01-08, at 43faf6a

Tried on the built program and the real kernel: odd file names and rules files, links, background writers,
`nohup`, a terminal, some 25 kinds of `--report` FILE, and runs of up to 50,000 maps or 20,000 jobs. About
19,000 random exporters saved, renamed, linked and swapped files and folders under a `listed as` rule, and
were compared with what was on disk after each step. None gave a crash, a false CLEAN or a false partial
write. Six gave a false missing file, from the gap about swaps below. Permissions weren't tried, as the
review ran as root.

### Bugs, worst first

**1. CLEAN, though an index listed a missing map.** The rule is `index.xml -> maps/{m}.map listed as src="{m}"`,
and out/ holds only maps/a.map. The exporter prepares two versions outside out/, and moves each in:

    import os
    open('v1', 'w').write('src="a" src="b"')
    open('v2', 'w').write('src="a"')
    os.rename('v1', 'out/index.xml')
    os.rename('v2', 'out/index.xml')

- Right: UNSAFE, or INCONCLUSIVE if the first version went unread. It listed maps/b.map, which never came,
  so rules 9 and 10 in NOTES.md both rule out CLEAN.
- Seen: `CLEAN` and the code 0, with a single `move in  index.xml` under `--events`. In batches of 100 runs,
  from 0 to 23 were CLEAN, and 7 with `--one-cpu`. It also happens when the bad version stays for a second,
  if the inspector is held up meanwhile. With the same v1 and v2, this exporter shows that:

      sh -c 'kill -STOP $PPID; mv v1 out/index.xml; sleep 1; mv v2 out/index.xml; kill -CONT $PPID'

**2. An exporter that uses the terminal hangs, with no message.** In a terminal, with any rules, run
`unsafe-save -r rules -f out sh -c 'read x </dev/tty; echo got $x'`, and type a line. That's how a password
is asked for. `sh -c 'stty -echo <&1; stty echo <&1'`, which reads nothing, does the same.

- Right: the exporter goes on, as both do without the inspector, or the inspector says why it can't.
  NOTES.md only says that a terminal isn't passed on as standard input.
- Seen: the exporter is stopped (state T in `ps`), and nothing is printed until Ctrl-C, which gives
  "The run was interrupted".

**3. Two minutes to judge a four-second export.** The rule is `index.xml -> maps/*.map`. The exporter renames
50,000 new maps into place, and a new index.xml after each one.

- Right: CLEAN, in seconds. The same maps with one index at the end take 1.4 s in all.
- Seen: CLEAN after 120 s, of which the exporter took 4 s. 8,000 maps take 3 s, and 40,000 take 90 s.

**4. A wrong reason for refusing FILE (small).** Run `ln -s nowhere/r.txt r.txt`, and pass `--report r.txt`.

- Right: it's refused because its folder is missing, as `--report nowhere/r.txt` is. The ticket asks for why.
- Seen: it's refused with "access is denied", even for root. It works once `nowhere` is made.

### Known gaps that could hurt, for the owner to decide

Each was run. Unless it says otherwise, the rule is `index.xml -> maps/*.map`, and README.md or NOTES.md
names the gap.

CLEAN, though a reader could get a broken export:
- A map is put in place before it's finished, and the rest is written under no watched name: through an
  `O_TMPFILE` descriptor after `linkat`, or through a mapping after the rename. So is
  `echo half > .m; ln .m maps/b.map; echo rest >> .m`, with the index published in between, though there the
  late write is among the events. Linking a file before flushing it is an easy slip in a safe exporter.
- The index is published, then a new map, and then the index again. Only `listed as` catches that.
- A generator fails and leaves an empty file, which is renamed to a new name. That holds for the first
  index.xml, and for a map that a `listed as` index lists. Both are taken for markers.
- An empty index is moved in from outside over a real one, and a real one follows later.
- A `listed as` index lists a map that's a symbolic link to nothing. Rule 10 could be read to rule that out.
- A `listed as` index has entries that the text can't find, as with single quotes or a `/`, and their maps
  never come. There's no doubt, as long as the maps that did come are listed.
- A file is written through a link to a folder, and the link is made and removed within the run.
- An old map is changed through a hard link, and keeps its size and time.
- The old index is renamed away, a map is replaced, and the same index is renamed back, as in half a
  rollback. It counts as a new index. Neither page says so.

UNSAFE, though it's safe:
- A map is swapped with a file outside the folder, and later replaced. It's reported as missing in between,
  even with the outside name given first. NOTES.md implies that, but README.md only warns of the other order.

Lost data:
- `--report job.rules`, with `--rules job.rules`, replaces the rules with the report. Neither page says so.
