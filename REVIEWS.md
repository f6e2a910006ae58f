# Reviews

## 2027-01-08, at 43faf6a

Tried on the built program and the real kernel: odd file names and rules files, links, background writers,
`nohup`, a terminal, some 25 kinds of `--report` FILE, and runs of up to 50,000 maps or 20,000 jobs. About
19,000 random exporters saved, renamed, linked and swapped files and folders under a `listed as` rule, and
were compared with what was on disk after each step. None gave a crash, a false CLEAN or a false partial
write. Six gave a false missing file, from the gap about swaps below. Permissions weren't tried, as the
review ran as root.

### Bugs, worst first

**1. CLEAN, though an index listed a missing map.** The rule is `index.xml -> maps/{m}.map listed as src="{m}"`,
and out/ holds only maps/a.map. The exporter prepares two versions outside out/, and moves each in:

    import os
    open('v1', 'w').write('src="a" src="b"')
    open('v2', 'w').write('src="a"')
    os.rename('v1', 'out/index.xml')
    os.rename('v2', 'out/index.xml')

- Right: UNSAFE, or INCONCLUSIVE if the first version went unread. It listed maps/b.map, which never came,
  so rules 9 and 10 in NOTES.md both rule out CLEAN.
- Seen: `CLEAN` and the code 0, with a single `move in  index.xml` under `--events`. In batches of 100 runs,
  from 0 to 23 were CLEAN, and 7 with `--one-cpu`. It also happens when the bad version stays for a second,
  if the inspector is held up meanwhile. With the same v1 and v2, this exporter shows that:

      sh -c 'kill -STOP $PPID; mv v1 out/index.xml; sleep 1; mv v2 out/index.xml; kill -CONT $PPID'

**2. An exporter that uses the terminal hangs, with no message.** In a terminal, with any rules, run
`unsafe-save -r rules -f out sh -c 'read x </dev/tty; echo got $x'`, and type a line. That's how a password
is asked for. `sh -c 'stty -echo <&1; stty echo <&1'`, which reads nothing, does the same.

- Right: the exporter goes on, as both do without the inspector, or the inspector says why it can't.
  NOTES.md only says that a terminal isn't passed on as standard input.
- Seen: the exporter is stopped (state T in `ps`), and nothing is printed until Ctrl-C, which gives
  "The run was interrupted".

**3. Two minutes to judge a four-second export.** The rule is `index.xml -> maps/*.map`. The exporter renames
50,000 new maps into place, and a new index.xml after each one.

- Right: CLEAN, in seconds. The same maps with one index at the end take 1.4 s in all.
- Seen: CLEAN after 120 s, of which the exporter took 4 s. 8,000 maps take 3 s, and 40,000 take 90 s.

**4. A wrong reason for refusing FILE (small).** Run `ln -s nowhere/r.txt r.txt`, and pass `--report r.txt`.

- Right: it's refused because its folder is missing, as `--report nowhere/r.txt` is. The ticket asks for why.
- Seen: it's refused with "access is denied", even for root. It works once `nowhere` is made.

### Known gaps that could hurt, for the owner to decide

Each was run. Unless it says otherwise, the rule is `index.xml -> maps/*.map`, and README.md or NOTES.md
names the gap.

CLEAN, though a reader could get a broken export:
- A map is put in place before it's finished, and the rest is written under no watched name: through an
  `O_TMPFILE` descriptor after `linkat`, or through a mapping after the rename. So is
  `echo half > .m; ln .m maps/b.map; echo rest >> .m`, with the index published in between, though there the
  late write is among the events. Linking a file before flushing it is an easy slip in a safe exporter.
- The index is published, then a new map, and then the index again. Only `listed as` catches that.
- A generator fails and leaves an empty file, which is renamed to a new name. That holds for the first
  index.xml, and for a map that a `listed as` index lists. Both are taken for markers.
- An empty index is moved in from outside over a real one, and a real one follows later.
- A `listed as` index lists a map that's a symbolic link to nothing. Rule 10 could be read to rule that out.
- A `listed as` index has entries that the text can't find, as with single quotes or a `/`, and their maps
  never come. There's no doubt, as long as the maps that did come are listed.
- A file is written through a link to a folder, and the link is made and removed within the run.
- An old map is changed through a hard link, and keeps its size and time.
- The old index is renamed away, a map is replaced, and the same index is renamed back, as in half a
  rollback. It counts as a new index. Neither page says so.

UNSAFE, though it's safe:
- A map is swapped with a file outside the folder, and later replaced. It's reported as missing in between,
  even with the outside name given first. NOTES.md implies that, but README.md only warns of the other order.

Lost data:
- `--report job.rules`, with `--rules job.rules`, replaces the rules with the report. Neither page says so.

## 2027-01-08, second review, at 97cd297

The code is as it was for the review above, so its bugs and gaps stand. This one looked elsewhere, with a
release build on the real kernel:
- Permissions on folders, indexes and FILE, as root without the right to override them.
- Real tools as exporters: tar, unzip, cp, ln, install, sed and sqlite3. Also the inspector under itself.
- What the exporter inherits, and signals before it starts, under busy writers and after it ends.
- Odd folder names, and another program that keeps changing an ignored folder.
- Other kinds of size: 2,000 rules, a 200 MB index, 400,000 files, shared maps and ambiguous names.
- About 4,400 random exporters under up to three levels of `*`, exact and `listed as` rules, with no crash.
  For 2,700 of them the printed safer order was followed, and then followed again. None gave a finding.

Unless it says otherwise, the rule below is `index.xml -> maps/*.map`, out/maps exists, and the exporter is a
shell in out/, with `put() { echo new > .t; mv .t "$1"; }`.

### Bugs, worst first

**1. A full map is reported as empty, so a safe export is UNSAFE.** out/ holds index.xml and maps/a.map, and
../cache/a.map has content. The exporter links the map from its cache, and gives it today's date:

    rm index.xml; ln ../cache/a.map .m; touch .m; mv .m maps/a.map; put index.xml

- Right: CLEAN, as it is with `cp` for `ln`. The map is never empty, and NOTES.md says that a hard link is a
  finished file. These are also the very steps of the safer order that's printed, so it breaks rule 5.
- Seen: `Finding 1: maps/a.map was empty`, "until the end of the recording", and the code 1, though the map
  is on disk with its content. `cp -alf ../cache/maps .; touch maps/*` gives that finding for each map that it
  replaces.

**2. An unreadable folder erases earlier findings, and a real map is called temporary.** out/ holds no file,
and has a folder .private. Run this without root's right to read everything:

    put index.xml; echo half > maps/a.map; sleep 1; chmod 0 .private

- Right: UNSAFE, with the early index and the partial write that it reports without the `chmod`. Under "Runs",
  NOTES.md keeps the findings from before a recording ends. The map was never renamed, and is still there.
- Seen: INCONCLUSIVE, "no findings", "No file matched maps/*.map", and the advice to add an ignore line for
  maps/a.map, which was "taken to be temporary". `ignore .private` doesn't help. As root, making 20 nested
  folders with names of 250 characters, in place of the `chmod`, does the same.

**3. One line of rules and eight small files take 90 s and 10 GB.** The exporter puts the seven north-*.xml
files in place, and then north.xml. The rule is:

    {job}.xml -> {job}-fields.xml, {job}-tasks.xml, {job}-farms.xml, {job}-products.xml, {job}-workers.xml, {job}-devices.xml, {job}-crops.xml

- Right: a short answer at once. It's an easy slip that the targets match `{job}.xml` too, so findings about
  them are fair, and so is refusing the rule.
- Seen: a report of 7.7 million lines and 554 MB, whose safer order publishes names such as
  north-workers-workers-workers-workers-workers-workers-tasks.xml. Unrelated lines make it worse. With just
  three such targets the report has 192 lines. Eight more rules such as `catalog.txt -> lib1/*.dat` make that
  a million, and with ten there was no answer in 60 s.

**4. Adding one job to a folder of shared maps takes 78 s and 11 GB.** The rule is `jobs/*.xml -> maps/*.map`,
and out/ holds 2,000 jobs and 25,000 maps. The exporter runs `put maps/new.map; put jobs/new.xml`.

- Right: CLEAN, in seconds. The same folder takes 0.4 s and 27 MB under a rule with one index.
- Seen: CLEAN after 78 s, with 10.7 GB in use. 3,000 jobs and 3,000 maps take 13 s and 2 GB.

**5. Names with many underscores take 106 s, for a 0.4 s export.** The exporter puts 5,000 maps in place, each
followed by its index, with names such as Berg_Ltd_Old_Mill_Farm_north_field_17_2027_01_08. The rule is:

    {client}_{farm}_{field}_{date}.xml -> maps/{client}_{farm}_{field}_{date}.map

- Right: CLEAN, in seconds. Every reading of a name gives the same map.
- Seen: CLEAN after 106 s. 1,000 jobs take 20 s, against 0.24 s with hyphens inside the four parts. 300 jobs
  with names of 19 words had no answer in 100 s.

**6. A signal just after the exporter ends is lost (small).** out/big holds 200,000 other files. Send the
inspector SIGTERM 0.1 s after `put maps/a.map; put index.xml` has ended.

- Right: it ends by that signal, as it does if the signal comes earlier or later.
- Seen: it prints CLEAN and exits with 0, so the script that runs it takes no notice of the signal.

### More gaps that could hurt, for the owner to decide

Each was run.

CLEAN, though a reader could get a broken export:
- maps/a.map is a symbolic link to a file, and `echo half > maps/a.map` overwrites it. That holds even if the
  link leads to a hidden name in the watched folder, where the write has an event. README.md names this gap.
- A pattern matches nothing, as in `index.xml -> maps/*.map, bounds/*.shp  # one per field`, where the comment
  becomes part of it. Writing bounds/a.shp in place is then CLEAN. The report only has a note, which isn't
  printed under `--report`.
- Files are published with the mode 600, and `chmod -R a+r .` comes last. Until then another user can't read
  them. Neither page says that modes aren't watched.

INCONCLUSIVE with "no findings", though the events show one:
- The exporter writes a new map in place, and ends by handing the folder over: `cd ..; mv out done`. As in
  bug 2, the map is taken to be temporary. Here NOTES.md allows that, since a rename may have been missed.
- The exporter removes a map, or replaces two, under the old index, and then runs `touch index.xml`. The missing
  file or the mix is dropped, and the doubt blames "a hard link or a mapping". Neither page says so.

No report:
- An unreadable folder stops the run from starting even if it's ignored, as with `ignore lost+found`. So an
  ordinary user can't watch the top of an ext4 disk. NOTES.md names this, but not that ignoring doesn't help.
- SIGTERM while a finished run is being judged, which can take minutes, leaves the older FILE in place and
  prints nothing. The ticket says that an interrupted run saves its report.

Lost data:
- `--report log > log` replaces the exporter's output with the report. Neither page says so.
