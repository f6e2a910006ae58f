# Notes

## Rules that must always hold
1. Every finding cites events that were really observed, in the order in which they happened.
2. Renaming a finished file into place is never reported as a partial write. A leftover name that
   matches a rule needs an ignore line for that.
3. A run is never clean if:
   - the event queue overflowed, or the inspector knows that it missed any other part of the run,
   - a name was taken as temporary,
   - a version of a `listed as` index went unread, or
   - it made a `listed as` index list a missing name that isn't ignored, however the index arrived.

   The last two have one exception. If a version is renamed into place, and the very next event is a move
   in from outside onto that name, Linux may report only the rename. That version is then never seen.
4. No version of an index is judged by another's contents, except that those two count as one version.
5. If a described file is written under the name that readers use, I'm told.
6. If I publish real files in the safer order, there's no finding, then or when I export again.
7. The inspector never changes the files that it watches. Nor does saving the report change the rules, or
   what a reader gets under a described name.
8. An ignored name is never the subject of a finding, and ignoring it hides no write to another name.
9. The inspector reads no file's contents but the rules and the indexes of `listed as` rules, and never an
   index through a link.
10. A saved report is exactly what would have been printed, and its file never holds just a part of one.
    Saving it doesn't change the exit code.
11. A file that had content all the time is never reported as empty, if it stays to the end. The exception
    is a touched hard link that's then written, or whose recording is cut short. That one has to end under
    its last recorded name, and still have a second name.
12. A comment never changes what the rules mean.

## Other rules
The rules file:
- A `#` after white space, which is any Unicode space, is an error unless it begins a `listed as` text. To match
  `Field #3`, write `Field*#3`, or under `listed as` let the placeholder stand for that part. A name that begins
  with `#` can follow the arrow or a comma with no space.
- An ignore line can stand anywhere, and has no arrow. It can't cover a rule's exact path.
- A path is ignored if a pattern matches it or a folder above it. It then counts as a name that no rule matches,
  refers to nothing and is never required, though `--events` lists it.
- A folder can hold no described file if ignore lines cover it, or cover all that the rules match in it.
  Only patterns with no placeholder count toward the latter.
- A target with no `*` is required even if a `*` also matches it.
- An index whose name can be read in several ways needs at least one reading's target at every moment. If more
  than one is found, those also count as matches of a `*`. The one that went last is reported as missing, or
  else the first reading's, among those that the run saw if any.

Readers:
- A reader takes no time, so one that opens the old index, and its maps only after a later export, doesn't count.
- A moment with no index is safe, unless another file refers to that index.
- Files under different indexes needn't agree, even if one index refers to the other. So replacing one file
  under each is clean.
- What was already broken before the run isn't a finding.

What an index lists under a `*` is inferred:
- An index from before the run lists every matching file that was there. So removing a stale map before
  that index goes is reported.
- An index that the run publishes lists the files saved since its previous version, and older ones
  that stay. Removing an older one afterward is cleaning up. Publishing an index, a new map and the index
  again is clean, unless a rule names that map outright.
- The last version of an index also lists the files saved after it, so it was early. That's inferred
  only if the exporter succeeded and the recording is whole.
- Replacing one map under an index that never changes is safe. Replacing several, one by one, is a mix.
  The maps' first replacements belong together, then their second ones, and so on.

The text of a `listed as` rule:
- The words count after the arrow, with white space around them. The text is the rest of the line, without the
  white space at its ends. A brace that's no part of a placeholder stands for itself.
- Its placeholder is in every target and not on the left, and the targets have no `*`. It stands for one or more
  characters, with no `/`, `"`, `<`, `>` or line break: as few as fit, or as many if it ends the text.
- A `*` in the text is the shortest run that fits, with no `<` or `>`.
- The text is found throughout the index, from left to right, without overlap. That includes comments, and
  `G="` also matches the end of `XG="`.
- It's matched as it stands, so `a&amp;b` lists a file with just that name. It can't find a name that has a `/` or
  is put together from two places, or anything that's compressed or in UTF-16. If the text begins with its
  placeholder, a byte-order mark becomes part of the first name.
- A hidden or ignored name isn't listed. A listed name that isn't UTF-8 names the file with those bytes.

The lists of a `listed as` index:
- Each version has its own: the one from before the run, and each that's finished under that name or arrives
  there. While it's there, what it lists is judged as if a rule named it outright, beside the index's other rules.
- Other files that match the target may come, change or go, though writing one in place is a partial write. A run
  that only removes such a file is inconclusive, as no rule links it to the index.
- A file that was saved and left, but that no index refers to at the end, is a doubt. It isn't if an unread index
  that's there at the end could list it, or if the recording was cut short.
- A version is unread if it changed or went too soon, may not be read, or is a link or a pipe. So it is if it was
  written in place and never closed, or if a second look finds other contents with no event between. One that's
  taken as temporary needn't be read.
- Linux reports a write afterward, so a version that's written in place within 50 ms of its read is unread too. A
  write that stalls for longer could put its contents in the earlier version's list.
- An index that's moved in from an unwatched place, or swapped with a file there, is read and judged, but is a
  doubt. That's only so for the indexes of these rules.

Saves:
- A file is finished at its last write, even if it's closed after its rename.
- A hard link is a finished file, and no doubt. A write under its other name, to a `cp -al` copy that's then
  swapped in, or through a mapping is only a doubt if it changes the size or time of a described file that had no
  events, or the contents of an index that was read and stays to the end.
- A rename onto a name that's taken, and then the reverse rename, is a swap if both names stay taken. If
  its other side has no watch, it counts as a move in.
- If nothing shows whether they stayed taken, it's a swap only if both sides have a watch and no event came
  between the two. Such a guess is a doubt if it concerns a described name.
- A move out and then in isn't a swap, so the file was missing between the two. A swap with a place outside looks
  like that if the inside name is given first.

Temporary names:
- A name is temporary if the run saved a file there and renamed it to another described name, perhaps with its
  folder, or by way of names that no rule matches. It's also taken to be if such a rename may have been missed.
- A name is never temporary if a rule has that exact path, or if it was in use before the run: an index that was
  there, or a file that one referred to. So overwriting such a leftover is a partial write, unless it's ignored.
  Renaming a folder that held such a name excuses nothing that was saved in it.
- Nor is a name that any version of a `listed as` index lists, unless that index's own name is temporary. So a
  job can be built in a staging folder.

Empty files:
- An empty file is a finding if its name had content earlier, if a real file later takes its name, or if it
  was created under that name and is removed for good. One that was there before the run isn't, until it's
  renamed.
- A file is taken to have content unless it was empty before the run, was created and closed with no write,
  or is empty at the end and had no write under its last name. So a marker that's renewed twice in one run,
  from outside or by truncating a temporary file, is reported as empty.
- A file that's taken for a touched hard link is followed through its renames, and counts as empty if it's
  replaced, removed or moved out of sight. An empty file that's filled through another link, or a mapping, is taken
  for such a link, and so counts as full all along.
- Truncating a marker in place is a partial write, even if it was empty already.
- A file that's created with no write or close may be a link or may be empty. That's a doubt if a real
  file later takes its name.

What isn't watched:
- A described file that was saved before its folder had a watch is a doubt. So is a folder that could hold one,
  and went before it was watched. A file that's made and removed again in that moment leaves no trace.
- A symbolic link to a folder, there at the run's start or end, is a doubt if a described file could lie under its
  path. A link that can't be followed, as for lack of permission, counts as one to a folder.
- Nothing is reported as missing under the path of a folder that was never watched, or of such a link, even for a
  part of the run in which the link wasn't there.
- A symbolic link to a file counts as a file, and writes to its target go unseen.

The safer order:
- Old indexes are removed by what they listed before the run, and new ones are published by what their last
  versions list. An index that's unread, or never came, is taken to list every file that its target matches,
  apart from that rule's other indexes.
- If the run leaves no reading's target for an index whose name can be read in several ways, the order
  publishes the first that the run saw.
- It ends with the indexes to remove before a later export, just where repeating it would be unsafe without
  that. An index that a step removes anyway is listed there only if it refers to another on the list.

Runs:
- The recording is cut short by an overflow, when the watched folder is moved or removed, or by a folder that
  can't be read. The events up to then are still judged.
- A run is inconclusive if no file that changed is linked to another by a rule. That's only said if
  there's no other doubt.
- A run lasts until all that the exporter started has ended. SIGINT, SIGTERM or SIGHUP is passed on, and
  after at most 5 seconds the exporter is killed. The report is printed or saved, and the inspector ends by that
  signal.
- The exporter shares the inspector's input, unless that's a terminal, and then its input is empty.
- `--one-cpu` runs the exporter on the inspector's CPU, at the lowest priority.
- An event's time is when the inspector read it. Consecutive writes to one file are one event.

With a controlling terminal, even if no stream is on it, the exporter shares the inspector's process group:
- It can use the terminal, as to ask for a password on /dev/tty. A process that moves to a group of its own can't
  read it, just as in a script, so `timeout` needs `--foreground`.
- Ctrl-Z stops both, and the exporter's `kill 0` interrupts the run.
- A SIGINT for the inspector alone looks like Ctrl-C, which the exporter gets by itself. So SIGINT is only passed on
  after 3 seconds, and an exporter that's still cleaning up after Ctrl-C then gets a second one.
- SIGKILL to the inspector alone ends the exporter, but not the processes that it started.

Under `--report FILE`:
- A relative FILE starts from the folder in which the inspector was started.
- An older FILE stays until the run is over, and is then replaced by a rename, with the same permissions. With no
  report, as with bad rules, FILE is neither made nor changed.
- FILE is refused before the exporter starts if its folder is missing or can't be written, if I may not write it,
  or if it's a folder, a pipe or a device other than /dev/null.
- So it is if it's in the watched folder or leads there by a link, if it's the rules file, or if a described name
  leads to it by symbolic links, even if FILE isn't there yet. So it is too if there's no telling where such a name
  leads, as for lack of permission. These are asked again after the run, and the save then fails.
- A hard link to the rules file counts as that file, and so does the name that the exporter moves it to.
- Any other link is followed, and stays.
- If the save fails, the whole report is printed, standard error says why, and the exit code is 2, even if the run
  was interrupted. A full disk may only show then, and so does a FILE that's mounted by itself, as by
  `docker run -v FILE`.
- If the verdict can't be printed, the report is still saved, and the exit code is 2.
- SIGINT, SIGTERM or SIGHUP during the save ends the inspector once the report is saved. SIGKILL, a power cut or a
  failing disk can leave a hidden temporary file beside FILE.
