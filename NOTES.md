# Notes

## Rules that must always hold
1. Every finding cites events that were really observed, in the order in which they happened.
2. Renaming a finished file into place is never reported as a partial write. A leftover name that
   matches a rule needs an ignore line for that.
3. A run is never clean if:
   - the event queue overflowed, or the inspector knows that it missed any other part of the run,
   - a name was taken as temporary,
   - a version of a `listed as` index went unread, or
   - it made a `listed as` index list a missing name that isn't ignored, however the index arrived.

   The last two have one exception. If a version is renamed into place, and the very next event is a move
   in from outside onto that name, Linux may report only the rename. That version is then never seen.
4. No version of an index is judged by another's contents, except that those two count as one version.
5. If a described file is written under the name that readers use, I'm told.
6. If I publish real files in the safer order, there's no finding, then or when I export again.
7. The inspector never changes the files that it watches. Nor does saving the report change the rules, or
   what a reader gets under a described name.
8. An ignored name is never the subject of a finding, and ignoring it hides no write to another name.
9. The inspector reads no file's contents but the rules and the indexes of `listed as` rules, and never an
   index through a link.
10. A saved report is exactly what would have been printed, and its file never holds just a part of one.
    Saving it doesn't change the exit code.
11. A file that had content all the time is never reported as empty, if it stays to the end. The exception
    is a touched hard link that's then written, or whose recording is cut short. That one has to end under
    its last recorded name, and still have a second name.
12. A comment never changes what the rules mean.

## Other rules
The rules file:
- Any Unicode space before a `#` counts as white space, such as a no-break one.

Readers:
- A finding is a moment at which the folder was broken. A reader takes no time, so one that opens the old
  index, and its maps only after a later export, doesn't count.
- A moment with no index is safe, unless another file refers to that index.
- Files under different indexes needn't agree, even if one index refers to the other. So replacing one file
  under each is clean.

A rule with a `*` opens no file, so what its index lists is inferred:
- An index from before the run lists every matching file that was there. So removing a stale map before
  that index goes is reported.
- An index that the run publishes lists the files saved since its previous version, and older ones
  that stay. Removing an older one afterward is cleaning up. Publishing an index, a new map and the index
  again is clean, unless a rule names that map outright.
- The last version of an index also lists the files saved after it, so it was early. That's inferred
  only if the exporter succeeded and the recording is whole.
- Replacing one map under an index that never changes is safe. Replacing several, one by one, is a mix.
  The maps' first replacements belong together, then their second ones, and so on.

Under `listed as`, each version of an index has its own list:
- The words count after the arrow, with white space around them. White space at the ends of the text is
  dropped, and a brace that's no part of a placeholder stands for itself.
- A listed name that isn't UTF-8 names the file with those bytes.
- A version is unread if it was written in place and never closed, if it's written in place within 50 ms
  of being read, or if a second look finds other contents with no event between.
- A version that's taken as temporary needn't be read.
- An index that's swapped with a file outside the watched folder counts as moved in.
- A name that any version lists is temporary at no time in the run, unless that index's own name is. So a
  job can be built in a staging folder.
- A saved file isn't called unlisted if an unread index that's there at the end could list it, or if the
  recording was cut short.
- A rule links an index only to the files that some version of it lists. So a run that only removes a map
  which nothing lists is inconclusive.

Saves:
- A file is finished at its last write, even if it's closed after its rename.
- Setting only a file's modification time is a write.
- A hard link is a finished file, and no doubt. Writing it under its other name is clean, as is writing to
  a `cp -al` copy that's then swapped in, unless a described file that had no events changes on disk.
- A name is temporary if the run saved a file there and renamed it to another described name, perhaps
  by way of names that no rule matches. It's also taken to be if such a rename may have been missed.
- A name is never temporary if a rule has that exact path, or if it was in use before the run: an index
  that was there, or a file that one referred to. Renaming a folder that held such a name excuses nothing
  that was saved in it. An ignored index refers to nothing.
- A folder can hold no described file if ignore lines cover it, or cover all that the rules match in it.
  Only patterns with no placeholder count toward the latter.
- An empty file is a finding if its name had content earlier, if a real file later takes its name, or if it
  was created under that name and is removed for good. One that was there before the run isn't, until it's
  renamed.
- A file is taken to have content unless it was empty before the run, was created and closed with no write,
  or is empty at the end and had no write under its last name. So a marker that's renewed twice in one run,
  from outside or by truncating a temporary file, is reported as empty.
- But one that was created and closed with no write is a touched link if it has content at the end, and
  either had no write in a whole recording, or has a second name then.
- Truncating a marker in place is a partial write, even if it was empty already.
- A file that's created with no write or close may be a link or may be empty. That's a doubt if a real
  file later takes its name.
- A rename onto a name that's taken, and then the reverse rename, is a swap if both names stay taken. If
  its other side has no watch, it counts as a move in.
- A move out and then in isn't a swap, so the file was missing between the two.
- If nothing shows whether they stayed taken, it's a swap only if both sides have a watch and no event came
  between the two. Such a guess is a doubt if it concerns a described name.
- An index whose name can be read in several ways needs at least one reading's target at every moment. The
  one that went last is reported as missing, or else the first reading's, among those that the run saw if any.
- A target isn't required under the path of a folder that was never watched.
- Nothing under the path of a link to a folder is reported as missing, even for a part of the run in which
  the link wasn't there. A link that can't be followed, as for lack of permission, counts as one to a folder.
- What was already broken before the run isn't a finding.

The safer order:
- Old indexes are removed by what they listed before the run, and new ones are published by what their last
  versions list. An index that's unread, or never came, is taken to list every file that its target matches,
  apart from that rule's other indexes.
- If the run leaves no reading's target for an index whose name can be read in several ways, the order
  publishes the first that the run saw.
- It ends with the indexes to remove before a later export, just where repeating it would be unsafe without
  that. An index that a step removes anyway is listed there only if it refers to another on the list.

Runs:
- The recording ends at an overflow, or when the watched folder is moved or removed. Findings up to
  then are reported, and any finding makes the verdict unsafe, whatever the doubts.
- A run is inconclusive if no file that changed is linked to another by a rule. That's only said if
  there's no other doubt.
- A run lasts until all that the exporter started has ended. SIGINT, SIGTERM or SIGHUP is passed on, and
  after at most 5 seconds the exporter is killed. The report is printed, and the inspector ends by that
  signal.
- The exporter shares the inspector's output, and its input unless that's a terminal. It shares the
  inspector's process group just if there's a controlling terminal, even if no stream is on it.
- A folder that can't be read stops the run from starting, or ends the recording if it comes later.
- An event's time is when the inspector read it. Consecutive writes to one file are one event.

Under `--report`:
- FILE is refused if it's in the watched folder or leads there by a link, whatever its name. That's asked
  again after the run.
- A hard link to the rules file counts as that file, and so does the name that the exporter moves it to.
- FILE is refused if there's no telling where a described name leads, as for lack of permission.
- Any other link is followed, and stays. An older FILE keeps its permissions, and is refused if I may not
  write it. So is a pipe or a device, apart from /dev/null.
- A save that fails gives the exit code 2 even if the run was interrupted.
- If the verdict can't be printed, the report is still saved, and the exit code is 2, as without the option.
- SIGINT, SIGTERM or SIGHUP during the save ends the inspector once the report is saved.
