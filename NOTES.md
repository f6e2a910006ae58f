# Notes

## Open questions about the spec
- **Which maps does one version of an index list?** The spec says to judge from the order of events, so
  no file is opened. Where a rule has a `*`, the list is inferred, as below. So if an exporter publishes
  an index that lists a new map, then the map, and then the index again, that's only caught by a rule
  that names the map with no `*`. And removing a stale map before the old index goes is reported, even
  if that index didn't list it.
- **Is a moment with no index unsafe?** Taken as no: the reader finds no export, and not a broken one.
  It's unsafe only if another file refers to that index.
- **Does a reader take time?** Taken as no. A finding is a moment at which the folder was broken. A
  reader that opens the old index, and its maps only after a later export, isn't modeled.
- **Should a hard link be a doubt?** It's taken as a finished file. So linking a file into place and then
  writing it under its other name is clean, as is writing to a `cp -al` copy that's then swapped in. A doubt
  would also fall on safe saves by a link.
- **Is setting only a file's modification time a write?** Linux reports it just as it does a truncation by
  name. So `touch -m` after a safe rename is a partial write. Both could be doubts instead.
- **Is a move out and then in a swap?** Taken as no, so the file was missing. A swap with a place outside
  the watched folder looks just like that if the inside name is given first.
- **Do files under different indexes have to agree?** Taken as no, even if one index refers to the other.
  So replacing one file under each is clean.

## Rules that must always hold
1. Every finding cites events that were really observed, in the order in which they happened.
2. Renaming a finished file into place is never reported as a partial write. A leftover name that
   matches a rule needs an ignore line for that.
3. A run in which the event queue overflowed is never declared clean. Nor is any other run of which the
   inspector knows that it missed a part.
4. If a described file is written under the name that readers use, I'm told.
5. If I publish real files in the safer order, there's no finding, then or when I export again.
6. The inspector never changes the files that it watches.
7. An ignored name is never the subject of a finding, and ignoring it hides no write to another name.
8. A run with a name taken as temporary is never clean.

## Other rules
What an index is taken to list, where a rule has a `*`:
- An index from before the run lists every matching file that was there.
- An index that the run publishes lists the files saved since its previous version, and older ones
  that stay. Removing an older one afterward is cleaning up.
- The last version of an index also lists the files saved after it, so it was early. That's inferred
  only if the exporter succeeded and the recording is whole.
- Replacing one map under an index that never changes is safe. Replacing several, one by one, is a mix.
  The maps' first replacements belong together, then their second ones, and so on.

Saves:
- A file is finished at its last write, even if it's closed after its rename.
- A name is temporary if the run saved a file there and renamed it to another described name, perhaps
  by way of names that no rule matches. It's also taken to be if such a rename may have been missed.
- A name is never temporary if a rule has that exact path, or if it was in use before the run: an index
  that was there, or a file that one referred to. Renaming a folder that held such a name excuses nothing
  that was saved in it. An ignored index refers to nothing.
- A folder can hold no described file if ignore lines cover it, or cover all that the rules match in it.
  Only patterns with no placeholder count toward the latter.
- An empty file is a finding if its name had content earlier, if a real file later takes its name, or if it
  was created under that name and is removed for good. One that was there before the run isn't, until it's
  renamed.
- A file is taken to have content unless it was empty before the run, was created and closed with no write,
  or is empty at the end and had no write under its last name. So a marker that's moved in from outside
  twice in one run is reported.
- A file that's created with no write or close may be a link or may be empty. That's a doubt if a real
  file later takes its name.
- A rename onto a name that's taken, and then the reverse rename, is a swap if both names stay taken. If
  its other side has no watch, it counts as a move in.
- If nothing shows whether they stayed taken, it's a swap only if both sides have a watch and no event came
  between the two. Such a guess is a doubt if it concerns a described name.
- If an index's name can be read in several ways and no reading's target is found, the first
  reading's is reported as missing.
- A target isn't required under the path of a folder that was never watched.
- Nothing under the path of a link to a folder is reported as missing, even for a part of the run in which
  the link wasn't there. A link that can't be followed, as for lack of permission, counts as one to a folder.
- What was already broken before the run isn't a finding.

The safer order:
- It ends with the indexes to remove before a later export, just where repeating it would be unsafe without
  that. An index that a step removes anyway is listed there only if it refers to another on the list.

Runs:
- The recording ends at an overflow, or when the watched folder is moved or removed. Findings up to
  then are reported, and any finding makes the verdict unsafe, whatever the doubts.
- A run is inconclusive if no file that changed is linked to another by a rule. That's only said if
  there's no other doubt.
- A run lasts until all that the exporter started has ended. SIGINT, SIGTERM or SIGHUP is passed on, and
  after at most 5 seconds the exporter is killed. The report is printed, and the inspector ends by that
  signal.
- The exporter shares the inspector's output, and its input unless that's a terminal.
- A folder that can't be read stops the run from starting, or ends the recording if it comes later.
- An event's time is when the inspector read it. Consecutive writes to one file are one event.
