# Notes

## Open questions about the spec
- **Should an empty file of unknown past be a doubt?** A file that came from outside, or was truncated, is
  taken to have had content if it's gone by the end. So a marker that's renewed in that way twice in one run
  is reported as empty. A doubt would also fall on a real index that a failed generator then replaces.
- **Does an index need one of its targets if its name can be read in several ways?** If the run saw two
  readings' targets, they count as matches of a `*`, and both may go. The safer order then publishes the
  index without either, and a run that follows it, seeing neither, reports one as missing, against rule 5.

## Rules that must always hold
1. Every finding cites events that were really observed, in the order in which they happened.
2. Renaming a finished file into place is never reported as a partial write. A leftover name that
   matches a rule needs an ignore line for that.
3. A run in which the event queue overflowed is never declared clean. Nor is any other run of which the
   inspector knows that it missed a part.
4. If a described file is written under the name that readers use, I'm told.
5. If I publish real files in the safer order, there's no finding, then or when I export again.
6. The inspector never changes the files that it watches.
7. An ignored name is never the subject of a finding, and ignoring it hides no write to another name.
8. A run with a name taken as temporary is never clean.

## Other rules
Readers:
- A finding is a moment at which the folder was broken. A reader takes no time, so one that opens the old
  index, and its maps only after a later export, doesn't count.
- A moment with no index is safe, unless another file refers to that index.
- Files under different indexes needn't agree, even if one index refers to the other. So replacing one file
  under each is clean.

No file is opened, so where a rule has a `*`, what an index lists is inferred:
- An index from before the run lists every matching file that was there. So removing a stale map before
  that index goes is reported.
- An index that the run publishes lists the files saved since its previous version, and older ones
  that stay. Removing an older one afterward is cleaning up. Publishing an index, a new map and the index
  again is clean, unless a rule names that map outright.
- The last version of an index also lists the files saved after it, so it was early. That's inferred
  only if the exporter succeeded and the recording is whole.
- Replacing one map under an index that never changes is safe. Replacing several, one by one, is a mix.
  The maps' first replacements belong together, then their second ones, and so on.

Saves:
- A file is finished at its last write, even if it's closed after its rename.
- Setting only a file's modification time is a write.
- A hard link is a finished file, and no doubt. Writing it under its other name is clean, as is writing to
  a `cp -al` copy that's then swapped in, unless a described file that had no events changes on disk.
- A name is temporary if the run saved a file there and renamed it to another described name, perhaps
  by way of names that no rule matches. It's also taken to be if such a rename may have been missed.
- A name is never temporary if a rule has that exact path, or if it was in use before the run: an index
  that was there, or a file that one referred to. Renaming a folder that held such a name excuses nothing
  that was saved in it. An ignored index refers to nothing.
- A folder can hold no described file if ignore lines cover it, or cover all that the rules match in it.
  Only patterns with no placeholder count toward the latter.
- An empty file is a finding if its name had content earlier, if a real file later takes its name, or if it
  was created under that name and is removed for good. One that was there before the run isn't, until it's
  renamed.
- A file is taken to have content unless it was empty before the run, was created and closed with no write,
  or is empty at the end and had no write under its last name.
- Truncating a marker in place is a partial write, even if it was empty already.
- A file that's created with no write or close may be a link or may be empty. That's a doubt if a real
  file later takes its name.
- A rename onto a name that's taken, and then the reverse rename, is a swap if both names stay taken. If
  its other side has no watch, it counts as a move in.
- A move out and then in isn't a swap, so the file was missing between the two.
- If nothing shows whether they stayed taken, it's a swap only if both sides have a watch and no event came
  between the two. Such a guess is a doubt if it concerns a described name.
- If an index's name can be read in several ways and no reading's target is found, the first
  reading's is reported as missing.
- A target isn't required under the path of a folder that was never watched.
- Nothing under the path of a link to a folder is reported as missing, even for a part of the run in which
  the link wasn't there. A link that can't be followed, as for lack of permission, counts as one to a folder.
- What was already broken before the run isn't a finding.

The safer order:
- It ends with the indexes to remove before a later export, just where repeating it would be unsafe without
  that. An index that a step removes anyway is listed there only if it refers to another on the list.

Runs:
- The recording ends at an overflow, or when the watched folder is moved or removed. Findings up to
  then are reported, and any finding makes the verdict unsafe, whatever the doubts.
- A run is inconclusive if no file that changed is linked to another by a rule. That's only said if
  there's no other doubt.
- A run lasts until all that the exporter started has ended. SIGINT, SIGTERM or SIGHUP is passed on, and
  after at most 5 seconds the exporter is killed. The report is printed, and the inspector ends by that
  signal.
- The exporter shares the inspector's output, and its input unless that's a terminal.
- A folder that can't be read stops the run from starting, or ends the recording if it comes later.
- An event's time is when the inspector read it. Consecutive writes to one file are one event.
