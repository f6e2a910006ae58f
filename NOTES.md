# Notes

## Open questions about the spec
- **Which maps does one version of an index list?** The spec says to judge from the order of events, so no
  file is opened. Where a rule has a `*`, the inspector has to infer the list from when each map was saved.
- **Is a moment with no index unsafe?** Taken as no: the reader finds no export, and not a broken one. It's
  unsafe only if another file refers to that index.

## Rules that must always hold
1. Every finding cites events that were really observed, in the order in which they happened.
2. Renaming a finished file into place is never reported as a partial write.
3. A run in which the event queue overflowed is never declared clean. Nor is any other run of which the
   inspector knows that it missed a part.
4. If a described file is written under the name that readers use, I'm told.
5. If I follow the safer order, the inspector finds nothing wrong with my next run.
6. The inspector never changes the files that it watches.
