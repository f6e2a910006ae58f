// What it means for histories to be true to a trace. The claims on `replay` use these terms.
part of history

// Each number that marks it can be cited, apart from the start of a file from before the run.
pub spec fn Version.is_dated(self) -> Bool {
  (@start > before_run or (@method is :existing and @opened is none and @writes is none))
    and (@method is not :unseen or @opened is none)
    and @end != before_run
    and @closed != before_run
    and if @writes is some((_, last)) { last > before_run } else { true }
}

pub spec fn are_dated(versions: [Version]) -> Bool {
  every at, version in versions {
    version.is_dated() and (at == 0 or version.start > before_run)
  }
}

// Its writes were made under this name, while it had the name and was open, and by the event `now`.
pub spec fn Version.has_real_writes(self, events: [Event], path: Str, now: Int) -> Bool {
  @start <= now
    and if @writes is some((first, last)) {
      @start <= first <= last <= now
        and @method is not :unseen
        and is_write(events, first, path)
        and is_write(events, last, path)
        and not (@closed is some(closed) and closed <= last)
        and not (@end is some(end) and end <= last)
    } else {
      true
    }
}

pub spec fn Version.has_real_fate(self, events: [Event], path: Str) -> Bool {
  match @fate {
    :renamed(to) => is_move(events, @end else before_run, path, to)
    :moved_out => is_move(events, @end else before_run, path, none)
    :kept | :replaced | :removed => true
  }
}

pub spec fn is_sound(versions: [Version], events: [Event], path: Str, now: Int) -> Bool {
  are_dated(versions) and every version in versions {
    version.has_real_writes(events, path, now) and version.has_real_fate(events, path)
  }
}

pub spec fn are_sound(files: Histories, events: [Event], now: Int) -> Bool {
  every path, versions in files { is_sound(versions, events, path, now) }
}

// This event is among the writes of one of the versions.
pub spec fn has_write(versions: [Version], number: Int) -> Bool {
  any version in versions {
    version.writes is some((first, last)) and first <= number <= last
  }
}

pub spec fn records_write(files: Histories, path: Str, number: Int) -> Bool {
  files.get(path) is some(versions) and has_write(versions, number)
}

pub spec fn record_all_writes(files: Histories, events: [Event], now: Int) -> Bool {
  every at, event in events {
    if at < now and event.action is :wrote(path) { records_write(files, path, at + 1) }
  }
}

pub spec fn has_unseen(files: Histories, path: Str) -> Bool {
  files.get(path) is some(versions) and any version in versions { version.method is :unseen }
}

// Each file that was only found in a new folder is marked so, unless its creation came to light.
pub spec fn record_all_found(files: Histories, events: [Event], now: Int) -> Bool {
  every at, event in events {
    every path in event.found {
      at >= now or has_unseen(files, path) or is_created_after(events, at + 1, path)
    }
  }
}

pub spec fn is_unaffected(versions: [Version]) -> Bool {
  versions.size == 1
    and versions[0].method is :existing
    and versions[0].end is none
    and versions[0].opened is none
}

pub spec fn is_as_before(files: Histories, trace: Trace, path: Str) -> Bool {
  if files.get(path) is some(versions) {
    trace.files_before.has(path) and is_unaffected(versions)
  } else {
    not trace.files_before.has(path)
  }
}

// All that `replay` claims, for a step that has to keep it true.
pub spec fn are_true_to(files: Histories, trace: Trace) -> Bool {
  are_sound(files, trace.events, trace.events.size)
    and record_all_writes(files, trace.events, trace.events.size)
    and record_all_found(files, trace.events, trace.events.size)
    and every path: Text {
      is_as_before(files, trace, path) or any event in trace.events { event.affects(path) }
    }
}

// Replaying the event forgets no write and no unseen file, and leaves alone what it doesn't affect.
spec fn carries_over(before: Histories, after: Histories, event: Event) -> Bool {
  (every path: Text {
    every number: Int {
      if records_write(before, path, number) { records_write(after, path, number) }
    }
  })
    and (every path: Text {
      if has_unseen(before, path) {
        has_unseen(after, path) or (event.action is :created(name) and name == path)
      }
    })
    and every path: Text {
      if not event.affects(path)
          and not (before.get(path) is some(versions) and not is_unaffected(versions)) {
        after.get(path) == before.get(path)
      }
    }
}

spec fn Version.has_just_arrived(self, number: Int) -> Bool {
  @start == number
    and @method is not :unseen
    and @fate is :kept
    and @end is none
    and @writes is none
    and @closed is none
}
