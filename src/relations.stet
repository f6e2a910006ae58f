// Works out which files referred to which in one run, from the rules and the indexes' lists.
//
// Some of that can't be known, and each way to be wrong hurts a different answer. So there are two
// views: one leaves out what's uncertain, and the other puts it in.
import ./history { Histories }
import ./listings { Contents }
import ./references { Description, References, all_targets, merged }
import ./trace { Run, folders_above }

pub data Relations {
  // A finding has to be true, so it rests only on these. No order is checked without one of them.
  certain: References,
  // These add what an unread index may list, and keep the files that changed with no event. The
  // safer order has to be safe for all of them, and a file is only unlisted if none refers to it.
  possible: References,
}

// `lists` is what the indexes' `contents` list, and `unexplained` is the files whose events don't
// tell the whole story.
pub fn Relations.new(
  description: Description,
  run: Run,
  files: Histories,
  contents: Contents,
  take lists: References,
  unexplained: [Text],
) -> Relations {
  known = in_sight(run, files, all_references(description, files, lists))
  possible = listings.with_guesses(description, contents, files, known)
  certain = not_requiring(without(known, Set.of(unexplained)), run.trace.missed)
  Relations { certain, possible }
}

// A file that's listed and never came may be the index of another rule.
fn all_references(
  description: Description,
  files: Histories,
  take lists: References,
) -> References {
  lists.retain((index, _) => files.has(index))
  never_came = all_targets(lists).keys().filter(path => not files.has(path))
  merged(description.references(files.keys() + never_came), lists)
}

// A required target that was never seen may well be there, if its path is behind a link.
fn in_sight(run: Run, files: Histories, take references: References) -> References {
  out_of_sight = all_targets(references)
    .keys()
    .filter(path => run.is_behind_symlink(path) and not files.has(path))
  without(references, Set.of(out_of_sight))
}

// Leaves out every reference to or from these files, so that no order is read into them.
fn without(take references: References, paths: Set<Text>) -> References {
  references.retain((index, _) => not paths.has(index))
  for _, edit targets in references {
    targets.retain(reference => not reference.choices().any(path => paths.has(path)))
  }

  references
}

// A target may have been in a missed folder, so its having no events doesn't show that it was
// missing.
fn not_requiring(take references: References, missed: Set<Text>) -> References {
  for _, edit targets in references {
    for edit reference in targets {
      if reference.choices().any(path => was_missed(missed, path)) { reference.is_required = false }
    }
  }

  references
}

fn was_missed(missed: Set<Text>, path: Str) -> Bool {
  missed.has(path) or folders_above(path).any(folder => missed.has(folder))
}
