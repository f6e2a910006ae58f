// Works out what happened in a run, before anything is judged.
import ./emptiness { Emptiness }
import ./history { Histories }
import ./listings
import ./references { Description }
import ./relations { Relations }
import ./staging { Published }
import ./trace { Run, Survey }

pub data Facts {
  description: read Description,
  run: read Run,
  // The files that readers use.
  files: Histories,
  // The names that match a rule, but were used to prepare a file for another name.
  temporary_names: List<Text>,
  // The files that aren't on disk as their events would have left them.
  unexplained: List<Text>,
  // The indexes of `listed as` rules that had a version whose contents aren't known.
  unread_indexes: List<Text>,
  emptiness: Emptiness,
  relations: Relations,
}

pub fn Facts.new(description: Description, run: Run) -> Facts {
  claim if result.temporary_names.is_empty() and result.unread_indexes.is_empty() {
    listings.are_all_read(description, run.trace, result.files)
  }

  emptiness = Emptiness(run)
  histories = emptiness.correct_methods(history.replay(run.trace))
  contents = listings.contents_of(description, run.trace, histories)
  lists = listings.lists_of(description, contents, histories)
  Published { files, temporary_names } = staging.published(description, run, histories, lists)
  unread_indexes = listings.unread_indexes(contents, files)
  prove if temporary_names.is_empty() {
    every path, versions in files {
      if description.reads(path) {
        contents.get(path) is some(known) and listings.are_own(known, run.trace, path, versions)
      }
    }
  }

  // A recording that was cut short isn't expected to lead to what's on disk.
  unexplained = if run.trace.cut is none {
    unexplained_paths(description, files, run.survey)
  } else {
    []
  }

  relations = Relations(description, run, files, contents, lists, unexplained)
  Facts {
    description,
    run,
    files,
    temporary_names,
    unexplained,
    unread_indexes,
    emptiness,
    relations,
  }
}

// inotify doesn't report a write through a mapping, or through a hard link in another folder.
fn unexplained_paths(description: Description, files: Histories, survey: Survey) -> List<Text> {
  claim every path in survey.present {
    files.has(path) or not description.describes(path) or result.has(path)
  }

  claim every path, versions in files { is_explained(survey, path, versions) or result.has(path) }

  var paths =
    survey.present.keys().filter(path => not files.has(path) and description.describes(path))
  for path, versions in files {
    if not is_explained(survey, path, versions) { paths.push(path) }
  }

  paths
}

fn is_explained(survey: Survey, path: Str, versions: [history.Version]) -> Bool {
  history.exists_at_end(versions) == survey.present.has(path)
    and (history.is_changed(versions) or not survey.altered.has(path))
}
