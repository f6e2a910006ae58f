// Finds the other names that lead to a file. It follows links anywhere, but opens no file.
import file_details
import io
import system
import ./references { Description }
import ./symlinks { below, look_at }

// The file that a save would replace or make.
pub type Target { pub readonly stat: io.Stat?, place: Place? }

// A name in a folder, however that's reached. There needn't be a file under it.
type Place { folder: FileId, name: Text }

type FileId { device: Int, inode: Int }

pub fn Target.of(path: Path) -> Target { Target { stat: look_at(path), place: place_of(path) } }

// Returns whether `path` leads to it, or will once it's made.
pub fn Target.is_reached_by(self, path: Path) -> Bool {
  if @stat is some(own) {
    look_at(path) is some(found) and found.is_same_file(own)
  } else {
    @place is not none and look_at(path) is none and place_of(path) == @place
  }
}

// Returns a described name in `watched` that leads to it by symbolic links. Fails if there's no
// telling where such a name leads.
pub fn Target.described_name(self, watched: Path, description: Description) -> Text? {
  var search = Search { target: self, description }
  search.find(watched, "")
}

type Search {
  target: read Target,
  description: read Description,
  // Many jobs may link to one large folder, so each is only listed once.
  leads: Map<FileId, List<(Text, Lead)>> = Map(),
}

// Where a name leads, if that's of any interest.
type Lead = target | folder | unknown(io.Error)

// `folder` is what readers call `path`, as in a trace. The patterns limit how deep this goes, even
// if links form a cycle.
fn Search.find(edit self, path: Path, folder: Str) -> Text? {
  stat = try look_at(path)
  if stat.kind is not :folder { return none }
  id = id_of(stat)
  leads = copy @leads.get_or_insert_by(id, () => @target.leads_in(path, id))
  for (name, lead) in leads {
    full_name = folder + name
    is_described = @description.describes(full_name)
    is_entered = lead is not :target and @description.reaches_into("{full_name}/")
    match lead {
      :target => if is_described { return full_name }
      :folder => if is_entered and @find(below(path, name), "{full_name}/") is some(found) {
        return found
      }
      :unknown(failure) => if is_described or is_entered { fail failure }
    }
  }

  none
}

fn Target.leads_in(self, folder: Path, id: FileId) -> List<(Text, Lead)> {
  var leads = List<(Text, Lead)>()
  if @place is some(place) and place.folder == id { leads.push((place.name, :target)) }
  for entry in io.list(folder) {
    if entry.stat.kind is :folder { leads.push((entry.name, :folder)) }
    if entry.stat.kind is :link and @lead_of(below(folder, entry.name)) is some(lead) {
      leads.push((entry.name, lead))
    }
  }

  leads
}

fn Target.lead_of(self, link: Path) -> Lead? {
  {
    if look_at(link)?.kind == :folder { return :folder }
    if @is_reached_by(link) { return :target }
  } catch e {
    return :unknown(e)
  }

  none
}

// Linux follows no more than this.
const max_links = 40

// `file_details.resolve_link` would refuse a link to a place that the inspector may not write.
fn place_of(start: Path) -> Place? {
  var path = copy start
  for _ in 0..=max_links {
    folder = path.parent() else "."
    stat = try look_at(folder)
    if stat.kind is not :folder { return none }
    if io.stat_no_follow(path)?.kind != :link {
      return Place { folder: id_of(stat), name: system.decode_file_name((try path.name()).bytes) }
    }

    to = system.decode_file_name(file_details.link_target(path))
    path = system.any_path(if to.starts_with("/") { to } else { "{folder.display()}/{to}" })
  }

  none
}

fn id_of(stat: io.Stat) -> FileId { FileId { device: stat.device, inode: stat.inode } }
