// Finds the logs in folders that other programs may be changing. `list` has the order to look in.
import file_details
import io
import system { FileTime, OutsideError }

// This is the same for all the names that lead to one file. But a log that's saved again may get
// a new one, or even another log's old one, so it can only be trusted after `check_unchanged`.
pub data FileId { device: Int, inode: Int }

// This differs once a file is written, replaced, moved or given another name. `changed` is the one
// time that a copying tool can't put back.
data Version { id: FileId, size: Int, links: Int, modified: FileTime, changed: FileTime }

// If `path` is a symbolic link, `target` is where it ends. Neither can lead out of the folder.
pub type LogFile { pub readonly path: Path, target: Path?, version: Version }

pub fn LogFile.id(self) -> FileId { @version.id }

// A failure names the path that was listed.
pub fn LogFile.read_text(self) -> Text {
  target = @target else return io.read_text(@path)
  io.read_text(target) catch e { fail io.error(@path, e.reason) }
}

pub type Entry = log(LogFile) | unusable(io.Error)

// What's in the logs folder, and in the folder that was chosen for the score, if any. A file may be
// in both, and may have several names in each.
pub type Listing { pub readonly logs: List<Entry>, pub readonly chosen: List<Entry> }

// The names that a folder had a moment before it's listed. One look can miss a log that's being
// moved or saved again, so there are two.
type Glance = names(List<Text>) | failed(io.Error)

fn is_hidden(name: Str) -> Bool { name.split('/').any(part => part.starts_with(".")) }

fn walk(folder: Path) -> List<io.WalkEntry> {
  var entries = io.walk(folder, below => not is_hidden(below))
  entries.retain(entry => entry.stat.kind is not :folder and not is_hidden(entry.name))
  entries
}

fn version_of(path: Path) -> Version? {
  found = try file_details.metadata(path, follow: true)
  Version {
    id: FileId { device: found.device, inode: found.inode },
    size: found.size,
    links: found.links,
    modified: found.modified,
    changed: found.changed,
  }
}

// A link may leave its folder on the way, as ../logs/1 does. It's only followed freely to learn
// where it ends, so nothing outside is read even if the link is changed afterwards.
fn target_of(link: Path, folder: Path) -> Path {
  below = folder.relative_path_of(io.real_path(link.any_links())) catch OutsideError(_) {
    fail io.error(link, :denied)
  }

  folder.inside(below) else fail io.error(link, :is_folder)
}

fn log_file(entry: io.WalkEntry, folder: Path) -> LogFile {
  target: Path? = if entry.stat.kind is :link { target_of(entry.path, folder) } else { none }
  version = version_of(target else entry.path) else fail io.error(entry.path, :missing)
  LogFile { path: entry.path, target, version }
}

fn glance_at(folder: Path) -> Glance {
  entries = walk(folder) catch e { return :failed(e) }
  :names(entries.map(entry => entry.name))
}

// Lists what's in and below the folder, in order of name. Symbolic links come last, so that adding
// one doesn't move its log, and change which logs are held back.
fn entries_in(folder: Path, glance: Glance) -> List<Entry> {
  if glance is :failed(e) { return [:unusable(e)] }

  var found = walk(folder) catch e { return [:unusable(e)] }
  listed = Set.of(found.map(entry => entry.name))
  if glance is :names(names) and names.first_where(name => not listed.has(name)) is some(gone) {
    return [:unusable(io.error(folder.inside(gone) else folder, :changed))]
  }

  found.sort_by(entry => entry.stat.kind is :link)
  found.map(entry => Entry.log(log_file(entry, folder)) catch e { Entry.unusable(e) })
}

// The order of these steps is what keeps a log from being both trained on and scored.
pub fn list(folder: Path, chosen_folder: Path?) -> Listing {
  // Both glances come first, so that a log can't slip from one folder to the other unseen.
  claim before glance_at(_) { not entries_in called }

  // The chosen folder is listed last, so that a log that has just arrived there isn't found only
  // through the logs folder.
  claim if chosen_folder is some(chosen) {
    last entries_in(chosen, _) returned entries and identical(result.chosen, entries)
  } else {
    result.chosen.is_empty()
  }

  // Nothing that's found is left out.
  claim every entries_in(_, _) returned entries {
    identical(entries, result.logs) or identical(entries, result.chosen)
  }

  glance = glance_at(folder)
  chosen = chosen_folder else return Listing { logs: entries_in(folder, glance), chosen: [] }
  chosen_glance = glance_at(chosen)
  logs = entries_in(folder, glance)
  Listing { logs, chosen: entries_in(chosen, chosen_glance) }
}

fn has_changed(entry: Entry) -> Bool {
  entry is :log(file) and version_of(file.target else file.path) != file.version
}

// Fails unless each name still leads to the file that was listed, and that file is untouched.
pub fn Listing.check_unchanged(self) {
  changed = @chosen.first_where(has_changed) else @logs.first_where(has_changed)
  if changed is some(:log(file)) { fail io.error(file.path, :changed) }
}
