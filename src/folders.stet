// Finds the logs in a folder that other programs may be changing.
import file_details
import io
import system { FileTime }

// This is the same for all the names that lead to one file. But a log that's saved again may get
// a new one, or even another log's old one, so it can only be trusted after `check_unchanged`.
pub data FileId { device: Int, inode: Int }

// This differs once a file is written, replaced, moved or given another name. `changed` is the one
// time that a copying tool can't put back.
data Version { id: FileId, size: Int, links: Int, modified: FileTime, changed: FileTime }

pub type LogFile { pub readonly path: Path, version: Version }

pub fn LogFile.id(self) -> FileId { @version.id }

pub type Entry = log(LogFile) | unusable(io.Error)

// The names that a folder had a moment before it's listed. One look can miss a log that's being
// moved or saved again, so there are two.
pub type Glance = names(List<Text>) | failed(io.Error)

fn is_hidden(name: Str) -> Bool { name.split('/').any(part => part.starts_with(".")) }

fn walk(folder: Path) -> List<io.WalkEntry> {
  var entries = io.walk(folder, below => not is_hidden(below))
  entries.retain(entry => entry.stat.kind is not :folder and not is_hidden(entry.name))
  entries
}

fn version_of(path: Path) -> Version? {
  found = try file_details.metadata(path, follow: true)
  Version {
    id: FileId { device: found.device, inode: found.inode },
    size: found.size,
    links: found.links,
    modified: found.modified,
    changed: found.changed,
  }
}

fn log_file(entry: io.WalkEntry) -> LogFile {
  version = version_of(entry.path) else fail io.error(entry.path, :missing)
  LogFile { path: entry.path, version }
}

pub fn glance_at(folder: Path) -> Glance {
  entries = walk(folder) catch e { return :failed(e) }
  :names(entries.map(entry => entry.name))
}

// Lists what's in and below the folder, in order of name. Symbolic links come last, so that adding
// one doesn't move its log, and change which logs are held back.
pub fn list(folder: Path, glance: Glance) -> List<Entry> {
  if glance is :failed(e) { return [:unusable(e)] }

  var found = walk(folder) catch e { return [:unusable(e)] }
  listed = Set.of(found.map(entry => entry.name))
  if glance is :names(names) and names.first_where(name => not listed.has(name)) is some(gone) {
    return [:unusable(io.error(folder.inside(gone) else folder, :changed))]
  }

  found.sort_by(entry => entry.stat.kind is :link)
  found.map(entry => Entry.log(log_file(entry)) catch e { Entry.unusable(e) })
}

// Fails unless each name still leads to the file that was listed, and that file is untouched.
pub fn check_unchanged(entries: [Entry]) {
  for entry in entries {
    if entry is :log(file) and version_of(file.path) != file.version {
      fail io.error(file.path, :changed)
    }
  }
}
