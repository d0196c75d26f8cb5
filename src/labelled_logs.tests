import file_details
import io
import system { FakeDisk }

with Fs, Disk, FileInfo, FileControl = FakeDisk.new()

table Place | folder: Str {
  early     | "a"
  late      | "z"
  hidden    | ".store"
}

// A link's number chooses one of the names that were made before it, which may be a link too.
type Kind = file | hard_link(u8) | symlink(u8)
type Entries = List<(Place, Kind)> where it.size <= 12

// A name in the folder, and the fault of the log that it leads to.
data Name { path: Text, fault: Text }

// Gives each file a fault of its own.
fn fill(folder: io.Folder, entries: Entries) -> List<Name> {
  for place in Place.all { folder.make_folders(place.folder) }

  var names = List<Name>()
  for number, (place, kind) in entries {
    path = "{place.folder}/{number}"
    match kind {
      :hard_link(choice) if number > 0 => {
        target = names[Int(choice) % number]
        file_details.make_hard_link_in(folder, target.path, path)
        names.push(Name { path, fault: target.fault })
      }
      :symlink(choice) if number > 0 => {
        target = names[Int(choice) % number]
        file_details.make_symlink_below(folder, path, "../{target.path}")
        names.push(Name { path, fault: target.fault })
      }
      else => {
        folder.save(path, "fault: f{number}")
        names.push(Name { path, fault: "f{number}" })
      }
    }
  }

  names
}

fn faults_read() -> List<Text> {
  read_folders("logs", none, Counter(["arc"])).training.map(log => log.fault)
}

test "each log that isn't hidden is read once, however many names it has" (entries: Entries) {
  names = fill(io.Folder.open_or_create("logs"), entries)
  visible = names.filter(name => not name.path.starts_with("."))
  expect faults_read().sorted() == Set.of(visible.map(name => name.fault)).keys().sorted()
}

test "each log is either held back or trained on, wherever its other names are" (entries: Entries) {
  // A symbolic link can't leave its folder, so the chosen folder has only hard links.
  folder = io.Folder.open_or_create("logs")
  names = fill(folder, entries)
  folder.make_folders("month")
  folder.save("month/own", "fault: own")
  var chosen = Set.of<Text>(["own"])
  for number, name in names {
    if entries[number] is (:late, :file) {
      file_details.make_hard_link_in(folder, name.path, "month/{number}")
      chosen.add(name.fault)
    }
  }

  visible = Set.of(names.filter(name => not name.path.starts_with(".")).map(name => name.fault))
  division = read_folders("logs", "logs/month", Counter(["arc"]))
  expect division.held_back.map(log => log.fault).sorted() == chosen.keys().sorted()
  expect division.training.map(log => log.fault).sorted()
    == visible.difference(chosen).keys().sorted()
}

test "two files that say the same are two logs" {
  for name in ["logs/1", "logs/2"] { Fs.write_file(name, "06:00 arc\nfault: ice") }
  expect faults_read() == ["ice", "ice"]
}

test "a link to a log doesn't move it" {
  for name in ["1", "2"] { Fs.write_file("logs/{name}", "fault: f{name}") }
  file_details.make_symlink("./2", "logs/0")
  expect faults_read() == ["f1", "f2"]
}

test "a link that leads to no log is named along with the other bad logs" {
  Fs.write_file("logs/older/1", "")
  file_details.make_symlink("./older", "logs/current")
  file_details.make_symlink("./gone", "logs/latest")
  expect faults_read() fails Refusal {
    reasons: [
      `logs/older/1: there's no "fault: NAME" line`,
      "logs/current: it's a folder",
      "logs/latest: no such file or folder",
    ],
  }
}
