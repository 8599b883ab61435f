// Where a ledger is, and whether a correction can be saved there.
import file_details
import io
import system { Stat }

// A Path doesn't keep every spelling, so the line that announces a long wait uses `as_given`. Other
// messages name the file by its Path.
pub data Location { path: Path, as_given: Text }

// The path leads to a file by way of an open descriptor, or of something else in /dev.
pub data NotOwnPath { path: Text }

// A change may have to replace the file, so it needs the name that the file has in its folder. A
// descriptor has none, and stays with the old file when another change replaces that.
pub fn check_own_path(location: Location) {
  path = location.path
  refusal = NotOwnPath { path: path.display() }
  if is_in_dev(refusal.path) { fail refusal }
  if io.stat_no_follow(path) is some(Stat { kind: :link, .. }) {
    // This follows only the links that a save would, and so none that leads to a descriptor.
    _ = file_details.resolve_link(path) catch io.Error { reason: :denied, .. } { fail refusal }
  }
}

// /dev/shm doesn't count, since it's an ordinary folder.
fn is_in_dev(path: Str) -> Bool {
  names = path.split('/').filter(name => name != "" and name != ".")
  path.starts_with("/") and names is ["dev", below, ..] and below != "shm"
}
