// Sets up and reads who may use a folder, for the tests that save pages in one.
import file_details
import io

pub const club_group = 100

pub fn make_folder(place: Path, mode: Int, group: Int) {
  io.make_folders(place)
  file_details.chown(place, none, group)
  file_details.chmod(place, mode)
  io.sync(place)
}

// Returns a file's or a folder's mode and group.
pub fn sharing_of(place: Path) -> (Int, Int)? {
  file_details.metadata(place, follow: false).map(found => (found.mode, found.group))
}
