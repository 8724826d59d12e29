import file_details
import system { FakeDisk, FakeEnv }
import unix { FakeProcess }
import ./sharing { club_group, make_folder, sharing_of }

const root_group = 0
const outsider = 1000  // a user who isn't in the club, and their own group

with Fs, Disk, FileInfo, FileControl = FakeDisk.new()
with Process = FakeProcess {}
with Env = FakeEnv { arguments: ["top/club"], trusts_arguments: true }

data Arguments { folder: cli.File }

Arguments is cli.Cli { folder as "FOLDER" }

// Returns why it couldn't save the pages, or none if it did.
fn save_in_club() -> Problem? {
  arguments = cli.read<Arguments>("test") catch _ { panic("it has one argument") }
  save(arguments.folder, [Page { name: "a", svg: "1" }, Page { name: "b", svg: "2" }]) catch e {
    return e
  }

  none
}

test "a folder keeps any mode and group, and its pages get the group of a file that's saved there" (
  bits: u16,
  is_clubs: Bool,
  is_top_shared: Bool,
) {
  mode = (Int(bits) & 0o7777) | 0o700
  group = if is_clubs { club_group } else { root_group }
  make_folder("top", if is_top_shared { 0o2775 } else { 0o755 }, club_group)
  make_folder("top/club", mode, group)
  expect save_in_club() is none
  expect sharing_of("top/club") == (mode, group)
  io.save("top/club/other", "")
  expect sharing_of("top/club/a") == sharing_of("top/club/other")
}

test "a folder whose group or mode this user can't give is left as it was" {
  // Under a shared folder the group comes by itself, but an outsider can't set the setgid bit.
  make_folder("top", each(0o777, 0o2777), club_group)
  make_folder("top/club", 0o2770, club_group)
  file_details.chown("top/club", outsider, none)
  before = file_details.metadata("top/club", follow: false)?.inode
  Fs.user = outsider
  Fs.group = outsider
  Process.own_user = outsider
  Process.own_group = outsider
  expect save_in_club() is some(:unwritable(why)) and why.contains("can't keep its group and mode")
  expect file_details.metadata("top/club", follow: false)?.inode == before
  expect sharing_of("top/club") == (0o2770, club_group)
  expect io.list_names("top") == ["club"] and io.list_names("top/club").is_empty()
}

test "a read-only folder is refused, and left as it was" {
  make_folder("top/club", 0o2550, club_group)
  expect save_in_club() is some(:unwritable(why)) and why.contains("denied")
  expect sharing_of("top/club") == (0o2550, club_group)
  expect io.list_names("top") == ["club"] and io.list_names("top/club").is_empty()
}

test "a disk that ignores modes still gets the pages" {
  Fs.fixed_mode = 0o755
  io.make_folders("top/club")
  expect save_in_club() is none
}

test "a shared folder stays shared and empty, whenever the disk starts to fail" {
  make_folder("top/club", 0o2770, club_group)
  Fs.syncs_before_failure = each(0..12)
  is_saved = save_in_club() is none
  expect is_saved != Fs.has_met_fault
  expect io.list_names("top/club").size == if is_saved { 2 } else { 0 }
  expect sharing_of("top/club") == (0o2770, club_group)
}

test "a shared folder stays shared, with all of its pages or none, whenever the power is cut" {
  make_folder("top/club", 0o2770, club_group)
  changes = each(0..=30)
  Disk.power_loss_after = changes
  is_saved = save_in_club() is none
  expect is_saved or changes < 30

  Disk.restart(each(0..6))
  expect sharing_of("top/club") == (0o2770, club_group)
  if not is_saved and io.list_names("top/club").is_empty() { expect save_in_club() is none }
  expect sharing_of("top/club") == (0o2770, club_group)
  expect io.read_text("top/club/a") == "1" and io.read_text("top/club/b") == "2"
  expect sharing_of("top/club/a") == (0o644, club_group)
}
