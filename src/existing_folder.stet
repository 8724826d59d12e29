// An empty folder that's about to be replaced, and who may use it.
import cli
import error
import file_details
import io

// While file_trees.save_tree_with runs, its draft is in a hidden folder, the stage, which has this
// before the name of the folder beside it.
const stage_prefix = ".partial-tree-of-"
const max_name_bytes = 255

pub type Existing {
  given_name: Text,
  pub readonly place: Path,
  parent: Path,
  stage_name: Text,
  pub readonly mode: Int,
  group: Int,
}

// A link or a dot can't be renamed over, so this names the folder from its real parent. Check can't
// tell that it's still the folder in the limits, and warns.
pub fn Existing.new(folder: cli.File) -> Existing {
  real = io.real_path(folder.path())
  (_, some(name)) = real.cut_last('/') else panic("a real path starts with a slash")
  parent = folder.setting().join_path("..")
  place = parent.inside(name) else fail io.error(folder.path(), :invalid)
  found = file_details.metadata(place, follow: false) else fail io.error(folder.path(), :missing)
  Existing {
    given_name: folder.text(),
    place,
    parent: "{parent}",
    stage_name: "{stage_prefix}{name}",
    mode: found.mode,
    group: found.group,
  }
}

// Gives the folder's group and mode to the draft of its replacement. Call it before the draft has
// any files, so that they get the group that they'd get in the folder itself.
pub fn Existing.pass_on_sharing(self) {
  if @stage_name.size > max_name_bytes { fail @refusal("its name is too long") }
  @share(@open_draft()) catch e { fail @refusal("{e.reason}") }
}

fn Existing.refusal(self, why: LogLine) -> error.Error {
  error.other("{@given_name}: can't keep its group and mode: {why}")
}

fn Existing.open_draft(self) -> io.Folder {
  var stage = io.Folder.open_to_edit("{@parent}/{@stage_name}")

  // If a killed run's stage has been opened up to others, it stays, and the new one goes inside it.
  while stage.exists(@stage_name) { stage = stage.subfolder(@stage_name) }
  [draft] =
    stage.list().filter(entry => entry.stat.kind == :folder) else fail stage.error("", :busy)
  stage.subfolder(draft.name)
}

fn Existing.share(self, draft: io.Folder) {
  // This copies the group, and any access list, without which the same mode could let in others.
  original = io.Folder.open_to_read(@place)
  if not file_details.copy_permissions(original, draft) { fail draft.error("", :denied) }
  file_details.set_metadata(draft, mode: @mode)

  // For a user outside the group, the system drops the setgid bit without a word.
  given = file_details.metadata_of(draft)
  if given.mode != @mode or given.group != @group { fail draft.error("", :denied) }
}
