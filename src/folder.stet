// Saves a set of pages in a folder, which gets all of them or none.
import cli
import error
import file_details
import file_trees
import io
import system { TreeOptions }
import ./booklet { Page }
import ./existing_folder { Existing }

pub type Problem = not_empty | not_a_folder | unwritable(Text)

// Returns whether there's an empty folder, rather than nothing at all. Fails if it's neither.
pub fn check_is_free(folder: Path) -> Bool {
  stat = io.stat(folder) catch e { fail Problem.unwritable("{e}") }
  found = stat else return false
  if found.kind != :folder { fail Problem.not_a_folder }

  names = io.list_names(folder) catch e { fail Problem.unwritable("{e}") }
  if not names.is_empty() { fail Problem.not_empty }
  true
}

fn tree_options() -> TreeOptions { TreeOptions { max_total_bytes: Size.largest(), mode: 0o666 } }

pub fn save(folder: cli.File, pages: [Page]) {
  existed = check_is_free(folder.path())
  existing = (if existed { some(Existing(folder)) } else { none }) catch e {
    fail Problem.unwritable("{e}")
  }

  place = existing?.place else folder.path()
  save_with_parents(folder, place, existing, pages) catch e {
    if e.code == "exists" { _ = check_is_free(folder.path()) }
    if not e.had_no_effect() {
      take_back(place, existing, pages) catch _ {
        fail Problem.unwritable("{e.detail()}, and the pages may have been left there")
      }
    }

    fail Problem.unwritable("{e.detail()}")
  }
}

fn save_with_parents(folder: cli.File, place: Path, existing: Existing?, pages: [Page]) {
  save_whole(place, existing, pages) catch error.Error { code: "missing", .. } {
    io.make_folders("{folder.setting().parent_folder()}") catch e { fail e.no_effect_error() }
    save_whole(place, existing, pages)
  }
}

// Fills a hidden folder, and then renames it. The rename refuses a folder that another run has
// filled meanwhile.
fn save_whole(place: Path, existing: Existing?, pages: [Page]) {
  options = TreeOptions { ..tree_options(), allow_empty_target: true }
  file_trees.save_tree_with(place, options, tree => {
    if existing is some(original) { original.pass_on_sharing() }
    for page in pages { tree.add_file(page.name, add => add(page.svg)) }
  })
}

// The disk can fail just after the rename. Swapping in an empty folder removes the pages all at
// once, and can't wait for a sync from that disk.
fn take_back(place: Path, existing: Existing?, pages: [Page]) {
  if not holds_just(place, pages) { return }

  // The swap refuses a folder that's open to a group other than a new folder's.
  if existing is not none { file_details.chmod(place, 0o700) }
  options = TreeOptions { ..tree_options(), replace_target: true, durable: false }
  file_trees.save_tree_with(place, options, tree => {
    tree.add_folder("")
    if existing is some(original) { original.pass_on_sharing() }
  }) catch e {
    if existing is some(original) { file_details.chmod(place, original.mode) }
    fail e
  }

  if existing is none { _ = io.remove_folder_if_empty(place, durable: false) }
}

fn holds_just(place: Path, pages: [Page]) -> Bool {
  io.exists(place)
    and io.list_names(place).sorted() == pages.map(page => page.name).sorted()
    and pages.all(page => io.read("{place}/{page.name}") == page.svg.bytes)
}
