// Saves a set of pages in a folder, which gets all of them or none.
import cli
import error
import file_details
import file_trees
import io
import system { FileKind, TreeOptions }
import ./booklet { Page }
import ./existing_folder { Existing }

pub type Problem = not_empty | not_a_folder | unwritable(Text)

// What's there before the pages are saved, and has to be there again if that fails.
type Destination = missing(Path) | empty(Existing)

// Fails unless the folder is missing or empty.
pub fn check_is_free(folder: Path) {
  if kind_of(folder) is some(kind) { check_is_empty_folder(folder, kind) }
}

fn kind_of(place: Path) -> FileKind? {
  stat = io.stat(place) catch e { fail Problem.unwritable("{e}") }
  stat?.kind
}

fn check_is_empty_folder(place: Path, kind: FileKind) {
  if kind != :folder { fail Problem.not_a_folder }

  names = io.list_names(place) catch e { fail Problem.unwritable("{e}") }
  if not names.is_empty() { fail Problem.not_empty }
}

fn Destination.new(folder: cli.File) -> Destination {
  kind = kind_of(folder.path()) else return :missing(folder.path())
  check_is_empty_folder(folder.path(), kind)
  :empty(Existing(folder) catch e { fail Problem.unwritable("{e}") })
}

fn Destination.place(self) -> Path {
  match self {
    :missing(place) => place
    :empty(original) => original.place
  }
}

pub fn save(folder: cli.File, pages: [Page]) {
  destination = Destination(folder)
  save_with_parents(folder, destination, pages) catch e {
    if e.code == "exists" { check_is_free(folder.path()) }
    if not e.had_no_effect() {
      take_back(destination, pages) catch _ {
        fail Problem.unwritable("{e.detail()}, and the pages may have been left there")
      }
    }

    fail Problem.unwritable("{e.detail()}")
  }
}

fn save_with_parents(folder: cli.File, destination: Destination, pages: [Page]) {
  save_whole(destination, pages) catch error.Error { code: "missing", .. } {
    io.make_folders("{folder.setting().parent_folder()}") catch e { fail e.no_effect_error() }
    save_whole(destination, pages)
  }
}

fn tree_options() -> TreeOptions { TreeOptions { max_total_bytes: Size.largest(), mode: 0o666 } }

// Fills a hidden folder, and then renames it. The rename refuses a folder that another run has
// filled meanwhile.
fn save_whole(destination: Destination, pages: [Page]) {
  options = TreeOptions { ..tree_options(), allow_empty_target: true }
  file_trees.save_tree_with(destination.place(), options, tree => {
    if destination is :empty(original) { original.pass_on_sharing() }
    for page in pages { tree.add_file(page.name, add => add(page.svg)) }
  })
}

// The disk can fail just after the rename.
fn take_back(destination: Destination, pages: [Page]) {
  if not holds_just(destination.place(), pages) { return }

  match destination {
    :missing(place) => remove_again(place)
    :empty(original) => empty_again(original)
  }
}

// Swapping in an empty folder removes the pages all at once, and can't wait for a sync from a disk
// that's failing.
fn swap_options() -> TreeOptions {
  TreeOptions { ..tree_options(), replace_target: true, durable: false }
}

fn remove_again(place: Path) {
  file_trees.save_tree_with(place, swap_options(), tree => tree.add_folder(""))
  _ = io.remove_folder_if_empty(place, durable: false)
}

fn empty_again(original: Existing) {
  // The swap refuses a folder that's open to a group other than a new folder's.
  file_details.chmod(original.place, 0o700)
  file_trees.save_tree_with(original.place, swap_options(), tree => {
    tree.add_folder("")
    original.pass_on_sharing()
  }) catch e {
    file_details.chmod(original.place, original.mode)
    fail e
  }
}

fn holds_just(place: Path, pages: [Page]) -> Bool {
  io.exists(place)
    and io.list_names(place).sorted() == pages.map(page => page.name).sorted()
    and pages.all(page => io.read("{place}/{page.name}") == page.svg.bytes)
}
