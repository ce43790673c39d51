// Finds the files in a working folder, and reads those that are to be stored.
import io
import system
import ./problem { Problem }

// Returns the path of every file below `top`, apart from the store's. Whatever a checkout couldn't
// bring back is refused, and not passed over.
pub fn list_files(top: io.Folder, store_folder: io.Folder) -> List<Text> {
  store = store_folder.stat() else fail store_folder.error("", :missing)
  entries =
    top.walk(enter: below => not (top.stat(below) is some(stat) and stat.is_same_file(store)))

  var paths = List<Text>()
  for entry in entries {
    shown = top.name_of(entry.name)
    if system.raw_name_bytes(entry.name).utf8() is none { fail Problem.not_utf8(shown) }
    match entry.stat.kind {
      :file => paths.push(entry.name)
      :folder => {}
      :link => fail Problem.not_a_file(shown, "a link")
      :pipe => fail Problem.not_a_file(shown, "a pipe")
      :socket => fail Problem.not_a_file(shown, "a socket")
      :char_device | :block_device => fail Problem.not_a_file(shown, "a device")
      :unknown => fail Problem.not_a_file(shown, "of an unknown kind")
    }
  }

  paths
}

pub fn read(path: Path) -> List<u8> { read_unedited(io.open(path)) }

pub fn read_below(top: io.Folder, path: Str) -> List<u8> { read_unedited(top.open(path)) }

// Reads a pipe or a device to its end. A file is refused if its size or its time changes meanwhile.
// `io.read` won't do, since it takes a file that has grown to have only been appended to.
fn read_unedited(file: io.File) -> List<u8> {
  if file.stat().kind is not :file { return file.read_all() }
  file.fail_if_changed(() => file.read_all())
}
