// Makes a folder that appears whole or not at all.
//
// `file_trees.save_tree_with` won't do, since it refuses some names that a working folder may have,
// such as those that a killed checkout leaves.
import file_details
import io
import system
import unix { FileInfo }

// What `fill` writes needn't be synced. No path that it gives its folder can lead out of that.
pub fn create<E>(path: Path, fill: fn(io.Folder) fails E | io.Error) {
  if io.exists(path) { fail io.error(path, :exists) }
  name = system.decode_file_name(path.name()?.bytes else fail io.error(path, :invalid))
  parent = open_parent(path)

  // The program's limits allow this name beside the one that they list. The tree is built one level
  // down, so that a killed run's can be cleared under a lock that stays where it is.
  stage_name = ".partial-tree-of-{name}"
  parent.make_folders(stage_name, mode: 0o700, durable: false)
  stage = parent.subfolder(stage_name)
  _lock = stage.lock(wait: 0s)
  {
    stage.remove_tree("tree", durable: false)
    stage.make_folders("tree", durable: false)
    fill(stage.subfolder("tree"))
    stage.sync_tree("tree")
    stage.rename_new("tree", name, into: parent)
  } catch e {
    clear(parent, stage_name, stage)
    fail e
  }

  clear(parent, stage_name, stage)
}

fn open_parent(path: Path) -> io.Folder {
  match FileInfo.open_parent(path, :manage) {
    :ok(handle) => file_details.folder_of(io.File.of(handle, "{path.display()}/.."))
    :failed(reason) => fail io.error(path, reason)
  }
}

fn clear(parent: io.Folder, stage_name: Str, stage: io.Folder) {
  {
    stage.remove_tree("tree", durable: false)
    _ = parent.remove_folder_if_empty(stage_name, durable: false)
  } catch e {
    Log.line("bottles: couldn't clean up: {e}")
  }
}

// Adds a file to a new folder, with the folders above it.
pub fn add_file(tree: io.Folder, path: Str, contents: [u8]) {
  if path.cut_last('/') is (above, some(_)) { tree.make_folders(above, durable: false) }
  file = tree.create_new(path, replacing: none)
  file.add(contents)
  file.close()
}
