// A store on disk: a folder with sealed packs, and a catalog of what's in them.
//
// A command opens the folder once, and only works through that. So it stays in the same store,
// even if the folder is moved and another takes its name. It then calls `create` or `inspect`,
// which are here, or `change`, which is in store/transaction.stet.
part store/catalog_file, store/damage, store/draft, store/reading, store/transaction, store/writing

import bytes { Bytes }
import cores
import file_trees
import io
import sha256
import ./catalog { Catalog, Design, Entry, Extent, Limits, total_size }
import ./delta
import ./pack { seal_size }
import ./problem { Problem }

pub type Store {
  pub readonly folder: read io.Folder,
  pub catalog: Catalog,
  next_pack: Size,
  seals: Seals,

  // The first pack that a change to the loaded catalog may write, which its draft is named for.
  draft_number: Size,
}

pub fn open(path: Path) -> io.Folder {
  io.Folder.open_to_edit(path) catch io.Error { reason: :missing, .. } {
    fail Problem.not_a_store(path.display())
  }
}

pub fn create(folder: io.Folder, limits: Limits) {
  // An empty catalog never replaces a store's.
  claim before write_catalog(made) {
    made.folder == folder and any io.Folder.list_names(listed, below) returned names {
      listed == folder and below == "" and every name in names { file_trees.is_unfinished(name) }
    }
  }

  _lock = folder.lock()
  if not folder.list_names().all(name => file_trees.is_unfinished(name)) {
    fail Problem.not_empty(folder.name)
  }

  write_catalog(Store {
    folder,
    catalog: Catalog(limits),
    next_pack: 1,
    seals: Map(),
    draft_number: 1,
  })
}

// Looks at a store while no other command can change it.
pub fn inspect<T: Owned, E>(
  folder: io.Folder,
  look: fn(Store) -> T fails E | Problem | io.Error,
) -> T {
  _lock = folder.lock(shared: true)
  look(load(folder))
}

pub fn Store.entry(self, name: Str) -> read Entry {
  @catalog.files.get(name) else fail Problem.no_such_file(name)
}

// The space that the catalog and its packs take. What a pack has lost mustn't pass for a saving.
pub fn Store.disk_size(self) -> Size {
  for _, entry in @catalog.files {
    if not pack.reaches(@folder, entry.extent) {
      fail Problem.damaged_pack(pack.file_name(entry.extent.pack))
    }
  }

  var sizes: List<Size> = [@folder.open(catalog_name).size()]
  for number in @catalog.packs() {
    sizes.push(pack.size(@folder, number) else fail Problem.damaged_pack(pack.file_name(number)))
  }

  total_size(sizes)
}
