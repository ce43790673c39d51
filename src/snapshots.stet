// Saves a working folder as a snapshot, gets one back, and forgets those that are no longer wanted.
import io
import sha256
import ./catalog { Catalog, Digest }
import ./changes
import ./history { Snapshot }
import ./new_folder
import ./problem { Problem }
import ./store { Store }
import ./working

// Holds one file at a time, so the folder may be larger than memory.
pub fn save(edit store: Store, folder: Path, note: Str) {
  if io.is_within(folder, store.folder) { fail Problem.folder_in_store(folder.display()) }
  time = Clock.now()
  top = io.Folder.open_to_read(folder)
  latest = store.catalog.history.latest_versions()

  var history = store.catalog.history, versions = Map<Text, Text>(), made = Set<Text>()
  for path in working.list_files(top, store.folder) {
    contents = top.read(path)
    digest = sha256.sha256(contents)
    if held_version(store.catalog, path, digest) is some(name) {
      changes.mend(edit store, name, contents, digest)
      versions[path] = name
    } else {
      name = "{path}@{history.next_number}"
      if store.catalog.files.has(name) { fail Problem.version_name_taken(name) }
      changes.insert(edit store, name, contents, digest, previous: latest.get(path))
      versions[path] = name
      made.add(name)
    }
  }

  history.record(Snapshot { time, note, versions }, made)
  store.catalog.set_history(history)
}

// Returns the version with these contents that some snapshot has at this path.
fn held_version(catalog: Catalog, path: Str, digest: Digest) -> Text? {
  for _, snapshot in catalog.history.snapshots {
    if snapshot.versions.get(path) is some(name) and catalog.files[name].design.digest == digest {
      return name
    }
  }

  none
}

// Says how one snapshot's versions differ from another's. A file's path and bytes have just one
// version, so it's enough to compare their names.
pub fn summary(before: Map<Text, Text>, after: Map<Text, Text>) -> Text {
  new = after.count((path, _) => not before.has(path))
  changed = after.count((path, name) => before.get(path) is some(earlier) and earlier != name)
  gone = before.count((path, _) => not after.has(path))
  unchanged = after.count((path, name) => before.get(path) == name)
  "{new} new, {changed} changed, {gone} gone, {unchanged} unchanged"
}

// Holds one file at a time, as `save` does.
pub fn check_out(store: Store, number: Int, folder: Path) {
  snapshot = store.catalog.history.snapshot(number)
  if io.is_within(folder, store.folder) { fail Problem.folder_in_store(folder.display()) }
  new_folder.create(folder, tree => {
    for path, name in snapshot.versions { new_folder.add_file(tree, path, store.get(name)) }
  })
}

pub fn forget(edit store: Store, numbers: [Int]) {
  var history = store.catalog.history
  released = history.forget(numbers)
  store.catalog.set_history(history)

  var unwanted = Set.of(released.filter(name => not store.entry(name).design.is_favorite))
  spare_bases(store, edit unwanted)
  changes.remove(edit store, unwanted)
}

// A damaged file can't be moved off its base, and may itself be the base of a version. Then neither
// `remove` nor `forget` could go first. So unless a snapshot holds that file, its base stays.
fn spare_bases(store: Store, edit unwanted: Set<Text>) {
  held = store.catalog.history.held_versions()
  var pending = store.catalog.orphans(unwanted).filter(name => not held.has(name))
  while pending.pop() is some(name) {
    base = store.entry(name).base else continue
    if unwanted.has(base) and store.get_if_intact(name) is none {
      Log.line("bottles: {base} stays, since {name} is damaged and is based on it")
      _ = unwanted.swap_remove(base)
      pending.push(base)
    }
  }
}
