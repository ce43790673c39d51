// Saves a working folder as a snapshot, gets one back, and forgets those that are no longer wanted.
import io
import sha256
import ./catalog { Catalog, Digest }
import ./changes
import ./history { Snapshot, forgets_just, records_one }
import ./new_folder
import ./pack
import ./problem { Problem }
import ./store { Store }
import ./working

// Holds one file at a time, so the folder may be larger than memory.
pub fn save(edit store: Store, folder: Path, note: Str) {
  claim if succeeds { only_adds_one(old store.catalog, store.catalog) }
  claim if succeeds {
    has_what_was_read(store.catalog, old store.catalog.history.next_number)
  }

  claim if succeeds { pack.write never failed }

  time = Clock.now()
  top = io.Folder.open_to_read(folder)
  latest = store.catalog.history.latest_versions()
  paths = working.list_files(top, store.folder)
  var versions = Map<Text, Text>(), made = Set<Text>()
  for done, path in paths {
    invariant every name, entry in old store.catalog.files {
      store.catalog.design_of(name) == entry.design
    }

    invariant every name in made { not (old store.catalog.files).has(name) }
    invariant every other: Text { versions.has(other) == paths[..done].has(other) }
    invariant every other, name in versions { was_saved_as(other, name, store.catalog) }

    (name, is_new) = save_file(edit store, path, working.read_below(top, path), latest.get(path))
    versions[path] = name
    if is_new { made.add(name) }
  }

  prove every _, name in versions { store.catalog.files.has(name) }
  var history = store.catalog.history
  history.record(Snapshot { time, note, versions }, made)
  store.catalog.set_history(history)
}

// Returns the name of a file's version, and whether that's new.
fn save_file(edit store: Store, path: Str, contents: [u8], previous: Text?) -> (Text, Bool) {
  claim if succeeds {
    store.catalog.design_of(result.0)?.digest == sha256.sha256(contents)
      and result.1 == not (old store.catalog.files).has(result.0)
      and pack.write never failed
  }

  claim every name, entry in old store.catalog.files {
    store.catalog.design_of(name) == entry.design
  }

  digest = sha256.sha256(contents)
  if held_version(store.catalog, path, digest) is some(name) {
    changes.mend(edit store, name, contents, digest)
    return (name, false)
  }

  name = "{path}@{store.catalog.history.next_number}"
  if store.catalog.files.has(name) { fail Problem.name_taken_for_save(name) }
  changes.insert(edit store, name, contents, digest, previous)
  (name, true)
}

// Whether a snapshot is new, and no other has changed, nor has any file or its right to stay.
pub spec fn only_adds_one(before: Catalog, after: Catalog) -> Bool {
  records_one(before.history, after.history) and every name, entry in before.files {
    after.design_of(name) == entry.design
      and after.history.disposable.has(name) == before.history.disposable.has(name)
  }
}

// Whether a snapshot has just the paths that were listed, each with the bytes that were read there.
pub spec fn has_what_was_read(catalog: Catalog, number: Int) -> Bool {
  catalog.history.snapshots.get(number) is some(snapshot)
    and (any working.list_files returned paths {
      every path: Text { snapshot.versions.has(path) == paths.has(path) }
    })
    and every path, name in snapshot.versions { was_saved_as(path, name, catalog) }
}

// Whether the catalog has what was read at this path, under this name.
spec fn was_saved_as(path: Str, name: Str, catalog: Catalog) -> Bool {
  any working.read_below(_, from) returned contents {
    from == path and catalog.design_of(name)?.digest == sha256.sha256(contents)
  }
}

// Returns the version with these contents that some snapshot has at this path.
fn held_version(catalog: Catalog, path: Str, digest: Digest) -> Text? {
  for _, snapshot in catalog.history.snapshots {
    if snapshot.versions.get(path) is some(name) and catalog.files[name].design.digest == digest {
      return name
    }
  }

  none
}

// Says how one snapshot's versions differ from another's. A file's path and bytes have just one
// version, so it's enough to compare their names.
pub fn summary(before: Map<Text, Text>, after: Map<Text, Text>) -> Text {
  new = after.count((path, _) => not before.has(path))
  changed = after.count((path, name) => before.get(path) is some(earlier) and earlier != name)
  gone = before.count((path, _) => not after.has(path))
  unchanged = after.count((path, name) => before.get(path) == name)
  "{new} new, {changed} changed, {gone} gone, {unchanged} unchanged"
}

// Holds one file at a time, as `save` does.
pub fn check_out(store: Store, number: Int, folder: Path) {
  // Only the snapshot's own paths are written, each with its version's bytes.
  claim before new_folder.add_file(_, path, contents) {
    store.catalog.history.snapshots.get(number) is some(saved)
      and saved.versions.get(path) is some(name)
      and store.catalog.design_of(name) is some(design)
      and design.describes(contents)
  }

  // The folder only takes its name once all of them have been.
  claim before io.Folder.rename_new {
    store.catalog.history.snapshots.get(number) is some(saved) and every path, _ in saved.versions {
      any new_folder.add_file(_, added, _) returned _ { added == path }
    }
  }

  claim if succeeds { io.Folder.rename_new returned _ }

  snapshot = store.catalog.history.snapshot(number)
  new_folder.create(folder, tree => {
    for path, name in snapshot.versions { new_folder.add_file(tree, path, store.get(name)) }
  })
}

pub fn forget(edit store: Store, numbers: [Int]) {
  claim if succeeds {
    forgets_just(numbers, old store.catalog.history, store.catalog.history)
  }

  claim if succeeds { only_drops_unwanted(old store.catalog, store.catalog) }
  claim if succeeds { pack.write never failed }

  var history = store.catalog.history
  released = history.forget(numbers)
  store.catalog.set_history(history)

  var unwanted = Set.of(released.filter(name => not store.entry(name).design.is_favorite))
  spare_bases(store, edit unwanted)
  changes.remove(edit store, unwanted)
}

// Whether every design is as it was, unless it's gone and was a version that nobody wanted.
pub spec fn only_drops_unwanted(before: Catalog, after: Catalog) -> Bool {
  every name: Text {
    after.design_of(name) == before.design_of(name)
      or (not after.files.has(name)
        and before.history.disposable.has(name)
        and not after.history.holds(name)
        and before.design_of(name)?.is_favorite == false)
  }
}

// A damaged file can't be moved off its base, and may itself be the base of a version. Then neither
// `remove` nor `forget` could go first. So unless a snapshot holds that file, its base stays.
fn spare_bases(store: Store, edit unwanted: Set<Text>) {
  claim every name in unwanted { (old unwanted).has(name) }

  held = store.catalog.history.held_versions()
  var pending = store.catalog.orphans(unwanted).filter(name => not held.has(name))
  while pending.pop() is some(name) {
    base = store.entry(name).base else continue
    if unwanted.has(base) and store.get_if_intact(name) is none {
      Log.line("bottles: {base} stays, since {name} is damaged and is based on it")
      _ = unwanted.swap_remove(base)
      pending.push(base)
    }
  }
}
