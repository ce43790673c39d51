// The changes that are made a file at a time, between repacks.
import sha256
import ./bases { place }
import ./catalog { Catalog, Design, Digest, Entry, Extent, is_orphan, is_oversized }
import ./differ { Differ, max_edit_overhead }
import ./history { forgets_just, renames_just }
import ./pack
import ./problem { Problem }
import ./sketch { Sketch }
import ./store { Store }

// Adding the same bytes under the same name again stores nothing, unless it can mend a damaged
// file.
pub fn add(edit store: Store, name: Str, contents: [u8]) {
  claim if succeeds {
    store.catalog.design_of(name) is some(added) and added.digest == sha256.sha256(contents)
  }

  claim if succeeds { not store.catalog.history.disposable.has(name) }
  claim forgets_just([], old store.catalog.history, store.catalog.history)

  // Adding never replaces a design.
  claim every other, entry in old store.catalog.files {
    store.catalog.design_of(other) == entry.design
  }

  digest = sha256.sha256(contents)
  if store.catalog.files.has(name) {
    mend(edit store, name, contents, digest)
  } else {
    insert(edit store, name, contents, digest)
  }

  // If this is a snapshot's version, it's now a file that was added too.
  store.catalog.keep(name)
}

// Stores a file again if it's damaged. Any other contents than its own are refused.
pub fn mend(edit store: Store, name: Str, contents: [u8], digest: Digest) {
  proved require digest == sha256.sha256(contents)
  claim if succeeds {
    store.catalog.design_of(name)?.digest == digest and pack.write never failed
  }

  claim every other: Text {
    store.catalog.design_of(other) == (old store.catalog).design_of(other)
  }

  design = store.entry(name).design
  if design.digest != digest or design.size != contents.size {
    fail Problem.name_taken_for_add(name)
  }

  if store.get_if_intact(name) is none { store.put(name, design, none, contents) }
}

// Stores a file under a free name. `previous` is an earlier version of it, to try as its base.
pub fn insert(
  edit store: Store,
  name: Str,
  contents: [u8],
  digest: Digest,
  previous: Text? = none,
) {
  proved require digest == sha256.sha256(contents), not store.catalog.files.has(name)
  claim if succeeds {
    store.catalog.design_of(name)?.digest == digest and pack.write never failed
  }

  claim every other: Text {
    other == name or store.catalog.design_of(other) == (old store.catalog).design_of(other)
  }

  design = Design { size: contents.size, digest, sketch: Sketch(contents), is_favorite: false }
  max_depth = store.catalog.limits.allowed_steps(false)
  place(edit store, name, design, contents, max_depth, previous: previous)
}

// Removes files, after storing in another way those that were based on them.
pub fn remove(edit store: Store, names: Set<Text>) {
  // Just the named files go.
  claim if succeeds {
    every name: Text {
      store.catalog.design_of(name)
        == if names.has(name) { none } else { (old store.catalog).design_of(name) }
    }
  }

  claim if succeeds { pack.write never failed }

  held = store.catalog.history.held_versions()
  for name in names {
    _ = store.entry(name)
    if held.has(name) {
      fail Problem.held(name, store.catalog.history.holders(Set.of([name])))
    }
  }

  // An orphan goes no deeper, so the files below it stay within their limits as they are.
  orphans = store.catalog.orphans(names)
  for done, orphan in orphans {
    invariant every name, entry in store.catalog.files {
      if is_orphan(name, entry, names) { orphans[done..].has(name) }
    }

    invariant every name: Text {
      store.catalog.design_of(name) == (old store.catalog).design_of(name)
    }

    prove every name, entry in store.catalog.files {
      if name != orphan and is_orphan(name, entry, names) { orphans[done + 1..].has(name) }
    }

    entry = store.entry(orphan)
    place(edit store, orphan, entry.design, store.get(orphan), entry.depth, leaving: names)
  }

  store.catalog.remove(names)
}

// A file that's replaced goes through `remove`, which looks after its dependents and snapshots.
pub fn rename(edit store: Store, from: Str, to: Str, may_replace: Bool) {
  claim if succeeds { store.catalog.has_moved(from, to, old store.catalog) }
  claim if succeeds {
    renames_just(from, to, old store.catalog.history, store.catalog.history)
  }

  claim if succeeds { store.catalog.keeps_snapshots(old store.catalog) }
  claim if succeeds { pack.write never failed }

  // A file is only deleted on request, and for a sound one. If none is in the way, any stored file
  // can be renamed.
  claim if from != to and (old store.catalog.files).has(to) {
    fails or (may_replace and Store.get(_, from) returned _)
  } else {
    succeeds == (old store.catalog.files).has(from) and pack.write never called
  }

  _ = store.entry(from)
  if from == to { return }
  if store.catalog.files.has(to) {
    if not may_replace { fail Problem.name_taken_for_rename(to) }
    _ = store.get(from)  // This refuses a damaged file.
    remove(edit store, Set.of([to]))
  }

  store.catalog.rename(from, to)
}

// A file that's too deep for a favorite moves toward a root at once.
pub fn set_favorite(edit store: Store, name: Str, is_favorite: Bool) {
  claim if succeeds {
    (old store.catalog).design_of(name) is some(was)
      and store.catalog.design_of(name) == Design { ..was, is_favorite }
  }

  claim every other: Text {
    other == name or store.catalog.design_of(other) == (old store.catalog).design_of(other)
  }

  entry = store.entry(name)
  allowed = store.catalog.limits.allowed_steps(is_favorite)
  if entry.depth <= allowed {
    store.catalog.mark(name, is_favorite)
  } else {
    place(edit store, name, Design { ..entry.design, is_favorite }, store.get(name), allowed)
  }
}

// Whether the named files have been given this mark, and no design has changed in any other way.
pub spec fn marks_just(names: [Text], is_favorite: Bool, before: Catalog, after: Catalog) -> Bool {
  every name: Text {
    if names.has(name) {
      before.design_of(name) is some(was) and after.design_of(name) == Design { ..was, is_favorite }
    } else {
      after.design_of(name) == before.design_of(name)
    }
  }
}
