// The changes that are made a file at a time, between repacks.
import cores
import io
import sha256
import ./catalog { Catalog, Design, Digest, Entry, Extent, is_orphan, is_oversized }
import ./differ { Differ, max_edit_overhead }
import ./history { forgets_just, renames_just }
import ./pack
import ./problem { Problem }
import ./sketch { Sketch }
import ./store { Store }

// How many of its nearest relatives a file is measured against.
const candidate_count = 4

// Unrelated files may share a header and a footer, but those are taken to be shorter than this.
const boilerplate_size = 4096

// Adding the same bytes under the same name again stores nothing, unless it can mend a damaged
// file.
pub fn add(edit store: Store, name: Str, contents: [u8]) {
  claim if succeeds {
    store.catalog.design_of(name) is some(added) and added.digest == sha256.sha256(contents)
  }

  claim if succeeds { not store.catalog.history.disposable.has(name) }
  claim forgets_just([], old store.catalog.history, store.catalog.history)

  // Adding never replaces a design.
  claim every other, entry in old store.catalog.files {
    store.catalog.design_of(other) == entry.design
  }

  digest = sha256.sha256(contents)
  if store.catalog.files.has(name) {
    mend(edit store, name, contents, digest)
  } else {
    insert(edit store, name, contents, digest)
  }

  // If this is a snapshot's version, it's now a file that was added too.
  store.catalog.keep(name)
}

// Stores a file again if it's damaged. Any other contents than its own are refused.
pub fn mend(edit store: Store, name: Str, contents: [u8], digest: Digest) {
  proved require digest == sha256.sha256(contents)
  claim if succeeds {
    store.catalog.design_of(name)?.digest == digest and pack.write never failed
  }

  claim every other: Text {
    store.catalog.design_of(other) == (old store.catalog).design_of(other)
  }

  design = store.entry(name).design
  if design.digest != digest or design.size != contents.size { fail Problem.name_taken(name) }
  if store.get_if_intact(name) is none { store.put(name, design, none, contents) }
}

// Stores a file under a free name. `previous` is an earlier version of it, to try as its base.
pub fn insert(
  edit store: Store,
  name: Str,
  contents: [u8],
  digest: Digest,
  previous: Text? = none,
) {
  proved require digest == sha256.sha256(contents), not store.catalog.files.has(name)
  claim if succeeds {
    store.catalog.design_of(name)?.digest == digest and pack.write never failed
  }

  claim every other: Text {
    other == name or store.catalog.design_of(other) == (old store.catalog).design_of(other)
  }

  design = Design { size: contents.size, digest, sketch: Sketch(contents), is_favorite: false }
  max_depth = store.catalog.limits.allowed_steps(false)
  place(edit store, name, design, contents, max_depth, previous: previous)
}

// Removes files, after storing in another way those that were based on them.
pub fn remove(edit store: Store, names: Set<Text>) {
  // Just the named files go.
  claim if succeeds {
    every name: Text {
      store.catalog.design_of(name)
        == if names.has(name) { none } else { (old store.catalog).design_of(name) }
    }
  }

  claim if succeeds { pack.write never failed }

  held = store.catalog.history.held_versions()
  for name in names {
    _ = store.entry(name)
    if held.has(name) {
      fail Problem.held(name, store.catalog.history.holders(Set.of([name])))
    }
  }

  // An orphan goes no deeper, so the files below it stay within their limits as they are.
  orphans = store.catalog.orphans(names)
  for done, orphan in orphans {
    invariant every name, entry in store.catalog.files {
      if is_orphan(name, entry, names) { orphans[done..].has(name) }
    }

    invariant every name: Text {
      store.catalog.design_of(name) == (old store.catalog).design_of(name)
    }

    prove every name, entry in store.catalog.files {
      if name != orphan and is_orphan(name, entry, names) { orphans[done + 1..].has(name) }
    }

    entry = store.entry(orphan)
    place(edit store, orphan, entry.design, store.get(orphan), entry.depth, leaving: names)
  }

  store.catalog.remove(names)
}

// A file that's replaced goes through `remove`, which looks after its dependents and snapshots.
pub fn rename(edit store: Store, from: Str, to: Str, may_replace: Bool) {
  claim if succeeds { store.catalog.has_moved(from, to, old store.catalog) }
  claim if succeeds {
    renames_just(from, to, old store.catalog.history, store.catalog.history)
  }

  claim if succeeds { store.catalog.keeps_snapshots(old store.catalog) }
  claim if succeeds { pack.write never failed }

  // A file is only deleted on request, and for a sound one. If none is in the way, any stored file
  // can be renamed.
  claim if from != to and (old store.catalog.files).has(to) {
    fails or (may_replace and Store.get(_, from) returned _)
  } else {
    succeeds == (old store.catalog.files).has(from) and pack.write never called
  }

  _ = store.entry(from)
  if from == to { return }
  if store.catalog.files.has(to) {
    if not may_replace { fail Problem.new_name_taken(to) }
    _ = store.get(from)  // This refuses a damaged file.
    remove(edit store, Set.of([to]))
  }

  store.catalog.rename(from, to)
}

// A file that's too deep for a favorite moves toward a root at once.
pub fn set_favorite(edit store: Store, name: Str, is_favorite: Bool) {
  claim if succeeds {
    (old store.catalog).design_of(name) is some(was)
      and store.catalog.design_of(name) == Design { ..was, is_favorite }
  }

  claim every other: Text {
    other == name or store.catalog.design_of(other) == (old store.catalog).design_of(other)
  }

  entry = store.entry(name)
  allowed = store.catalog.limits.allowed_steps(is_favorite)
  if entry.depth <= allowed {
    store.catalog.mark(name, is_favorite)
  } else {
    place(edit store, name, Design { ..entry.design, is_favorite }, store.get(name), allowed)
  }
}

// Stores in another way each file that an earlier release based on a much larger one, which is only
// rebuilt once for all of them.
pub fn leave_oversized_bases(edit store: Store) {
  claim every name: Text {
    store.catalog.design_of(name) == (old store.catalog).design_of(name)
  }

  claim if succeeds { pack.write never failed }

  for base, names in store.catalog.oversized_bases() {
    base_contents = store.get(base)
    for name in names {
      entry = store.entry(name)
      place(edit store, name, entry.design, store.get_from_base(name, base_contents), entry.depth)
    }
  }
}

// Whether the named files have been given this mark, and no design has changed in any other way.
pub spec fn marks_just(names: [Text], is_favorite: Bool, before: Catalog, after: Catalog) -> Bool {
  every name: Text {
    if names.has(name) {
      before.design_of(name) is some(was) and after.design_of(name) == Design { ..was, is_favorite }
    } else {
      after.design_of(name) == before.design_of(name)
    }
  }
}

// Stores a file at most `max_depth` steps from a root, in the smallest form that's found.
fn place(
  edit store: Store,
  name: Str,
  design: Design,
  contents: [u8],
  max_depth: Size,
  leaving: Set<Text> = Set(),
  previous: Text? = none,
) {
  proved require design.describes(contents)
  proved require store.catalog.allows_depth(name, design, max_depth)
  claim if succeeds {
    store.catalog.files.get(name) is some(entry)
      and entry.design == design
      and not is_orphan(name, entry, leaving)
  }

  claim if succeeds { pack.write never failed }

  // An earlier version is always tried as the base, if the limits allow it.
  claim if succeeds and previous is some(base) and not leaving.has(base) {
    if (old store.catalog.files).get(base) is some(entry)
        and entry.depth < max_depth
        and entry.design.size <= 4 * design.size {
      any smallest_difference(_, tried, _, _) returned _ { tried.has(base) }
    }
  }

  claim every other: Text {
    other == name or store.catalog.files.get(other) == (old store.catalog.files).get(other)
  }

  var candidates = candidate_bases(store, design.sketch, contents, max_depth, leaving)
  if previous is some(base)
      and may_be_base(store.entry(base), contents.size, max_depth)
      and not leaving.has(base) {
    candidates.push_unique(base)
  }

  match smallest_difference(store, candidates, design, contents) {
    some((base, difference)) => store.put(name, design, base, difference)
    none => store.put(name, design, none, contents)
  }
}

// Returns the best base and the difference from it, or none if no difference beats the whole file.
fn smallest_difference(
  store: Store,
  candidates: [Text],
  design: Design,
  contents: [u8],
) -> (Text, List<u8>)? {
  proved require design.describes(contents)
  claim if succeeds and result is some((base, difference)) {
    candidates.has(base)
      and difference.size < design.size
      and store.catalog.rebuilds(design, base, difference)
  }

  differences = cores.map(candidates, base => measure(store, base, contents))
  spec all = differences
  prove every i, measured in all {
    if measured is some(difference) { store.catalog.rebuilds(design, candidates[i], difference) }
  }

  var best: (Text, List<u8>)? = none, best_size = design.size
  for index, measured in take differences {
    invariant best_size <= design.size

    // The best difference so far stays paired with the base that it was measured against.
    invariant if best is some((base, smallest)) {
      candidates.has(base)
        and smallest.size < design.size
        and store.catalog.rebuilds(design, base, smallest)
    }

    if take measured is some(difference) and difference.size < best_size {
      best_size = difference.size
      best = (candidates[index], difference)
    }
  }

  best
}

// Whether the limits let a file of this size be based on this entry.
fn may_be_base(entry: Entry, size: Size, max_depth: Size) -> Bool {
  entry.depth < max_depth and not is_oversized(entry.design.size, size)
}

fn candidate_bases(
  store: Store,
  sketch: Sketch,
  contents: [u8],
  max_depth: Size,
  leaving: Set<Text>,
) -> List<Text> {
  claim if succeeds {
    every name in result {
      store.catalog.files.get(name) is some(entry)
        and may_be_base(entry, contents.size, max_depth)
        and not leaving.has(name)
    }
  }

  files = store.catalog.files
  names = files.keys()
    .filter(name => may_be_base(files[name], contents.size, max_depth) and not leaving.has(name))
  relatives = sketch.relatives(names.map(name => files[name].design.sketch))
  sampled = relatives.first_items(candidate_count).map(position => names[position])
  if sampled.size == candidate_count { return sampled }

  // A repetitive file has few samples, and one edit can displace them all. It leaves the ends
  // alone.
  nearest_in_size = names
    .filter(name => files[name].base is none and not sampled.has(name))
    .sorted_by(name => (files[name].design.size - contents.size).abs())
  sampled + nearest_in_size.first_items(candidate_count)
    .filter(name => has_same_ends(store.folder, files[name].extent, contents))
}

// Whether a whole copy starts and ends enough like these contents to be a likely relative.
fn has_same_ends(folder: io.Folder, whole: Extent, contents: [u8]) -> Bool {
  size = min(whole.size, boilerplate_size)
  end_offset = Size.of(whole.offset + whole.size - size) else return false
  start = pack.read(folder, Extent { ..whole, size }) else return false
  end = pack.read(folder, Extent { ..whole, offset: end_offset, size }) else return false
  shared = start.common_prefix(contents).size + end.common_suffix(contents).size
  shared > max_edit_overhead and shared >= min(min(whole.size, contents.size) / 2, boilerplate_size)
}

// Returns none if the base is damaged, since that shouldn't stop another file from being saved.
fn measure(store: Store, base: Str, contents: [u8]) -> List<u8>? {
  claim every design: Design {
    if succeeds and result is some(difference) and design.describes(contents) {
      store.catalog.rebuilds(design, base, difference)
    }
  }

  base_contents = store.get_if_intact(base) else {
    Log.line("bottles: {base} is damaged, so it isn't used as a base")
    return none
  }

  Differ(base_contents).difference(contents)
}
