// Chooses a base for one file, and stores it, without moving any other.
import cores
import io
import ./catalog { Catalog, Design, Extent, is_orphan, is_oversized }
import ./differ { Differ, max_edit_overhead }
import ./pack
import ./sketch { Sketch }
import ./store { Store }

// How many of its nearest relatives a file is measured against.
const candidate_count = 4

// Unrelated files may share a header and a footer, but those are taken to be shorter than this.
const boilerplate_size = 4096

// Stores a file at most `max_depth` steps from a root, in the smallest form that's found. It isn't
// based on any file that's `leaving` the store. `previous` is an earlier version of it to try.
pub fn place(
  edit store: Store,
  name: Str,
  design: Design,
  contents: [u8],
  max_depth: Size,
  leaving: Set<Text> = Set(),
  previous: Text? = none,
) {
  proved require design.describes(contents)
  proved require store.catalog.allows_depth(name, design, max_depth)
  claim if succeeds {
    store.catalog.files.get(name) is some(entry)
      and entry.design == design
      and not is_orphan(name, entry, leaving)
  }

  claim if succeeds { pack.write never failed }

  // An earlier version is always tried as the base, if the limits allow it.
  claim if succeeds and previous is some(base) and not leaving.has(base) {
    if (old store.catalog.files).get(base) is some(entry)
        and entry.depth < max_depth
        and entry.design.size <= 4 * design.size {
      any smallest_difference(_, tried, _, _) returned _ { tried.has(base) }
    }
  }

  claim every other: Text {
    other == name or store.catalog.files.get(other) == (old store.catalog.files).get(other)
  }

  allowed = allowed_bases(store.catalog, design.size, max_depth, leaving)
  var candidates = likely_bases(store, allowed, design.sketch, contents)
  if previous is some(base) and allowed.has(base) { candidates.push_unique(base) }
  match smallest_difference(store, candidates, design, contents) {
    some((base, difference)) => store.put(name, design, base, difference)
    none => store.put(name, design, none, contents)
  }
}

// Returns every file that one of this size may be based on.
fn allowed_bases(catalog: Catalog, size: Size, max_depth: Size, leaving: Set<Text>) -> List<Text> {
  claim every name: Text {
    result.has(name)
      == (catalog.files.get(name) is some(entry)
        and entry.depth < max_depth
        and entry.design.size <= 4 * size
        and not leaving.has(name))
  }

  catalog.files.keys().filter(name => {
    entry = catalog.files[name]
    entry.depth < max_depth and not is_oversized(entry.design.size, size) and not leaving.has(name)
  })
}

// Picks the few of these files that are worth measuring.
fn likely_bases(store: Store, names: [Text], sketch: Sketch, contents: [u8]) -> List<Text> {
  proved require every name in names { store.catalog.files.has(name) }
  claim if succeeds {
    every name in result { names.has(name) }
  }

  files = store.catalog.files
  relatives = sketch.relatives(names.map(name => files[name].design.sketch))
  sampled = relatives.first_items(candidate_count).map(position => names[position])
  if sampled.size == candidate_count { return sampled }

  // A repetitive file has few samples, and one edit can displace them all. It leaves the ends
  // alone.
  nearest_in_size = names
    .filter(name => files[name].base is none and not sampled.has(name))
    .sorted_by(name => (files[name].design.size - contents.size).abs())
  sampled + nearest_in_size.first_items(candidate_count)
    .filter(name => has_same_ends(store.folder, files[name].extent, contents))
}

// Whether a whole copy starts and ends enough like these contents to be a likely relative.
fn has_same_ends(folder: io.Folder, whole: Extent, contents: [u8]) -> Bool {
  size = min(whole.size, boilerplate_size)
  end_offset = Size.of(whole.offset + whole.size - size) else return false
  start = pack.read(folder, Extent { ..whole, size }) else return false
  end = pack.read(folder, Extent { ..whole, offset: end_offset, size }) else return false
  shared = start.common_prefix(contents).size + end.common_suffix(contents).size
  shared > max_edit_overhead and shared >= min(min(whole.size, contents.size) / 2, boilerplate_size)
}

// Returns the best base and the difference from it, or none if no difference beats the whole file.
fn smallest_difference(
  store: Store,
  candidates: [Text],
  design: Design,
  contents: [u8],
) -> (Text, List<u8>)? {
  proved require design.describes(contents)
  claim if succeeds and result is some((base, difference)) {
    candidates.has(base)
      and difference.size < design.size
      and store.catalog.rebuilds(design, base, difference)
  }

  differences = cores.map(candidates, base => difference_from(store, base, contents))
  spec all = differences
  prove every i, measured in all {
    if measured is some(difference) { store.catalog.rebuilds(design, candidates[i], difference) }
  }

  var best: (Text, List<u8>)? = none, best_size = design.size
  for index, measured in take differences {
    invariant best_size <= design.size

    // The best difference so far stays paired with the base that it was measured against.
    invariant if best is some((base, smallest)) {
      candidates.has(base)
        and smallest.size < design.size
        and store.catalog.rebuilds(design, base, smallest)
    }

    if take measured is some(difference) and difference.size < best_size {
      best_size = difference.size
      best = (candidates[index], difference)
    }
  }

  best
}

// Returns none if the base is damaged, since that shouldn't stop another file from being saved.
fn difference_from(store: Store, base: Str, contents: [u8]) -> List<u8>? {
  claim every design: Design {
    if succeeds and result is some(difference) and design.describes(contents) {
      store.catalog.rebuilds(design, base, difference)
    }
  }

  base_contents = store.get_if_intact(base) else {
    Log.line("bottles: {base} is damaged, so it isn't used as a base")
    return none
  }

  Differ(base_contents).difference(contents)
}
