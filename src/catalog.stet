// The list of a store's files, the trees that they form, and the snapshots that hold them.
import bytes { Bytes }
import sha256
import ./delta
import ./history { History, renames_just }
import ./sketch { Sketch }

pub type Digest = [u8; 32]

// The most differences that may be applied to get a file back.
pub data Limits { steps: Size, favorite_steps: Size }

pub fn Limits.allowed_steps(self, is_favorite: Bool) -> Size {
  claim every steps: Size {
    (steps <= result) == (steps <= @steps and (not is_favorite or steps <= @favorite_steps))
  }

  if is_favorite { min(@steps, @favorite_steps) } else { @steps }
}

// A file's base is rebuilt each time that the file is, so it mustn't be much larger. Earlier
// releases had no such limit.
pub fn is_oversized(base_size: Size, file_size: Size) -> Bool { base_size > 4 * file_size }

// What's known about a file, however it's stored.
pub data Design { size: Size, digest: Digest, sketch: Sketch, is_favorite: Bool }

pub spec fn Design.describes(self, contents: [u8]) -> Bool {
  contents.size == @size and sha256.sha256(contents) == @digest
}

// A run of bytes in a pack.
pub data Extent { pack: Size, offset: Size, size: Size }

pub data Entry {
  design: Design,

  // The extent holds a difference from this file, or a whole copy if there's none.
  base: Text?,
  extent: Extent,

  // Getting the file back takes at most this many steps, and exactly this many after `settle`.
  depth: Size,
}

// These claims are also tested on every catalog that's read from a disk.
pub type Catalog {
  pub readonly limits: Limits,
  pub readonly files: Map<Text, Entry>,
  pub readonly history: History = History(),
}
  // No file is stranded: its base is here, and is nearer to a root, which rules out a cycle.
  claim every _, entry in @files {
    if entry.base is some(name) { @files.get(name) is some(base) and base.depth < entry.depth }
  }
  claim every _, entry in @files {
    entry.depth <= @limits.steps
      and if entry.design.is_favorite { entry.depth <= @limits.favorite_steps }
  }
  claim every _, entry in @files {
    if entry.base is none {
      entry.extent.size == entry.design.size
    } else {
      entry.extent.size < entry.design.size
    }
  }
  // Every version that a snapshot holds is here.
  claim every _, snapshot in @history.snapshots {
    every _, name in snapshot.versions { @files.has(name) }
  }

pub Catalog is Bytes

pub fn Catalog.new(limits: Limits) -> Catalog { Catalog { limits, files: Map() } }

// Whether a file may be stored in this way. One that's already here has to keep its contents and
// go no deeper, for the sake of those that are based on it.
pub fn Catalog.accepts(self, name: Str, entry: Entry) -> Bool {
  if @files.get(name) is some(present) {
    if entry.depth > present.depth or entry.design.digest != present.design.digest { return false }
  }

  if entry.depth > @limits.allowed_steps(entry.design.is_favorite) { return false }
  base_name = entry.base else return entry.extent.size == entry.design.size
  base = @files.get(base_name) else return false
  base.depth < entry.depth and entry.extent.size < entry.design.size
}

pub fn Catalog.put(edit self, name: Str, take entry: Entry) {
  proved require @accepts(name, entry)
  require @accepts(name, entry)  // A build that skips the proofs still can't save a bad entry.
  claim @files.get(name) == old entry
  claim every other: Text {
    other == name or @files.get(other) == (old @files).get(other)
  }

  @files[name] = entry
}

// Changes a file's mark, and leaves it where it's stored.
pub fn Catalog.mark(edit self, name: Str, is_favorite: Bool) {
  proved require @files.get(name) is some(entry)
    and entry.depth <= @limits.allowed_steps(is_favorite)
  claim @files[name].base == (old @files)[name].base
    and @files[name].extent == (old @files)[name].extent

  entry = @files[name]
  @put(name, Entry { ..entry, design: Design { ..entry.design, is_favorite } })
}

// Returns the files that would be left without a base if these were removed, shallowest first.
pub fn Catalog.orphans(self, removed: Set<Text>) -> List<Text> {
  claim every name, entry in @files {
    if is_orphan(name, entry, removed) { result.has(name) }
  }

  @names_by_depth().filter(name => is_orphan(name, @files[name], removed))
}

pub fn is_orphan(name: Str, entry: Entry, removed: Set<Text>) -> Bool {
  not removed.has(name) and entry.base is some(base) and removed.has(base)
}

// Returns each base that's too large for some of its dependents, shallowest first, with those
// files.
pub fn Catalog.oversized_bases(self) -> Map<Text, List<Text>> {
  var found = Map<Text, List<Text>>()
  for name in @names_by_depth() {
    entry = @files[name]
    if entry.base is some(base) and is_oversized(@files[base].design.size, entry.design.size) {
      found.get_or_insert(base, []).push(name)
    }
  }

  found
}

pub fn Catalog.remove(edit self, removed: Set<Text>) {
  proved require every name, entry in @files { not is_orphan(name, entry, removed) }
  proved require every name in removed { not @history.holds(name) }
  claim every name: Text {
    if removed.has(name) {
      not @files.has(name)
    } else {
      @files.get(name) == (old @files).get(name)
    }
  }

  @files.retain((name, _) => not removed.has(name))
}

// Gives a file a free name. The files that are based on it follow, and so do its snapshots.
pub fn Catalog.rename(edit self, from: Str, to: Str) {
  proved require @files.has(from), not @files.has(to)
  claim @has_moved(from, to, old self)
  claim renames_just(from, to, old @history, @history)

  // Each file is still rebuilt from the same bytes, and on the same base.
  claim every name, was in old @files {
    @files.get(if name == from { to } else { name }) is some(entry)
      and entry.extent == was.extent
      and if was.base == from { entry.base == to } else { entry.base == was.base }
  }

  @files[to] = @files[from]
  @files.swap_remove(from)
  rename_base(edit @files, from, to)
  @history.rename(from, to)
}

fn rename_base(edit files: Map<Text, Entry>, from: Str, to: Str) {
  claim every name: Text {
    match (old files).get(name) {
      some(was) => files.get(name) == if was.base == from { Entry { ..was, base: to } } else { was }
      none => not files.has(name)
    }
  }

  for _, edit entry in files {
    if entry.base == from { entry.base = to }
  }
}

pub fn Catalog.set_history(edit self, take history: History) {
  proved require every _, snapshot in history.snapshots {
    every _, name in snapshot.versions { @files.has(name) }
  }

  @history = history
}

pub fn Catalog.keep(edit self, name: Str) { @history.keep(name) }

// Makes each depth exact, since the files below one that has moved up are nearer to a root too.
pub fn Catalog.settle(edit self) {
  claim @differs_only_in_depths(old self)

  for name in @names_by_depth() {
    entry = @files[name]
    @put(name, Entry { ..entry, depth: @depth_below(entry.base) })
  }
}

// The depth of a file that has this base.
pub fn Catalog.depth_below(self, base: Text?) -> Size {
  proved require if base is some(name) {
    @files.get(name) is some(entry) and entry.depth < @limits.steps
  }

  if base is some(name) { @files[name].depth + 1 } else { 0 }
}

// Each file comes after its base.
fn Catalog.names_by_depth(self) -> List<Text> {
  @files.keys().sorted_by(name => @files[name].depth)
}

// Returns all that has to be read to get a file back: its own entry, its base's, and so on.
pub fn Catalog.chain(self, name: Str) -> List<Entry> {
  require @files.has(name)

  // Every file leads to a whole copy, within the steps that it's allowed.
  claim terminates
  claim never panics
  claim result.size >= 1 and result[0] == @files[name] and result[result.size - 1].base is none
  claim every i in 1..result.size {
    result[i - 1].base is some(base) and @files.get(base) == result[i]
  }

  claim result.size - 1 <= @limits.steps
  claim if @files[name].design.is_favorite { result.size - 1 <= @limits.favorite_steps }

  var chain: List<Entry> = [@files[name]]
  while chain[chain.size - 1].base is some(base) {
    decreases chain[chain.size - 1].depth
    invariant chain.size >= 1 and chain.size - 1 + chain[chain.size - 1].depth <= @files[name].depth
    invariant if chain[chain.size - 1].base is some(next) {
      @files.get(next) is some(entry) and entry.depth < chain[chain.size - 1].depth
    }

    chain.push(@files[base])
  }

  chain
}

// Returns the numbers of the packs that hold some file.
pub fn Catalog.packs(self) -> Set<Size> {
  claim every _, entry in @files { result.has(entry.extent.pack) }

  Set.of(@files.map((_, entry) => entry.extent.pack))
}

// The size of all the whole copies and differences.
pub fn Catalog.stored_size(self) -> Size { total_size(@files.map((_, entry) => entry.extent.size)) }

pub fn total_size(sizes: [Size]) -> Size {
  Size.of(sizes.sum(size => i128(size))) else panic("a store's files add up to at most 64 PiB")
}

// Whether a file may go this deep, given its limit and the files that may be based on it.
pub spec fn Catalog.allows_depth(self, name: Str, design: Design, depth: Int) -> Bool {
  depth <= @limits.allowed_steps(design.is_favorite)
    and if @files.get(name) is some(present) {
      depth <= present.depth and design.digest == present.design.digest
    }
}

// Whether a file may be stored in this many bytes, whole or as a difference from this base.
pub spec fn Catalog.allows(self, name: Str, design: Design, base: Text?, size: Int) -> Bool {
  match base {
    none => size == design.size and @allows_depth(name, design, 0)
    some(base_name) => size < design.size
      and @files.get(base_name) is some(entry)
      and entry.design.size <= 4 * design.size
      and @allows_depth(name, design, entry.depth + 1)
  }
}

// Whether a payload stands for this design. Either it's a whole copy, or it rebuilds one from
// contents that have the size and the checksum of the named base.
pub spec fn Catalog.rebuilds(self, design: Design, base: Text?, payload: [u8]) -> Bool {
  match base {
    none => design.describes(payload)
    some(name) =>
      @design_of(name) is some(base_design) and is_difference(payload, base_design, design)
  }
}

pub spec fn is_difference(payload: [u8], base: Design, target: Design) -> Bool {
  opaque

  any from: List<u8> {
    any to: List<u8> {
      base.describes(from) and target.describes(to) and delta.meaning(from, payload) == to
    }
  }
}

pub spec fn Catalog.differs_only_in_depths(self, other: Catalog) -> Bool {
  @limits == other.limits and every name: Text {
    @design_of(name) == other.design_of(name)
      and if @files.get(name) is some(entry) and other.files.get(name) is some(theirs) {
        entry.base == theirs.base and entry.extent == theirs.extent
      }
  }
}

// Whether a design has left one name for another, mark and all, and no other name has changed.
pub spec fn Catalog.has_moved(self, from: Str, to: Str, before: Catalog) -> Bool {
  before.files.has(from) and @design_of(to) == before.design_of(from) and every name: Text {
    name == to or @design_of(name) == if name == from { none } else { before.design_of(name) }
  }
}

// Whether every snapshot is still here, with the same design at each path, whatever its name.
pub spec fn Catalog.keeps_snapshots(self, before: Catalog) -> Bool {
  every number, was in before.history.snapshots {
    @history.snapshots.get(number) is some(now)
      and (every path, _ in now.versions { was.versions.has(path) })
      and every path, name in was.versions {
        now.versions.get(path) is some(current) and @design_of(current) == before.design_of(name)
      }
  }
}

pub spec fn Catalog.needs_pack(self, number: Size) -> Bool {
  any _, entry in @files { entry.extent.pack == number }
}

pub spec fn Catalog.design_of(self, name: Str) -> Design? { @files.get(name)?.design }
