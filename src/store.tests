// Runs random histories on a store, beside a plain model of what it should hold.
import system { FakeDisk }
import ./changes
import ./history { Snapshot }
import ./repack
import ./samples { Edit, bottle }
import ./test_store {
  change_store, create_store, find_damage, first_limits, inspect_store, open_store, pack_numbers,
  stored_catalog,
}

with Fs, Disk, FileInfo, FileControl = FakeDisk.new()

type Name = a | b | c | d | e | f | g
type Few = Int where 0 <= it <= 3
type Contents = variant(shoulder: Few, cap: Few) | stranger(cap: Few) | piece(Few) | raw(List<u8>)

type Action =
  | add(Name, Contents)
  | remove(Name, Name)
  | rename(Name, Name, may_replace: Bool)
  | set_favorite(Name, Bool)
  | repack
  | set_limits(steps: Few, favorite_steps: Few)

data ModelFile { contents: List<u8>, is_favorite: Bool = false }
data Model { files: Map<Text, ModelFile> = Map(), limits: Limits = first_limits }

fn next_pack_number() -> Size { inspect_store(store => store.next_pack) }
fn disk_size() -> Size { inspect_store(Store.disk_size) }

fn Contents.bytes(self) -> List<u8> {
  match self {
    :variant(shoulder, cap) => bottle(1, shoulder, cap)
    :stranger(cap) => bottle(2, cap: cap)
    :piece(which) => bottle(1)[..[100, 599, 600, 1500][which]]
    :raw(contents) => contents
  }
}

fn add_file(name: Str, contents: [u8]) {
  change_store((edit store) => changes.add(edit store, name, contents))
}

fn remove_files(names: Set<Text>) {
  change_store((edit store) => changes.remove(edit store, names))
}

fn rename_file(from: Str, to: Str, may_replace: Bool) {
  change_store((edit store) => changes.rename(edit store, from, to, may_replace))
}

fn Model.add(edit self, name: Str, contents: List<u8>) {
  if @files.get_or_insert(name, ModelFile { contents }).contents == contents {
    add_file(name, contents)
  } else {
    expect add_file(name, contents) fails Problem(:name_taken_for_add(_))
  }
}

fn Model.rename(edit self, from: Str, to: Str, may_replace: Bool) {
  if not @files.has(from) {
    expect rename_file(from, to, may_replace) fails Problem(:no_such_file(name)) and name == from
  } else if to != from and @files.has(to) and not may_replace {
    expect rename_file(from, to, may_replace) fails Problem(:name_taken_for_rename(name))
      and name == to
  } else {
    rename_file(from, to, may_replace)
    file = @files.swap_remove(from) else panic("it's there")
    @files[to] = file
  }
}

fn Model.run(edit self, action: Action) {
  match action {
    :add(file, contents) => @add(file.name, contents.bytes())
    :remove(first, second) => {
      names = Set.of(@files.keys().filter(name => name == first.name or name == second.name))
      remove_files(names)
      @files.retain((name, _) => not names.has(name))
    }
    :rename(from, to, may_replace) => @rename(from.name, to.name, may_replace)
    :set_favorite(file, is_favorite) => {
      if not @files.has(file.name) { return }
      change_store((edit store) => changes.set_favorite(edit store, file.name, is_favorite))
      @files[file.name].is_favorite = is_favorite
    }
    :repack => {
      before = stored_catalog().stored_size()
      change_store((edit store) => repack.repack(edit store, @limits))
      expect stored_catalog().stored_size() <= before and pack_numbers().size <= 1
    }
    :set_limits(steps, favorite_steps) => {
      @limits = Limits { steps, favorite_steps }
      change_store((edit store) => repack.repack(edit store, @limits))
    }
  }
}

fn Model.check(self) {
  folder = open_store()
  store = load(folder)
  entries = store.catalog.files
  expect store.catalog.limits == @limits
  expect entries.keys().sorted() == @files.keys().sorted()
  expect Set.of(pack_numbers()) == Set.of(entries.map((_, entry) => entry.extent.pack))
  for name, file in @files {
    expect store.get(name) == file.contents
    expect entries[name].design.is_favorite == file.is_favorite
    var steps = 0, entry = entries[name]
    while entry.base is some(base) {
      expect @files[base].contents.size <= 4 * entry.design.size
      steps += 1
      entry = entries[base]
    }

    expect steps == entries[name].depth and steps <= @limits.steps
    if file.is_favorite { expect steps <= @limits.favorite_steps }
    if steps > 0 { expect entries[name].extent.size < file.contents.size }
  }
}

test "the rules hold after every step of any history" (actions: List<Action>) {
  set_time_limit(120s)
  create_store()
  var model = Model {}

  // A line of variants that reaches the limit makes even a short history worth running.
  for i, name in ["a", "b", "c", "d", "e"] { model.add(name, bottle(1, i / 2, (i + 1) / 2)) }
  expect stored_catalog().files["d"].depth == 3

  var sealed = Map<Size, List<u8>>()
  for action in actions {
    model.run(action)
    model.check()
    for number in pack_numbers() {
      contents = io.read("store/{pack.file_name(number)}")
      expect sealed.get_or_insert(number, contents) == contents
    }
  }
}

test "an edit that keeps half of a file is stored in its new bytes plus 100" (drawn: Edit) {
  modest = Edit { ..drawn, removed: drawn.removed / 2 }
  _ = live_through([:add(:a, :raw(modest.base())), :add(:b, :raw(modest.target()))])
  expect stored_catalog().files["b"].extent.size <= modest.new_bytes().size + 100
}

data Pack { number: Size, contents: List<u8> }

fn packs_on_disk() -> List<Pack> {
  pack_numbers().map(number => Pack { number, contents: io.read("store/{pack.file_name(number)}") })
}

// Makes a store with this history, and returns every pack that it has ever had.
fn live_through(actions: [Action]) -> List<Pack> {
  create_store()
  var model = Model {}
  var packs = List<Pack>()
  for action in actions {
    // Repacking an empty store writes a pack with nothing in it, and deletes it at once.
    if model.files.is_empty() and action is :repack | :set_limits(_, _) {
      header = "bottles pack 1\n"
      contents = concat([header, sha256.sha256(header)])
      packs.push(Pack { number: next_pack_number(), contents })
    }

    model.run(action)
    for found in packs_on_disk() { packs.push_unique(found) }
  }

  packs
}

fn swap_catalogs(theirs: [Action], ours: [Action]) {
  their_packs = live_through(theirs)
  io.rename("store", "theirs")
  _ = live_through(ours)
  only_ours = packs_on_disk().filter(found => not their_packs.has(found))

  // Removing every file would leave no pack in use.
  io.copy_file("theirs/catalog", "store/catalog")
  names = Set.of(stored_catalog().files.keys())
  remove_files(names) catch Problem(_) { expect not only_ours.is_empty() }

  expect only_ours.all(kept => packs_on_disk().has(kept))
}

test "an empty file's pack is the same as an empty store's" {
  swap_catalogs([:repack], [:add(:a, :raw([]))])
}

type FewActions = List<Action> where it.size <= 6

test "another store's catalog never costs a pack that only this one wrote" (
  common: FewActions,
  theirs: FewActions,
  ours: FewActions,
) {
  swap_catalogs(common + theirs, common + ours)
}

test "wherever a pack is cut, the store isn't measured as smaller" {
  model = "a round bottle of smoked glass"
  adds: List<Action> = [:add(:a, :raw(model.bytes)), :add(:b, :raw(concat([model, ", capped"])))]
  _ = live_through(if each(false, true) { adds + [Action.repack] } else { adds })
  for whole in packs_on_disk() {
    path: Path = "store/{pack.file_name(whole.number)}"
    for size in 0..whole.contents.size {
      io.save(path, whole.contents[..size])
      expect disk_size() fails Problem(:damaged_pack(_))
    }

    io.save(path, whole.contents)
    _ = disk_size()
  }
}

test "whichever packs have broken seals, just those are found" {
  _ = live_through([Name.a, :b, :c, :d].map(name => Action.add(name, :raw(name.name.bytes))))
  var expected = List<Problem>()
  for number in pack_numbers() {
    if each(false, true) {
      // This is in the header, so the pack's file still comes back.
      Fs.files["store/{pack.file_name(number)}"][0] ^= 1
      expected.push(:damaged_pack(pack.file_name(number)))
    }
  }

  expect find_damage() == expected
}

test "a power cut during a refused change doesn't make the catalog look old" {
  create_store()
  folder = open_store()
  Disk.power_loss_after = each(0..30)
  expect change(folder, (edit store) => {
    changes.add(edit store, "round", "a round bottle")
    changes.add(edit store, "round", "a square one")
  }) fails _

  Disk.restart(each(0..10))

  add_file("oval", "an oval bottle")
  expect stored_catalog().files.keys() == ["oval"]
  expect io.list_names("store") == ["000001.pack", "catalog"]
}

type Job = nothing | add_two | add_another | refused_add | repack

fn Job.run(self) {
  change_store((edit store) => match self {
    :nothing => {}
    :add_another => changes.add(edit store, "cap", "a gold cap")
    :repack => repack.repack(edit store, store.catalog.limits)
    :add_two | :refused_add => {
      for name in ["oval", "square"] { changes.add(edit store, name, name) }
      if self is :refused_add { changes.add(edit store, "round", "other bytes") }
    }
  }) catch Problem(:name_taken_for_add(_)) {}
}

// Returns the files as they were after this many of the job's writes, or none if it made fewer.
fn Job.run_and_back_up(self, moment: Size) -> Map<Text, List<u8>>? {
  Disk.snapshot_at = moment
  @run()
  if Disk.has_snapshot() { Disk.at_snapshot().files } else { none }
}

test "whenever a backup was made, restoring it costs no pack that a later change wrote" {
  set_time_limit(300s)
  create_store()
  add_file("round", "a round bottle")
  (caught, moment) = (each(Job.add_two, Job.refused_add, Job.repack), each(0..=60))
  backup = caught.run_and_back_up(moment) else return
  expect moment < 60

  was_killed = each(false, true)
  if was_killed { Fs.files = backup }
  caught_packs = pack_numbers()

  // Doing the same again writes packs with the same numbers and the same seals.
  each(Job.all).run()
  expect io.list_names("store").size == stored_catalog().packs().size + 1

  for path, contents in backup { Fs.files[path] = contents }
  newer = pack_numbers().filter(number => number >= next_pack_number())

  // The change that the backup caught may count as killed, if the newer packs are all its own.
  later = newer.filter(number => {
    not caught_packs.has(number) and not backup.has("store/{pack.file_name(number)}")
  })

  if later.is_empty() { return }

  packs = packs_on_disk()
  for _ in 0..2 {
    expect find_damage() fails Problem(:stale_catalog(named)) and named == newer.map(pack.file_name)
    expect Job.repack.run() fails Problem(:stale_catalog(named))
      and named == newer.map(pack.file_name)
  }

  expect packs_on_disk() == packs
}

test "a snapshot outlasts a repack, and keeps its versions from being removed" {
  _ = live_through([:add(:a, :variant(0, 0)), :add(:b, :variant(0, 1))])
  change_store((edit store) => {
    var history = store.catalog.history
    for name in ["a", "b", "a"] {
      versions = Map<Text, Text>.of_pairs([("round", name)])
      history.record(Snapshot { time: Moment.epoch(), note: "", versions }, Set())
    }

    store.catalog.set_history(history)
  })

  Job.repack.run()
  expect remove_files(Set.of(["a"])) fails Problem(:held("a", numbers)) and numbers == [1, 3]
}

// A random history seldom adds a file after a much larger relative.
test "the rules hold for relatives of any sizes, in any order" {
  set_time_limit(120s)
  create_store()
  var model = Model {}
  sizes: List<Contents> = [:variant(0, 0), :piece(0), :piece(1), :piece(2), :piece(3)]
  for name in [Name.a, :b, :c] { model.run(:add(name, each(sizes))) }
  model.check()

  model.run(each(Action.remove(:b, :b), Action.set_favorite(:c, true), Action.repack))
  model.check()
}
