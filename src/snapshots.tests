// Runs random days of work on a store, beside a plain model of the rules for snapshots.
import system { FakeDisk }
import ./catalog { Limits }
import ./pack
import ./repack
import ./samples { bottle }
import ./test_store {
  change_store, create_store, find_damage, inspect_store, open_store, pack_numbers,
}

with Fs, Disk, FileInfo, FileControl = FakeDisk.new()

table Place | path: Str {
  round     | "round"
  cap       | "caps/round"
  twin      | "round@2"
}

type Shape = Int where 0 <= it <= 3
type Number = Int where 1 <= it <= 5

// A name that a version has, or may come to need.
data Name { place: Place, number: Number }

fn Name.text(self) -> Text { "{@place.path}@{@number}" }

fn contents(shape: Shape) -> List<u8> { bottle(1, shape / 2, (shape + 1) / 2) }

type Action =
  | edit_and_save(Place, Shape?)
  | forget(Number, Number)
  | add(Name, Shape)
  | remove(Name)
  | rename(Name, Name, may_replace: Bool)
  | set_favorite(Name, Bool)
  | repack(steps: Shape)

data ModelFile { shape: Shape, is_added: Bool = false, is_favorite: Bool = false }
data ModelVersion { path: Text, shape: Shape, name: Text }

data Model {
  work: Map<Text, Shape> = Map(),
  files: Map<Text, ModelFile> = Map(),
  snapshots: Map<Int, List<ModelVersion>> = Map(),
  saves: Int = 0,
}

fn Model.held(self) -> List<ModelVersion> { @snapshots.values().flat_map(versions => versions) }

fn Model.holds(self, name: Str) -> Bool { @held().any(version => version.name == name) }

// Each of these changes the model and returns true, unless the action should be refused.

fn Model.save(edit self) -> Bool {
  number = @saves + 1
  held = @held()
  versions = @work.map((path, shape) => {
    shared = held.first_where(version => version.path == path and version.shape == shape)
    ModelVersion { path, shape, name: shared?.name else "{path}@{number}" }
  })

  made = versions.filter(version => not held.has(version))
  if made.any(version => @files.has(version.name)) { return false }
  for version in made { @files[version.name] = ModelFile { shape: version.shape } }
  @snapshots[number] = versions
  @saves = number
  true
}

fn Model.forget(edit self, numbers: [Int]) -> Bool {
  if not numbers.all(number => @snapshots.has(number)) { return false }
  theirs = numbers.flat_map(number => @snapshots[number])
  @snapshots.retain((number, _) => not numbers.has(number))
  gone = theirs.map(version => version.name).filter(name => not @holds(name))
  @files.retain((name, file) => not gone.has(name) or file.is_favorite or file.is_added)
  true
}

fn Model.rename(edit self, from: Str, to: Str, may_replace: Bool) -> Bool {
  if from == to { return @files.has(from) }
  if @files.has(to) and (not may_replace or @holds(to)) { return false }
  file = @files.swap_remove(from) else return false
  @files[to] = ModelFile { ..file, is_added: true }
  for _, edit versions in @snapshots {
    for edit version in versions {
      if version.name == from { version.name = to }
    }
  }

  true
}

fn Model.apply(edit self, action: Action) -> Bool {
  match action {
    :edit_and_save(place, shape) => {
      _ = @work.swap_remove(place.path)
      if shape is some(drawn) { @work[place.path] = drawn }
      @save()
    }
    :forget(first, second) => @forget([first, second])
    :add(name, shape) => {
      edit file = @files.get_or_insert(name.text(), ModelFile { shape })
      if file.shape == shape { file.is_added = true }
      file.shape == shape
    }
    :remove(name) => not @holds(name.text()) and @files.swap_remove(name.text()) is not none
    :rename(from, to, may_replace) => @rename(from.text(), to.text(), may_replace)
    :set_favorite(name, is_favorite) => {
      edit file = @files.get(name.text()) else return false
      file.is_favorite = is_favorite
      true
    }
    :repack(_) => true
  }
}

// Does it for real, and returns false if it's refused.
fn Action.run(self) -> Bool {
  change_store((edit store) => match self {
    :edit_and_save(place, shape) => {
      work = io.Folder.open_to_edit("work")
      work.remove(place.path)
      if shape is some(drawn) { work.save(place.path, contents(drawn)) }
      save(edit store, "work", "")
    }
    :forget(first, second) => forget(edit store, [first, second])
    :add(name, shape) => changes.add(edit store, name.text(), contents(shape))
    :remove(name) => changes.remove(edit store, Set.of([name.text()]))
    :rename(from, to, may_replace) =>
      changes.rename(edit store, from.text(), to.text(), may_replace)
    :set_favorite(name, is_favorite) => changes.set_favorite(edit store, name.text(), is_favorite)
    :repack(steps) => repack.repack(edit store, Limits { steps, favorite_steps: 1 })
  }) catch Problem(_) {
    return false
  }

  true
}

fn Model.check(self) {
  inspect_store(store => {
    expect store.catalog.files.keys().sorted() == @files.keys().sorted()
    for name, file in @files { expect store.get(name) == contents(file.shape) }

    expect store.catalog.history.numbers() == @snapshots.keys()
    for number, versions in @snapshots {
      expect store.catalog.history.snapshot(number).versions
        == Map.of(versions, version => (version.path, version.name))

      check_out(store, number, "out")
      out = io.Folder.open_to_read("out")
      expect out.walk(enter: _ => true).count(entry => entry.stat.kind is :file) == versions.size
      for version in versions { expect out.read(version.path) == contents(version.shape) }
      io.remove_tree("out")
    }
  })
}

// Three snapshots that share versions make even a short day worth running.
const morning: List<Action> = [
  :edit_and_save(:round, 0),
  :edit_and_save(:cap, 1),
  :edit_and_save(:round, 2),
]

type Day = List<Action> where it.size <= 12

fn start() {
  create_store()
  io.make_folders("work/caps")
}

fn compare_with_model(day: List<Action>) {
  start()
  var model = Model {}
  for action in morning + day {
    expect action.run() == model.apply(action)
    model.check()
  }
}

test "every snapshot checks out, and just the right files stay, after every step" (day: Day) {
  set_time_limit(120s)
  compare_with_model(day)
}

// A random day seldom draws two names that are both stored.
test "any kind of file can be given any kind of name" {
  set_time_limit(120s)
  (liked, added) = (Name { place: :round, number: 1 }, Name { place: :twin, number: 1 })
  (cap, latest) = (Name { place: :cap, number: 2 }, Name { place: :round, number: 3 })
  next_version = Name { place: :round, number: 4 }
  names = [liked, added, cap, latest, next_version]
  compare_with_model([
    :set_favorite(liked, true),
    :add(added, 3),
    :rename(each(names), each(names), each(false, true)),
    :edit_and_save(:round, 3),
    :forget(1, 2),
    :forget(3, 3),
  ])
}

test "whichever pack is lost, forgetting and then removing what's damaged clears it" (
  day: Day,
  lost: Size,
) {
  set_time_limit(120s)
  start()
  for action in morning + day { _ = action.run() }
  packs = pack_numbers()
  if packs.is_empty() { return }
  pack.remove(open_store(), packs[lost % packs.size])

  numbers = find_damage().filter_map(found => if found is :damaged_snapshot(n) { n } else { none })
  change_store((edit store) => forget(edit store, numbers))
  names: List<Text> =
    find_damage().filter_map(found => if found is :damaged_file(name) { name } else { none })
  change_store((edit store) => changes.remove(edit store, Set.of(names)))
  expect find_damage().is_empty()
}
