// The snapshots of a working folder, and which stored files they hold.
import bytes { Bytes }
import ./problem { Problem }

// `versions` has the name of the stored file for each path in the folder.
pub data Snapshot { time: Moment, note: Text, versions: Map<Text, Text> }

fn Snapshot.add_versions_to(self, edit names: Set<Text>) {
  claim every name: Text {
    names.has(name) == ((old names).has(name) or any _, version in @versions { version == name })
  }

  names.extend(@versions.values())
}

fn Snapshot.rename(edit self, from: Str, to: Str) {
  claim @is_renamed(old self, from, to)

  for _, edit name in @versions {
    if name == from { name = to }
  }
}

pub type History {
  pub readonly snapshots: Map<Int, Snapshot> = Map(),
  pub readonly next_number: Size = 1,

  // The files that a save made, and that haven't been added or renamed since. These may go with
  // their last snapshot.
  pub readonly disposable: Set<Text> = Set(),
}
  // No number is given to a second snapshot.
  claim every number, _ in @snapshots { number < @next_number }

pub History is Bytes

pub fn History.new() -> History { History {} }

// `made` names the versions that were stored for this snapshot.
pub fn History.record(edit self, take snapshot: Snapshot, made: Set<Text>) {
  claim @next_number == old @next_number + 1 and not (old @snapshots).has(old @next_number)

  @snapshots[@next_number] = snapshot
  @next_number += 1
  @disposable.add_all(made)
}

// Lets a version outlast its snapshots.
pub fn History.keep(edit self, name: Str) { _ = @disposable.swap_remove(name) }

// The snapshots go on holding a version under its new name, and from now on it outlasts them.
pub fn History.rename(edit self, from: Str, to: Str) {
  proved require from != to
  claim renames_just(from, to, old self, self)

  for _, edit snapshot in @snapshots { snapshot.rename(from, to) }
  @keep(from)
  @keep(to)
}

// Returns the disposable files that no snapshot holds any more.
pub fn History.forget(edit self, numbers: [Int]) -> List<Text> {
  claim succeeds == every number in numbers { (old @snapshots).has(number) }
  claim if succeeds { forgets_just(numbers, old self, self) }
  claim if succeeds {
    every name: Text {
      result.has(name) == ((old @disposable).has(name) and not @holds(name))
    }
  }

  for number in numbers { _ = @snapshot(number) }
  @snapshots.retain((number, _) => not numbers.has(number))

  held = @held_versions()
  released = @disposable.keys().filter(name => not held.has(name))
  @disposable.retain(name => held.has(name))
  released
}

pub fn History.snapshot(self, number: Int) -> read Snapshot {
  @snapshots.get(number) else fail Problem.no_such_snapshot(number)
}

pub fn History.numbers(self) -> List<Int> { @snapshots.keys().sorted() }

// Returns the latest snapshot's versions, of which there are none before the first save.
pub fn History.latest_versions(self) -> Map<Text, Text> {
  number = @numbers().last() else return Map()
  @snapshots[number].versions
}

// Returns the numbers of the snapshots that hold any of these files, oldest first.
pub fn History.holders(self, names: Set<Text>) -> List<Int> {
  @numbers().filter(number => @snapshots[number].versions.any((_, name) => names.has(name)))
}

pub fn History.held_versions(self) -> Set<Text> {
  claim every name: Text { result.has(name) == @holds(name) }

  var held = Set<Text>()
  for _, snapshot in @snapshots {
    invariant every name in held { @holds(name) }
    invariant every number, done in @snapshots {
      _rest.has(number) or every _, name in done.versions { held.has(name) }
    }

    snapshot.add_versions_to(edit held)
  }

  held
}

pub spec fn History.holds(self, name: Str) -> Bool {
  any _, snapshot in @snapshots {
    any _, version in snapshot.versions { version == name }
  }
}

// Whether these snapshots have gone, the others are as they were, and no number has been freed.
pub spec fn forgets_just(numbers: [Int], before: History, after: History) -> Bool {
  after.next_number == before.next_number
    and (every name in after.disposable { before.disposable.has(name) })
    and every number: Int {
      if numbers.has(number) {
        not after.snapshots.has(number)
      } else {
        identical(after.snapshots.get(number), before.snapshots.get(number))
      }
    }
}

// Whether the snapshots are as they were, apart from this one name. A file that has moved is no
// longer disposable, and nor is whatever takes its old name. The others are as they were.
pub spec fn renames_just(from: Str, to: Str, before: History, after: History) -> Bool {
  after.next_number == before.next_number
    and (every number, _ in after.snapshots { before.snapshots.has(number) })
    and (every number, was in before.snapshots {
      after.snapshots.get(number) is some(now) and now.is_renamed(was, from, to)
    })
    and every name: Text {
      if from != to and (name == from or name == to) {
        not after.disposable.has(name)
      } else {
        after.disposable.has(name) == before.disposable.has(name)
      }
    }
}

spec fn Snapshot.is_renamed(self, was: Snapshot, from: Str, to: Str) -> Bool {
  @time == was.time and @note == was.note and every path: Text {
    if was.versions.get(path) == from {
      @versions.get(path) == to
    } else {
      @versions.get(path) == was.versions.get(path)
    }
  }
}

// Whether there's one more snapshot, with the next number, and the others are as they were.
pub spec fn records_one(before: History, after: History) -> Bool {
  after.next_number == before.next_number + 1
    and after.snapshots.has(before.next_number)
    and every number: Int {
      number == before.next_number
        or identical(after.snapshots.get(number), before.snapshots.get(number))
    }
}
