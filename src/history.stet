// The snapshots of a working folder, and which stored files they hold.
import bytes { Bytes }
import ./problem { Problem }

// `versions` has the name of the stored file for each path in the folder.
pub data Snapshot { time: Moment, note: Text, versions: Map<Text, Text> }

pub type History {
  pub readonly snapshots: Map<Int, Snapshot> = Map(),
  pub readonly next_number: Size = 1,

  // The files that a save made and `add` hasn't named, which may go with their last snapshot.
  pub readonly disposable: Set<Text> = Set(),
}
  // No number is given to a second snapshot.
  claim every number, _ in @snapshots { number < @next_number }

pub History is Bytes

pub fn History.new() -> History { History {} }

// `made` names the versions that were stored for this snapshot.
pub fn History.record(edit self, take snapshot: Snapshot, made: Set<Text>) {
  @snapshots[@next_number] = snapshot
  @next_number += 1
  @disposable.add_all(made)
}

// Lets a version outlast its snapshots.
pub fn History.keep(edit self, name: Str) { _ = @disposable.swap_remove(name) }

// Returns the disposable files that no snapshot holds any more.
pub fn History.forget(edit self, numbers: [Int]) -> List<Text> {
  for number in numbers { _ = @snapshot(number) }
  @snapshots.retain((number, _) => not numbers.has(number))

  held = @held_versions()
  released = @disposable.keys().filter(name => not held.has(name))
  @disposable.retain(name => held.has(name))
  released
}

pub fn History.snapshot(self, number: Int) -> read Snapshot {
  @snapshots.get(number) else fail Problem.no_such_snapshot(number)
}

pub fn History.numbers(self) -> List<Int> { @snapshots.keys().sorted() }

// Returns the latest snapshot's versions, of which there are none before the first save.
pub fn History.latest_versions(self) -> Map<Text, Text> {
  number = @numbers().last() else return Map()
  @snapshots[number].versions
}

// Returns the numbers of the snapshots that hold any of these files, oldest first.
pub fn History.holders(self, names: Set<Text>) -> List<Int> {
  @numbers().filter(number => @snapshots[number].versions.any((_, name) => names.has(name)))
}

pub fn History.held_versions(self) -> Set<Text> {
  var held = Set<Text>()
  for _, snapshot in @snapshots {
    for _, name in snapshot.versions { held.add(name) }
  }

  held
}

pub spec fn History.holds(self, name: Str) -> Bool {
  any _, snapshot in @snapshots {
    any _, version in snapshot.versions { version == name }
  }
}
