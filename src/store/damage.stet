// Finds damage, and packs that don't belong with the catalog.
part of store

// Checks every pack's seal and rebuilds every file, and returns all that's wrong.
pub fn Store.find_damage(self) -> List<Problem> {
  // A store only passes if every pack in use was found to be intact.
  claim if succeeds and result.is_empty() {
    every _, entry in @catalog.files { was_found_intact(@folder, entry.extent.pack) }
  }

  claim if succeeds { found_no_later_pack(self) }

  refuse_foreign_packs(self)
  if unsaved_packs(self).is_empty() { refuse_newer_packs(self) }
  var damage = List<Problem>()
  numbers = @catalog.packs().keys().sorted()
  for done, number in numbers {
    invariant if damage.is_empty() {
      every i in 0..done { was_found_intact(@folder, numbers[i]) }
    }

    if not pack.is_intact(@folder, number) { damage.push(:damaged_pack(pack.file_name(number))) }
  }

  prove every _, entry in @catalog.files { numbers.has(entry.extent.pack) }
  names = @catalog.files.keys().sorted()
  var damaged_names = Set<Text>()
  for i, is_intact in cores.map(names, name => @get_if_intact(name) is not none) {
    if not is_intact { damaged_names.add(names[i]) }
  }

  for name in damaged_names { damage.push(:damaged_file(name)) }
  for number in @catalog.history.holders(damaged_names) { damage.push(:damaged_snapshot(number)) }
  damage
}

// A pack whose seal is broken is only damaged, and has to stay open to mending.
fn refuse_foreign_packs(store: Store) {
  claim if succeeds { found_no_foreign_pack(store) }

  var foreign = List<Text>()
  for number, seal in store.seals {
    if pack.read_seal(store.folder, number) != seal and pack.is_intact(store.folder, number) {
      foreign.push(pack.file_name(number))
    }
  }

  if not foreign.is_empty() { fail Problem.foreign_packs(foreign) }
}

fn refuse_newer_packs(store: Store) {
  newer = pack.list(store.folder).filter(number => number >= store.next_pack)
  if not newer.is_empty() { fail Problem.stale_catalog(newer.map(pack.file_name)) }
}

spec fn was_found_intact(folder: io.Folder, number: Size) -> Bool {
  any pack.is_intact(searched, checked) returned true { searched == folder and checked == number }
}

spec fn found_no_foreign_pack(store: Store) -> Bool {
  every number, seal in store.seals {
    (any pack.read_seal(_, checked) returned found { checked == number and found == seal })
      or any pack.is_intact(_, checked) returned false { checked == number }
  }
}
