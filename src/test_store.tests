// Makes, changes and looks at the store in the folder `store`, for tests that don't go through
// main.
import io
import ./catalog { Catalog, Limits }
import ./pack
import ./problem { Problem }
import ./store { Store }

pub const first_limits = Limits { steps: 3, favorite_steps: 1 }

pub fn create_store() {
  store.create(io.Folder.open_or_create("store"), first_limits)
}

pub fn open_store() -> io.Folder { store.open("store") }

pub fn change_store<E>(work: fn(edit Store) fails E | Problem | io.Error) {
  store.change(open_store(), work)
}

pub fn inspect_store<T: Owned, E>(look: fn(Store) -> T fails E | Problem | io.Error) -> T {
  store.inspect(open_store(), look)
}

pub fn stored_catalog() -> Catalog { inspect_store(opened => opened.catalog) }

pub fn find_damage() -> List<Problem> { inspect_store(Store.find_damage) }

pub fn pack_numbers() -> List<Size> { pack.list(open_store()) }
