// The changes that are made a file at a time, between repacks.
import sha256
import ./catalog { Design }
import ./problem { Problem }
import ./sketch { Sketch }
import ./store { Store }

// Adding the same bytes under the same name again is harmless, so that a command can be repeated.
pub fn add(edit store: Store, name: Str, contents: [u8]) {
  digest = sha256.sha256(contents)
  if store.catalog.files.get(name) is some(present) {
    if present.design.digest != digest { fail Problem.name_taken(name) }
    return
  }

  design = Design { size: contents.size, digest, sketch: Sketch(contents), is_favorite: false }
  store.put(name, design, none, contents)
}
