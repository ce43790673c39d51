// The catalog's file: what it holds, and how it's read and written.
part of store

const catalog_name = "catalog"

// The catalog file holds this, and then a seal like a pack's. Packs from `next_pack` on have never
// been part of the store, so their numbers are free.
data Saved { catalog: Catalog, next_pack: Size, seals: Seals = Map() }

// The seal of each pack that the store has ever had, since other stores use the same numbers.
// Earlier releases didn't record these.
type Seals = Map<Size, List<u8>>

Saved is Bytes { is_saved = true }

fn load(folder: io.Folder) -> Store {
  claim if succeeds {
    result.folder == folder and any io.Folder.read(_, name, _) returned sealed {
      name == catalog_name and decode(sealed) == result.saved()
    }
  }

  sealed = folder.read(catalog_name) catch io.Error { reason: :missing, .. } {
    fail Problem.not_a_store(folder.name)
  }

  saved = decode(sealed) else fail Problem.damaged_catalog
  Store {
    folder,
    catalog: saved.catalog,
    next_pack: saved.next_pack,
    seals: saved.seals,
    draft_number: saved.next_pack,
  }
}

// Writes the catalog without a draft, which is only safe if it lists no new pack.
fn write_catalog(store: Store) {
  claim before io.Folder.save(_, name, sealed) {
    name == catalog_name and decode(sealed) == store.saved()
  }

  store.folder.save(catalog_name, encode(store.saved()))
}

fn Store.saved(self) -> Saved {
  claim identical(result.catalog, @catalog) and result.next_pack == @next_pack
  claim identical(result.seals, @seals)

  Saved { catalog: @catalog, next_pack: @next_pack, seals: @seals }
}

fn encode(saved: Saved) -> List<u8> {
  claim decode(result) == saved

  encoded = bytes.encode(saved)
  concat([encoded, sha256.sha256(encoded)])
}

// Returns none if the seal is broken, or the catalog breaks one of its rules.
fn decode(sealed: [u8]) -> Saved? {
  end = try Size.of(sealed.size - seal_size)
  if sha256.sha256(sealed[..end]) != sealed[end..] { return none }
  bytes.try_decode<Saved>(sealed[..end])
}
