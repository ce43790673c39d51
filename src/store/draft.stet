// The draft of the next catalog, which a change keeps from its start until it's saved.
//
// A pack that's newer than the catalog may be a killed change's, or someone may have put an older
// catalog back, even with a draft. To tell which, the draft records each pack's seal while the pack
// is still staged. From then on, the folder has that pack, staged or not, for as long as the draft.
part of store

fn begin_draft(store: Store) -> Text {
  // A rename would replace even a catalog that its owner has made read-only.
  _ = store.folder.open_to_write(catalog_name, create: false)

  draft = draft_name(store.draft_number)
  _ = store.folder.create_new(draft, replacing: catalog_name)
  store.folder.sync()  // No pack may survive a power cut that its draft doesn't.
  draft
}

fn record_seal(folder: io.Folder, draft: Str, seal: [u8]) {
  file = folder.open_to_write(draft, create: false)
  file.add(seal)
  file.sync()
}

// One rename saves the change and ends its draft, so no draft is left to list a saved pack.
fn commit(draft: Str, store: Store) {
  // What replaces the catalog has been synced, and reads back as this store's.
  claim before io.Folder.rename(_, from) {
    io.Folder.sync(_, "") returned _
      and last io.Folder.save(_, name, sealed, _, true) returned _
      and name == from
      and decode(sealed) == store.saved()
  }

  claim if succeeds { io.Folder.rename(_, draft, catalog_name, true) returned _ }

  store.folder.save(draft, encode(store.saved()))
  store.folder.sync()  // The new packs' names have to last if the catalog does.
  store.folder.rename(draft, catalog_name)
}

// A draft is its packs' seals end to end, from `first_pack` on, until `commit` makes it a catalog.
fn seals_in_draft(draft: [u8], first_pack: Size) -> Map<Int, List<u8>> {
  var seals = Map<Int, List<u8>>()
  if decode(draft) is some(saved) {
    for number, seal in saved.seals { seals[number] = seal }
  } else {
    for i in 0..draft.size / seal_size {
      seals[first_pack + i] = draft[i * seal_size..][..seal_size]
    }
  }

  seals
}

fn list_drafts(folder: io.Folder) -> List<Size> {
  folder.list_names().filter_map(name => {
    digits = try name.strip_prefix("catalog.draft-")
    Size.of(try digits.parse_digits(10))
  })
}

fn draft_name(number: Size) -> Text { "catalog.draft-{number}" }
