// Writes files into new packs, during a change.
part of store

// Stores one file in a pack of its own. The payload is its difference from the base, if it has one.
pub fn Store.put(edit self, name: Str, design: Design, base: Text?, payload: [u8]) {
  proved require @catalog.allows(name, design, base, payload.size)
  proved require @catalog.rebuilds(design, base, payload)
  claim if succeeds {
    @catalog.files.get(name) is some(entry) and entry.design == design and entry.base == base
  }

  claim @catalog.design_of(name) == design
    or @catalog.design_of(name) == (old @catalog).design_of(name)
  claim every other: Text {
    other == name or @catalog.files.get(other) == (old @catalog.files).get(other)
  }

  @write_pack((edit writer, edit catalog) => {
    append_file(edit writer, edit catalog, name, design, base, payload)
  })
}

// Writes a new pack, which is kept if the catalog refers to it when the change ends.
pub fn Store.write_pack<E>(edit self, fill: fn(edit pack.Writer, edit Catalog) fails E | io.Error) {
  (folder, number) = (@folder, @next_pack)
  draft = draft_name(@draft_number)
  @next_pack += 1
  pack.write(
    folder,
    number,
    seal => record_seal(folder, draft, seal),
    (edit writer) => fill(edit writer, edit @catalog),
  )
}

// Appends a file's payload to a pack, and lists it in the catalog.
pub fn append_file(
  edit writer: pack.Writer,
  edit catalog: Catalog,
  name: Str,
  design: Design,
  base: Text?,
  payload: [u8],
) {
  proved require catalog.allows(name, design, base, payload.size)
  proved require catalog.rebuilds(design, base, payload)
  claim if succeeds {
    catalog.files.get(name) is some(entry)
      and entry.design == design
      and entry.base == base
      and entry.depth
        == (if base is some(base_name) { (old catalog.files)[base_name].depth + 1 } else { 0 })
      and last pack.Writer.append(_, payload) returned extent
      and entry.extent == extent
  } else {
    identical(catalog, old catalog)
  }

  claim every other: Text {
    other == name or catalog.files.get(other) == (old catalog.files).get(other)
  }

  extent = writer.append(payload)
  catalog.put(name, Entry { design, base, extent, depth: catalog.depth_below(base) })
}
