// Rebuilds files from the packs, and checks each against its digest.
part of store

// Rebuilds a file from the whole copy at its root.
pub fn Store.get(self, name: Str) -> List<u8> {
  claim if succeeds {
    @catalog.files.get(name) is some(entry) and entry.design.describes(result)
  }

  design = @entry(name).design
  var contents = List<u8>()
  for link in reverse @catalog.chain(name) {
    contents = @unpack(link, contents) else fail Problem.damaged_file(name)
  }

  refuse_wrong_bytes(name, design, contents)
  contents
}

// Like `get`, for a difference whose base has already been rebuilt.
pub fn Store.get_from_base(self, name: Str, base_contents: [u8]) -> List<u8> {
  claim if succeeds {
    @catalog.files.get(name) is some(entry) and entry.design.describes(result)
  }

  entry = @entry(name)
  contents = @unpack(entry, base_contents) else fail Problem.damaged_file(name)
  refuse_wrong_bytes(name, entry.design, contents)
  contents
}

pub fn Store.get_if_intact(self, name: Str) -> List<u8>? {
  @get(name) catch Problem(:damaged_file(_)) { return none }
}

// Reads a whole copy, or applies a difference to its base's contents. Returns none if the pack
// doesn't have it, or it doesn't apply.
fn Store.unpack(self, entry: Entry, base_contents: [u8]) -> List<u8>? {
  claim if succeeds and result is some(contents) {
    contents.size == if entry.base is none { entry.extent.size } else { entry.design.size }
  }

  payload = try pack.read(@folder, entry.extent)
  if entry.base is none { return payload }
  delta.apply(base_contents, payload, entry.design.size)
}

fn refuse_wrong_bytes(name: Str, design: Design, contents: [u8]) {
  claim succeeds == (sha256.sha256(contents) == design.digest)

  if sha256.sha256(contents) != design.digest { fail Problem.damaged_file(name) }
}
