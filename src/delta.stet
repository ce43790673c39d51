// The format of a copy-and-insert difference, which rebuilds a target from a base.
//
// A difference is a series of records. Each one inserts some new bytes, and then copies some from
// the base:
//
//   varint    how many bytes to insert
//   varint    how many bytes to copy
//   varint    where in the base to copy them from
//   the rest  the bytes to insert
import leb128

// The `size` bytes at `at` in the target are the same as those at `source` in the base.
pub data Match { at: Size, source: Size, size: Size }

// Writes a difference that copies the matches, and inserts what lies between them. The last match
// has to end where the target does, so it may be empty.
pub fn encode(target: [u8], matches: [Match]) -> List<u8> {
  var delta = List<u8>(), done: Size = 0
  for found in matches {
    inserted = target[done..found.at]
    leb128.put(edit delta, u64(inserted.size))
    leb128.put(edit delta, u64(found.size))
    leb128.put(edit delta, u64(found.source))
    delta.extend(inserted)
    done = found.at + found.size
  }

  delta
}

// Rebuilds a target of `size` bytes. Returns none if the difference is malformed, reaches outside
// the base or gives another size.
pub fn apply(base: [u8], delta: [u8], size: Size) -> List<u8>? {
  var target = List<u8>(), rest = delta
  target.reserve(min(size, base.size + delta.size))
  while not rest.is_empty() {
    record = try read_record(base, rest)
    if record.inserted.size + record.copied.size > size - target.size { return none }
    target.extend(record.inserted)
    target.extend(record.copied)
    rest = record.rest
  }

  if target.size == size { target } else { none }
}

data Record { inserted: [u8], copied: [u8], rest: [u8] }

fn read_record(base: [u8], delta: [u8]) -> Record? {
  (insert_size, second) = try read_size(delta)
  (copy_size, third) = try read_size(second)
  (source, rest) = try read_size(third)
  if insert_size > rest.size or source + copy_size > base.size { return none }
  Record {
    inserted: rest[..insert_size],
    copied: base[source..source + copy_size],
    rest: rest[insert_size..],
  }
}

// Returns the number at the start of the input, and the bytes after it.
fn read_size(input: [u8]) -> (Size, [u8])? {
  var end = 0
  number = try leb128.read(input, edit end)
  (try Size.of(number), input[end..])
}
