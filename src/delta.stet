// The format of a copy-and-insert difference, which rebuilds a target from a base.
//
// A difference is a series of records. Each one inserts some new bytes, and then copies some from
// the base:
//
//   varint    how many bytes to insert
//   varint    how many bytes to copy
//   varint    where in the base to copy them from
//   the rest  the bytes to insert
import leb128

// The `size` bytes at `at` in the target are the same as those at `source` in the base.
pub data Match { at: Size, source: Size, size: Size }

// Writes a difference that copies the matches, and inserts what lies between them. The last match
// has to end where the target does, so it may be empty.
pub fn encode(target: [u8], matches: [Match]) -> List<u8> {
  proved require are_in_order(matches, 0, target.size)
  claim result == encoding(target, matches, 0)

  var delta = List<u8>(), done: Size = 0
  for found in matches {
    inserted = target[done..found.at]
    leb128.put(edit delta, u64(inserted.size))
    leb128.put(edit delta, u64(found.size))
    leb128.put(edit delta, u64(found.source))
    delta.extend(inserted)
    done = found.at + found.size
  }

  delta
}

// Rebuilds a target of `size` bytes. Returns none if the difference is malformed, reaches outside
// the base or gives another size.
pub fn apply(base: [u8], delta: [u8], size: Size) -> List<u8>? {
  claim if result is some(rebuilt) { rebuilt.size == size }
  claim if meaning(base, delta) is some(meant) and meant.size == size { result == meant }

  var target = List<u8>(), rest = delta
  target.reserve(min(size, base.size + delta.size))
  while not rest.is_empty() {
    invariant if meaning(base, delta) is some(meant) {
      meaning(base, rest) is some(remaining) and target + remaining == meant
    }

    record = try read_record(base, rest)
    if record.inserted.size + record.copied.size > size - target.size { return none }
    target.extend(record.inserted)
    target.extend(record.copied)
    rest = record.rest
  }

  if target.size == size { target } else { none }
}

data Record { inserted: [u8], copied: [u8], rest: [u8] }

fn read_record(base: [u8], delta: [u8]) -> Record? {
  (insert_size, second) = try read_size(delta)
  (copy_size, third) = try read_size(second)
  (source, rest) = try read_size(third)
  if insert_size > rest.size or source + copy_size > base.size { return none }
  Record {
    inserted: rest[..insert_size],
    copied: base[source..source + copy_size],
    rest: rest[insert_size..],
  }
}

// Returns the number at the start of the input, and the bytes after it.
fn read_size(input: [u8]) -> (Size, [u8])? {
  claim (result is not none) == has_size(input)
  claim if result is some((size, rest)) {
    size == leb128.first(input) and rest == after_size(input)
  }

  var end = 0
  number = try leb128.read(input, edit end)
  (try Size.of(number), input[end..])
}

// The rest of this file is only for the proofs.

spec fn has_size(input: [u8]) -> Bool {
  leb128.end(input, 0) > 0 and leb128.first(input) <= 1 << 56
}

spec fn after_size(input: [u8]) -> [u8] { input[leb128.end(input, 0)..] }

// The target that a difference stands for, or none if it's malformed.
pub spec fn meaning(base: [u8], delta: [u8]) -> List<u8>? {
  decreases delta.size

  if delta.size == 0 { return some([]) }
  second = after_size(delta)
  third = after_size(second)
  rest = after_size(third)
  if not (has_size(delta) and has_size(second) and has_size(third)) { return none }

  insert_size = Int(leb128.first(delta))
  copy_size = Int(leb128.first(second))
  source = Int(leb128.first(third))
  if insert_size > rest.size or source + copy_size > base.size { return none }
  later = try meaning(base, rest[insert_size..])
  rest[..insert_size] + base[source..source + copy_size] + later
}

// The records for the part of the target from `done` on.
pub spec fn encoding(target: [u8], matches: [Match], done: Int) -> List<u8> {
  found = matches.first() else return []
  if not 0 <= done <= found.at <= target.size { return [] }
  leb128.encoding(found.at - done)
    + leb128.encoding(found.size)
    + leb128.encoding(found.source)
    + target[done..found.at]
    + encoding(target, matches[1..], found.at + found.size)
}

// Whether the matches lie between `done` and `end`, without overlapping.
pub spec fn are_in_order(matches: [Match], done: Int, end: Int) -> Bool {
  found = matches.first() else return true
  done <= found.at
    and found.at + found.size <= end
    and are_in_order(matches[1..], found.at + found.size, end)
}

pub spec fn is_true(found: Match, base: [u8], target: [u8]) -> Bool {
  found.at + found.size <= target.size
    and found.source + found.size <= base.size
    and base[found.source..found.source + found.size] == target[found.at..found.at + found.size]
}

// Whether the matches are all true, and follow one another from `done` to `end`.
pub spec fn covers(matches: [Match], base: [u8], target: [u8], done: Int, end: Int) -> Bool {
  claim if result { are_in_order(matches, done, target.size) }

  found = matches.first() else return done == end
  done <= found.at
    and is_true(found, base, target)
    and covers(matches[1..], base, target, found.at + found.size, end)
}

pub proof fn covers_more(
  matches: [Match],
  base: [u8],
  target: [u8],
  done: Int,
  end: Int,
  next: Match,
) {
  require covers(matches, base, target, done, end), end <= next.at, is_true(next, base, target)
  claim covers(matches + [next], base, target, done, next.at + next.size)

  if matches.first() is some(found) {
    covers_more(matches[1..], base, target, found.at + found.size, end, next)
  }
}

proof fn size_reads_back(size: Size, rest: [u8]) {
  spec input = leb128.encoding(size) + rest
  claim has_size(input) and leb128.first(input) == size and after_size(input) == rest
}

pub proof fn encoding_means_target(matches: [Match], base: [u8], target: [u8], done: Int) {
  require 0 <= done <= target.size, covers(matches, base, target, done, target.size)
  claim meaning(base, encoding(target, matches, done)) == target[done..]

  if matches.first() is some(found) {
    rest = target[done..found.at] + encoding(target, matches[1..], found.at + found.size)
    third = leb128.encoding(found.source) + rest
    second = leb128.encoding(found.size) + third
    size_reads_back(found.at - done, second)
    size_reads_back(found.size, third)
    size_reads_back(found.source, rest)
    encoding_means_target(matches[1..], base, target, found.at + found.size)
  }
}
