// Finds what a target shares with a base, and writes the difference between them.
import ./delta { Match }

// The index knows a block of the base by this many bytes at its start.
const window = 16

// A shorter match would cost about as much to describe as to insert.
const min_match = 8

// A base with more blocks than this gets longer ones, which keeps its index within 32 MiB.
const max_blocks = 1 << 21

// The index also has one window that starts anywhere, for this many blocks.
const blocks_per_extra = 4

// The most bytes that the search passes over at a time, in a stretch where nothing matches.
const max_skip = 31

// The most that one edit may cost, beyond its new bytes.
pub const max_edit_overhead = 100

// A base with an index of its blocks, which can be compared with any number of targets.
pub type Differ { pub readonly base: [u8], slots: List<Size> }
  claim not @slots.is_empty()

pub fn Differ.new(base: [u8]) -> Differ {
  var block_size = window
  while base.size / block_size > max_blocks { block_size *= 2 }
  var slots = List<Size>.filled(2 * (base.size / block_size) + 1, 0)

  // Blocks can all start at the same places in a mesh's vertices, and a search that's lined up with
  // the wrong vertices may always pass over those. So extra windows fill slots that no block takes.
  span = blocks_per_extra * block_size
  for extra in 0..base.size / span {
    at = extra * span + scatter(extra, span)
    if at + window <= base.size { slots[slot_of(base, at, slots.size)] = at }
  }

  // Going backward leaves the first of several equal blocks, which has the longest run after it.
  for block in reverse 0..base.size / block_size {
    at = block * block_size
    slots[slot_of(base, at, slots.size)] = at
  }

  Differ { base, slots }
}

// Returns a difference that rebuilds the target from the base.
pub fn Differ.difference(self, target: [u8]) -> List<u8> {
  claim delta.apply(@base, result, target.size) == target
  claim delta.meaning(@base, result) == target

  // If the target only has one stretch that isn't the base's, it costs that stretch and 100 bytes.
  claim every head: Size {
    every tail: Size {
      if keeps_ends(@base, target, head, tail) { result.size <= target.size - head - tail + 100 }
    }
  }

  matches = @matches(target)
  proof delta.encoding_means_target(matches, @base, target, 0)
  searched = delta.encode(target, matches)

  // Where the contents repeat, the search can line up with the wrong copy of them, time after time.
  (head, tail) = shared_ends(@base, target)
  if searched.size <= target.size - head - tail + max_edit_overhead { return searched }
  replace_middle(@base, target, head, tail)
}

// Returns how many bytes are the same at the start, and how many others at the end.
fn shared_ends(base: [u8], target: [u8]) -> (Size, Size) {
  claim keeps_ends(base, target, result.0, result.1)
  claim every head: Size {
    every tail: Size {
      if keeps_ends(base, target, head, tail) { head + tail <= result.0 + result.1 }
    }
  }

  start = base.common_prefix(target).size
  (start, base[start..].common_suffix(target[start..]).size)
}

// Returns a difference that copies the base's two ends, and inserts all that's between them.
fn replace_middle(base: [u8], target: [u8], head: Size, tail: Size) -> List<u8> {
  proved require keeps_ends(base, target, head, tail)
  claim delta.meaning(base, result) == target
  claim result.size <= target.size - head - tail + max_edit_overhead

  matches = [
    Match { at: 0, source: 0, size: head },
    Match { at: target.size - tail, source: base.size - tail, size: tail },
  ]

  proof delta.encoding_means_target(matches, base, target, 0)
  delta.encode(target, matches)
}

// Whether the target keeps this many of the base's first bytes, and this many others at its end.
spec fn keeps_ends(base: [u8], target: [u8], head: Size, tail: Size) -> Bool {
  head + tail <= min(base.size, target.size)
    and base[..head] == target[..head]
    and base[base.size - tail..] == target[target.size - tail..]
}

fn Differ.matches(self, target: [u8]) -> List<Match> {
  claim delta.covers(result, @base, target, 0, target.size)

  var matches = List<Match>(), last = Match { at: 0, source: 0, size: 0 }, at: Size = 0
  while at + window <= target.size {
    // The matches so far are true and in order, whatever the index proposed.
    invariant delta.covers(matches, @base, target, 0, last.at + last.size)

    done = last.at + last.size

    // Moving a vertex overwrites numbers in place, so first try carrying on from the last match.
    var found = grow_match(@base, last.source + (at - last.at), target, at, done)
    if found.size < min_match {
      found = grow_match(@base, @slots[slot_of(target, at, @slots.size)], target, at, done)
    }

    if found.size >= min_match {
      proof delta.covers_more(matches, @base, target, 0, done, found)
      matches.push(found)
      last = found
      at = found.at + found.size
    } else {
      // The skip is odd, so that it still lands on the start of some block of a long match.
      at += min((at - done) / 64, max_skip) | 1
    }
  }

  if last.at + last.size < target.size {
    ending = Match { at: target.size, source: 0, size: 0 }
    proof delta.covers_more(matches, @base, target, 0, last.at + last.size, ending)
    matches.push(ending)
  }

  matches
}

// Returns the longest match that lines `source` up with `at`, and starts no earlier than `done`.
fn grow_match(base: [u8], source: Size, target: [u8], at: Size, done: Size) -> Match {
  require done <= at < target.size
  claim done <= result.at and delta.is_true(result, base, target)

  if source >= base.size or base[source] != target[at] { return Match { at, source: 0, size: 0 } }
  before = base[..source].common_suffix(target[done..at]).size
  after = base[source..].common_prefix(target[at..]).size
  Match { at: at - before, source: source - before, size: before + after }
}

fn slot_of(contents: [u8], at: Size, slot_count: Size) -> Size {
  proved require at + window <= contents.size

  hash = contents.load_le64(at) *% 0x9e37_79b9_7f4a_7c15
    +% contents.load_le64(at + 8) *% 0xc2b2_ae3d_27d4_eb4f
  Size(hash.mul_high(u64(slot_count)))
}

// Spreads 0, 1, 2 and so on evenly over the numbers below `limit`, in an order that doesn't repeat.
fn scatter(index: Size, limit: Size) -> Size {
  Size((u64(index) *% 0x9e37_79b9_7f4a_7c15).mul_high(u64(limit)))
}
