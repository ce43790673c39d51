import ./samples { Edit, noise }

// Returns the size of the difference, after checking that it rebuilds the target.
fn measure(base: [u8], target: [u8]) -> Size {
  difference = Differ(base).difference(target)
  expect delta.apply(base, difference, target.size) == target
  difference.size
}

test "any target is rebuilt from any base" (base: List<u8>, target: List<u8>) {
  _ = measure(base, target)
}

type Piece = copied(at: u8, size: u8) | inserted(List<u8>)

test "a target that's spliced from its base costs little more than what's new" (
  pieces: List<Piece>,
) {
  base = noise(1, 10_000)
  var target = List<u8>(), allowance = 0
  for piece in pieces {
    match piece {
      :copied(at, size) => target.extend(base[Int(at) * 23..][..3000 + Int(size)])
      :inserted(fresh) => {
        target.extend(fresh)
        allowance += fresh.size
      }
    }
  }

  expect measure(base, target) <= allowance + 8 * pieces.size
}

test "one edit costs at most its new bytes plus 100" (drawn: Edit) {
  expect measure(drawn.base(), drawn.target()) <= drawn.new_bytes().size + 100
}

test "an identical file, an empty one and a run of zeros cost a few bytes" {
  expect measure(noise(1, 50_000), noise(1, 50_000)) == 5
  expect measure(noise(1, 100), []) == 0
  expect measure(List.filled(50_000, u8(0)), List.filled(120_000, u8(0))) == 15
}

test "numbers that are overwritten in place are found between short matches" {
  base = noise(1, 12_000)
  var target = copy base
  for at in 0..6000 by 12 { target[at] ^= 1 }
  expect measure(base, target) <= 500 * 5
}

test "a match is found again after a long stretch of new bytes" {
  base = noise(1, 20_000)
  fresh = noise(2, 9000 + each(0..16))
  expect measure(base, concat([fresh, base[777..]])) <= fresh.size + 8
}

test "the search doesn't skip over a long match, wherever it is in the base" {
  base = noise(1, 10_000)
  for start in 0..7000 by 23 {
    for gap in [557, 1000, 3000] {
      expect measure(base, List.filled(gap, u8(0)) + base[start..][..3000]) <= gap + 8
    }
  }
}

// Vertices of one size, which only differ in four bytes, after a header of this size.
fn mesh(header_size: Size, vertex_size: Size, vertices: [Int]) -> List<u8> {
  var contents = noise(-1, header_size)
  for vertex in vertices { contents += noise(vertex, 4) + noise(-2, vertex_size - 4) }
  contents
}

test "one more vertex doesn't make all those after it look changed" {
  vertices = List.filled_by(2000, i => i)
  expect measure(mesh(4, 32, vertices), mesh(4, 32, [2000] + vertices)) <= 500
}

test "whatever a mesh's layout, adding or dropping a vertex costs a small part of those after it" {
  (header_size, vertex_size) = (each(0..16), each(12, 16, 17, 24, 28, 32, 34, 48, 50, 64, 80, 128))
  longer = mesh(header_size, vertex_size, List.filled_by(2000, i => i))
  at = header_size + 10 * vertex_size
  shorter = longer[..at] + longer[at + vertex_size..]

  // Patching every vertex would take about 17,000 bytes.
  expect measure(shorter, longer) <= 1700 and measure(longer, shorter) <= 1700
}

test "an unrelated file costs more as a difference than whole" {
  expect measure(noise(1, 5000), noise(2, 5000)) > 5000
}
