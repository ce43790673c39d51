// Which base a file is given when it's added or saved, loses its base or becomes a favorite.
import server/scenarios { write_file }
import ../samples { bottle, noise, stl, voxel_bottle }
import ./helpers { contents_of, ok, retrieved, save_work, shape, stored_entries, with_store }

fn stored_size(name: Str) -> Size { stored_entries()[name].extent.size }

// Finding a relative

test "a variant is stored against its nearest relative, and a stranger is kept whole"
    with scenarios {
  with_store(() => {
    _ = ok("add round capped sloped square")
    expect shape() == "capped<round round sloped<capped square"
    expect retrieved("sloped") == contents_of("sloped")
  })
}

test "three bytes more or fewer in a voxel bottle cost little" with scenarios {
  base = voxel_bottle()
  (at, removed, inserted) = each((0, 0, "abc"), (500_000, 0, "abc"), (0, 3, ""))
  with_store(() => {
    write_file("voxels", base)
    write_file("variant", concat([base[..at], inserted, base[at + removed..]]))
    _ = ok("add voxels variant")
    expect stored_size("variant") <= inserted.size + 100
    expect retrieved("variant") == contents_of("variant")
  })
}

test "a solid block is still a base once it's engraved" with scenarios {
  block = List.filled(50_000, u8(1))
  with_store(() => {
    write_file("block", block)
    write_file("engraved", concat([block[..1000], noise(1, 5000), block[1000..]]))
    _ = ok("add round block square engraved")
    expect stored_size("engraved") <= 5100
    _ = ok("repack")
    expect stored_size("block") + stored_size("engraved") <= 55_100
  })
}

test "a shared header doesn't make a stranger a base" with scenarios {
  with_store(() => {
    for seed, name in ["vial", "flask"] {
      write_file(name, concat(["#".repeat(300), noise(seed, 50_000)]))
    }

    _ = ok("add vial flask")
    expect shape() == "flask vial"
  })
}

// Each of these starts and ends with a different run of ones, but they all have the same samples.
fn lookalike(number: Int) -> List<u8> {
  ones = List.filled(100 + 50 * number, u8(1))
  concat([ones, noise(1, 2000), ones])
}

test "a changed file is measured against its latest version, which sampling would miss"
    with scenarios {
  with_store("--max-steps 9", () => {
    for number in 0..5 { write_file("work/{number}", lookalike(number)) }
    _ = save_work()
    write_file("work/4", lookalike(4)[1..])
    _ = save_work()
    expect shape().ends_with("4@2<4@1")

    // The search alone stops at the first four.
    write_file("other", lookalike(4)[2..])
    _ = ok("add other")
    expect not shape().contains("other<4@")
  })
}

// The limit on steps

test "a relative that's too deep is passed over" with scenarios {
  (limit, expected) = each((1, "capped<round round sloped<round"), (0, "capped round sloped"))
  with_store("--max-steps {limit}", () => {
    _ = ok("add round capped sloped")
    expect shape() == expected
  })
}

test "a changed file's latest version is passed over if it's too deep" with scenarios {
  with_store("--max-steps 1", () => {
    for name in ["round", "capped", "sloped"] {
      write_file("work/a", contents_of(name))
      _ = save_work()
    }

    expect shape() == "a@1 a@2<a@1 a@3<a@1"
  })
}

test "files that were based on a removed one find another base, or become whole" with scenarios {
  (removed, expected) = each(
    ("capped", "round sloped<round"),
    ("round", "capped sloped<capped"),
    ("round capped round", "sloped"),
  )

  with_store(() => {
    _ = ok("add round capped sloped")
    _ = ok("remove {removed}")
    expect shape() == expected
    expect retrieved("sloped") == contents_of("sloped")
  })
}

test "a new favorite moves as near to a root as its limit asks" with scenarios {
  (limit, place) = each((2, "sloped<capped"), (1, "sloped<round"), (0, "sloped"))
  with_store("--favorite-steps {limit}", () => {
    _ = ok("add round capped sloped")
    _ = ok("favorite sloped")
    expect shape() == "capped<round round {place}"
    expect retrieved("sloped") == contents_of("sloped")
    expect ok("report").contains("sloped *")
    _ = ok("unfavorite sloped")
    expect not ok("report").contains("sloped *")
  })
}

// The limit on a base's size

test "a small part comes back without the large model beside it, whatever that's called"
    with scenarios {
  large = each("bottle", "zbottle")
  with_store(() => {
    write_file("work/{large}", stl(0, 200_000))
    for part in 1..=5 { write_file("work/parts/{part}", stl(part, 500)) }
    _ = save_work()
    if each(false, true) { _ = ok("repack") }
    expect not shape().contains("<{large}")
  })
}

test "a file is based on one of four times its size, but no larger, even its latest version"
    with scenarios {
  (size, expected) = each((600, "a@1 a@2<a@1"), (599, "a@1 a@2"))
  with_store(() => {
    for contents in [bottle(1), copy bottle(1)[..size]] {
      write_file("work/a", contents)
      _ = save_work()
    }

    expect shape() == expected
  })
}

test "large files don't crowd out a small one's own relative" with scenarios {
  with_store(() => {
    for number in 0..6 {
      write_file("work/{number}", concat(List.filled(5 + number, bottle(1))))
    }

    write_file("work/b", bottle(1, cap: 1))
    write_file("work/c", bottle(1))
    _ = save_work()
    expect shape().ends_with("b@1 c@1<b@1")
  })
}
