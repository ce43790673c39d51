// What each command does when a pack or the catalog is damaged, and how that is mended.
import server/scenarios { CommandResult, run_command, write_file }
import ../history { Snapshot }
import ../pack
import ../samples { bottle }
import ./helpers {
  contents_of, expect_refusal, files_in, flip_byte, move, names_in, ok, retrieved, save_work, shape,
  with_store, with_three_snapshots,
}

fn expect_damage(lines: [Str]) {
  outcome = run_command("store verify")
  expect outcome.exit_code == 1 and outcome.stderr.contains("damaged")
  expect outcome.stdout.lines() == lines
}

fn is_sound(name: Str) -> Bool { run_command("store get {name} -o out").exit_code == 0 }

// Finding damage

test "damage is reported, and no wrong bytes come back" with scenarios {
  with_store(() => {
    _ = ok("add round")
    flip_byte("store/000001.pack", 100)
    expect_refusal("store get round", `"round" is damaged`)
    flip_byte("store/catalog", 100)
    expect_refusal("store add square", "the store's catalog is damaged")
  })
}

test "verify names the damage, and its advice mends it" with scenarios {
  with_store(() => {
    _ = ok("add round capped square")
    _ = ok("favorite round")
    _ = ok("repack --favorite-steps 0")
    expect ok("verify") == "Every pack and file is intact.\n"
    flip_byte("store/000004.pack", 100)
    outcome = run_command("store verify")
    expect outcome.exit_code == 1
    expect outcome.stdout.lines() == [
      "000004.pack is missing, or its seal is broken",
      `"capped" is damaged`,
      `"round" is damaged`,
    ]

    _ = ok("add round")
    expect retrieved("capped") == contents_of("capped")
    _ = ok("repack")
    _ = ok("verify")
  })
}

test "verify checks the packs after the first too" with scenarios {
  with_store(() => {
    write_file("round.obj", "v 0 0 0\nv 30 0 0\nround body\n")
    write_file("square.obj", "square flask, 50 ml\n")
    write_file("cap.obj", "GOLD CAP / 18 MM\n")
    _ = ok("add round.obj square.obj cap.obj")

    write_file("store/000003.pack", "ruined\n")
    expect_damage(["000003.pack is missing, or its seal is broken", `"cap.obj" is damaged`])

    write_file("store/000002.pack", "x".repeat(80))
    expect_damage([
      "000002.pack is missing, or its seal is broken",
      "000003.pack is missing, or its seal is broken",
      `"cap.obj" is damaged`,
      `"square.obj" is damaged`,
    ])

    expect ok("get round.obj") == "v 0 0 0\nv 30 0 0\nround body\n"
    _ = ok("add square.obj cap.obj")
    expect ok("verify") == "Every pack and file is intact.\n"
  })
}

test "the report doesn't count what a pack has lost as space saved" with scenarios {
  with_store(() => {
    _ = ok("add round square")
    write_file("store/000001.pack", contents_of("store/000001.pack")[..100])
    expect_refusal("store report", "000001.pack is missing, or its seal is broken")
  })
}

// Adding, removing and repacking

test "a damaged relative is passed over, with a warning" with scenarios {
  with_store(() => {
    _ = ok("add round")
    flip_byte("store/000001.pack", 100)
    expect run_command("store add capped")
      == CommandResult { stderr: "bottles: round is damaged, so it isn't used as a base\n" }
    expect retrieved("capped") == contents_of("capped")
  })
}

test "a base stays while a file that needs it can't be rebuilt, unless both go" with scenarios {
  with_store(() => {
    _ = ok("add round capped")
    flip_byte("store/000002.pack", 50)
    expect_refusal("store remove round", `"capped" is damaged`)
    _ = ok("remove round capped")
    expect shape() == ""
  })
}

test "a repack that meets damage changes nothing" with scenarios {
  with_store(() => {
    _ = ok("add round square")
    flip_byte("store/000002.pack", 50)
    expect_refusal("store repack", `"square" is damaged`)
    expect names_in("store") == ["000001.pack", "000002.pack", "catalog"]
  })
}

test "a pack with a damaged seal is still the store's own, and a repack mends it" with scenarios {
  with_store(() => {
    _ = ok("add round")
    flip_byte("store/000001.pack", contents_of("store/000001.pack").size - 1)
    expect run_command("store verify").stdout == "000001.pack is missing, or its seal is broken\n"
    _ = ok("repack")
    expect names_in("store") == ["000002.pack", "catalog"]
  })
}

// Snapshots

test "a save mends a damaged version that it shares" with scenarios {
  with_store(() => {
    write_file("work/round", bottle(1))
    _ = save_work()
    flip_byte("store/000001.pack", 100)
    expect save_work() == "Snapshot 2: 0 new, 0 changed, 0 gone, 1 unchanged"
    expect ok("verify") == "Every pack and file is intact.\n" and shape() == "round@1"
  })
}

test "verify names the damaged snapshots last, and each piece of its advice works" with scenarios {
  remedy = each("save tuesday", "add capped --as a@2", "forget 2 3")
  with_three_snapshots(() => {
    _ = ok("checkout 2 tuesday")
    flip_byte("store/000003.pack", 50)
    expect_damage([
      "000003.pack is missing, or its seal is broken",
      `"a@2" is damaged`,
      `"a@3" is damaged`,
      "snapshot 2 is damaged",
      "snapshot 3 is damaged",
    ])

    expect run_command("store verify").stderr.contains("forget the damaged snapshots together")
    expect_refusal("store forget 2", `"a@3" is damaged`)
    for step in [remedy, "repack", "verify"] { _ = ok(step) }
  })
}

test "damage can be cleared even if an added file lies between two versions" with scenarios {
  with_store(() => {
    write_file("work/a", contents_of("round"))
    _ = save_work()
    _ = ok("add capped")
    write_file("work/b", contents_of("sloped"))
    _ = save_work()
    expect shape() == "a@1 b@2<capped capped<a@1"
    flip_byte("store/000001.pack", 100)

    expect_refusal("store remove capped", `"b@2" is damaged`)
    expect run_command("store forget 1 2") == CommandResult {
      stderr: "bottles: \"a@1\" stays, since capped is damaged and is based on it\n",
    }

    expect shape() == "a@1 capped<a@1"
    for step in ["remove a@1 capped", "repack", "verify"] { _ = ok(step) }
  })
}

test "a favorite that's damaged for a while still comes back after a forget" with scenarios {
  with_three_snapshots("--favorite-steps 2", () => {
    _ = ok("favorite a@3")
    move("store/000001.pack", "000001.pack")
    expect run_command("store forget 1 2 3").exit_code == 0
    expect shape() == "a@1 a@2<a@1 a@3<a@2"
    move("000001.pack", "store/000001.pack")
    expect retrieved("a@3") == contents_of("sloped")
  })
}

// Renaming

test "a damaged file can be renamed, and mended under its new name" with scenarios {
  with_store(() => {
    _ = ok("add round capped")
    flip_byte("store/000001.pack", 100)
    _ = ok("rename round final")
    expect_refusal("store get final", `"final" is damaged`)
    _ = ok("add round --as final")
    expect retrieved("capped") == contents_of("capped")
  })
}

test "a damaged file can be replaced, but not its base" with scenarios {
  with_store(() => {
    _ = ok("add round capped square")
    flip_byte("store/000002.pack", 50)
    before = files_in("store")
    for name in ["square", "capped"] {
      expect_refusal("store rename {name} round --replace", `"capped" is damaged`)
    }

    expect files_in("store") == before
    _ = ok("rename square capped --replace")
    _ = ok("verify")
  })
}

test "the client's choice outlasts its snapshot, and a damaged cap" with scenarios {
  with_store(() => {
    write_file("work/round.obj", "v 0 0 0\nv 30 0 0\nround body\n")
    write_file("cap.obj", "GOLD CAP / 18 MM\n")
    expect ok("save work") == "Snapshot 1: 1 new, 0 changed, 0 gone, 0 unchanged\n"
    for step in ["add cap.obj", "rename round.obj@1 final.obj", "forget 1"] {
      expect ok(step) == ""
    }

    write_file("store/000002.pack", "ruined\n")
    expect_refusal("store rename cap.obj final.obj --replace", `"cap.obj" is damaged`)
    expect ok("rename cap.obj old-cap.obj --replace") == ""
    expect ok("get final.obj") == "v 0 0 0\nv 30 0 0\nround body\n"
  })
}

test "whichever packs are damaged, only a file that get would give can replace another"
    with scenarios {
  set_time_limit(120s)
  names = ["round", "capped", "sloped", "square"]
  (from, to) = (each(names), each(names))
  with_store(() => {
    _ = ok("add round capped sloped square")
    for number in 1..=4 {
      if each(false, true) { flip_byte("store/{pack.file_name(number)}", 30) }
    }

    (before, was_sound) = (files_in("store"), is_sound(from))
    strands_damage = names.any(name => shape().contains("{name}<{to}") and not is_sound(name))
    outcome = run_command("store rename {from} {to} --replace")
    if from == to {
      expect outcome == CommandResult {} and files_in("store") == before
    } else if not was_sound {
      expect outcome == CommandResult { exit_code: 1, stderr: "bottles: \"{from}\" is damaged\n" }
      expect files_in("store") == before
    } else if strands_damage {
      expect outcome.exit_code == 1 and files_in("store") == before
    } else {
      expect outcome.exit_code == 0 and retrieved(to) == contents_of(from)
    }
  })
}
