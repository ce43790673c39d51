// Renaming files. damage.tests has the renames that meet damage.
import server/scenarios { run_command, write_file }
import ../history { Snapshot }
import ../samples { bottle }
import ./helpers {
  contents_of, expect_refusal, files_in, names_in, ok, retrieved, save_work, shape, with_store,
  with_three_snapshots,
}

test "a mistyped name is mended, and a draft replaces last week's choice" with scenarios {
  with_store(() => {
    write_file("ruond.obj", "v 1 2 3\nv 4 5 6\n")
    write_file("final.obj", "f 9 8\n")
    expect ok("add ruond.obj final.obj") == ""
    expect ok("rename ruond.obj round.obj") == ""
    expect_refusal("store rename ruond.obj other.obj", `"ruond.obj" isn't in the store`)
    expect_refusal(
      "store rename round.obj final.obj",
      `another file has the name "final.obj". To delete it, use --replace`,
    )
    expect ok("rename round.obj round.obj --replace") == ""
    expect ok("rename round.obj final.obj --replace") == ""
    expect ok("get final.obj") == "v 1 2 3\nv 4 5 6\n"
  })
}

test "a renamed file keeps its bytes, its mark and its place, and frees its old name"
    with scenarios {
  with_store(() => {
    _ = ok("add round capped sloped")
    _ = ok("favorite capped")
    packs = names_in("store")
    expect ok("rename capped final") == ""
    expect shape() == "final<round round sloped<final" and names_in("store") == packs
    expect ok("report").contains("final *")
    expect_refusal("store get capped", `"capped" isn't in the store`)

    _ = ok("add square --as capped")
    expect not ok("report").contains("capped *")
    expect retrieved("final") == contents_of("capped") and retrieved("capped") == bottle(2)
    expect retrieved("sloped") == contents_of("sloped")
    expect_refusal(
      "store add square --as final",
      `"final" is already stored with other contents. Choose a name with --as`,
    )
  })
}

test "a new name may be any that add takes" with scenarios {
  name = each("caps/../gold cap", "-n", "--replace", "round@1", "two\nlines", "épaule")
  with_store(() => {
    _ = ok("add square '--as={name}'")
    _ = ok("remove -- '{name}'")
    _ = ok("add round")
    _ = ok("rename -- round '{name}'")
    _ = ok("get -o out -- '{name}'")
    expect shape() == name and contents_of("out") == bottle(1)
  })
}

test "a refused rename changes nothing, and nor does one to the same name" with scenarios {
  option = each("", "--replace")
  with_store(() => {
    _ = ok("add round square")
    _ = ok("add round --as twin")
    _ = ok("favorite round")
    before = files_in("store")

    for name in ["final", "round", "oval"] {
      expect_refusal("store rename oval {name} {option}", `"oval" isn't in the store`)
    }

    for name in ["square", "twin"] {
      expect_refusal(
        "store rename round {name}",
        "another file has the name \"{name}\". To delete it, use --replace",
      )
    }

    for operands in ["round ''", "round", "round oval final"] {
      expect run_command("store rename {operands} {option}").exit_code == 2
    }

    expect ok("rename round round {option}") == ""
    expect files_in("store") == before
  })
}

// Replacing another file

test "a replaced file goes with its mark and its pack, and a free name needs no replacing"
    with scenarios {
  marked = each("round", "square")
  with_store(() => {
    _ = ok("add round square")
    _ = ok("favorite {marked}")
    expect ok("rename round square --replace") == ""
    expect shape() == "square" and names_in("store") == ["000001.pack", "catalog"]
    expect ok("rename --replace square final") == ""
    expect shape() == "final" and retrieved("final") == contents_of("round")
    expect ok("report").contains("final *") == (marked == "round")
  })
}

test "replacing a relative strands nothing, whichever is based on the other" with scenarios {
  (from, to, other, expected) = each(
    ("capped", "round", "sloped", "round sloped<round"),
    ("sloped", "round", "capped", "capped round<capped"),
    ("round", "capped", "sloped", "capped sloped<capped"),
    ("sloped", "capped", "round", "capped<round round"),
    ("round", "sloped", "capped", "capped<sloped sloped"),
  )

  with_store(() => {
    _ = ok("add round capped sloped")
    _ = ok("rename {from} {to} --replace")
    expect shape() == expected
    expect retrieved(to) == contents_of(from) and retrieved(other) == contents_of(other)
  })
}

test "a version can't be replaced until its snapshots are forgotten" with scenarios {
  source = each("sloped", "capped")
  with_three_snapshots(() => {
    _ = ok("add {source} --as draft")
    _ = ok("favorite a@2")
    before = files_in("store")
    for name in ["draft", "a@1"] {
      expect_refusal(
        "store rename {name} a@2 --replace",
        `"a@2" can't be removed, since it's in snapshot 2`,
      )
    }

    _ = ok("rename a@2 a@2 --replace")
    expect files_in("store") == before

    for step in ["forget 2", "rename draft a@2 --replace", "forget 1 3"] { _ = ok(step) }
    expect shape() == "a@2" and retrieved("a@2") == contents_of(source)
  })
}

// Renaming a snapshot's version

test "a renamed version stays in its snapshots, and is still shared" with scenarios {
  with_three_snapshots(() => {
    _ = ok("rename b@1 flask")
    _ = ok("add round --as b@1")
    expect save_work() == "Snapshot 4: 0 new, 0 changed, 0 gone, 2 unchanged"
    expect ok("list 1") == "a@1\nflask\n" and ok("list 4") == "a@3\nflask\n"
    _ = ok("checkout 3 monday")
    expect files_in("monday") == files_in("work")
    expect_refusal(
      "store remove flask",
      `"flask" can't be removed, since it's in snapshots 1, 2, 3, 4`,
    )
  })
}

test "a renamed version outlasts its snapshots, even if it's renamed back" with scenarios {
  (steps, name): (List<Text>, Text) = each(
    (["rename a@2 final"], "final"),
    (["add square --as final", "rename a@2 final --replace"], "final"),
    (["rename a@2 final", "rename final a@2"], "a@2"),
  )

  with_three_snapshots(() => {
    for step in steps { _ = ok(step) }
    _ = ok("rename a@1 a@1")
    expect_refusal("store remove {name}", "\"{name}\" can't be removed, since it's in snapshot 2")

    _ = ok("forget 1 2 3")
    expect shape() == name and retrieved(name) == contents_of("capped")
    _ = ok("remove {name}")
  })
}

test "every renamed file outlasts the snapshots, even under a name that a version had"
    with scenarios {
  with_three_snapshots(() => {
    for step in ["favorite a@1", "add capped --as a@2", "add round"] { _ = ok(step) }
    for names in ["a@1 liked", "a@2 added", "a@3 draft", "round a@3"] { _ = ok("rename {names}") }
    _ = ok("forget 1 2 3")
    expect shape() == "a@3<liked added<liked draft<added liked"
  })
}

test "a version that has the name that a save needs can be renamed out of its way" with scenarios {
  with_three_snapshots(() => {
    _ = ok("rename a@1 a@4")
    write_file("work/a", bottle(3))
    expect run_command("store save work").stderr.contains("Rename that file")
    _ = ok("rename a@4 first")
    expect save_work() == "Snapshot 4: 0 new, 1 changed, 0 gone, 1 unchanged"
  })
}
