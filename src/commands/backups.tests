// Stores whose catalog doesn't match their packs, as after a backup is copied over one.
import server/scenarios { run_command, write_file }
import ./helpers {
  Files, change_directly, contents_of, delete, expect_refusal, files_in, move, names_in, ok,
  retrieved, save_work, shape, with_store, with_two_snapshots, write_files,
}

fn stale_message(newer_packs: Str) -> Text {
  "the catalog is older than {newer_packs}. "
    + "Put the latest catalog back, or move each such pack out of the store's folder"
}

fn foreign_message(packs: Str) -> Text {
  "the catalog doesn't belong with {packs}. "
    + "Put the right catalog back, or move each such pack out of the store's folder"
}

// Copies the folder while a change has begun its draft and has no pack yet. The change then ends.
fn back_up_during_a_change() -> Files {
  var backup: Files = Map()
  change_directly((edit _) => { backup = files_in("store") })
  backup
}

// An older catalog

test "under an older catalog every change is refused, and no pack is lost" with scenarios {
  later = each("repack", "add square")
  command = each("favorite nope", "favorite round", "add sloped", "remove round capped", "repack")
  with_store(() => {
    _ = ok("add round capped")
    older = contents_of("store/catalog")
    _ = ok(later)
    newer = contents_of("store/catalog")
    files = names_in("store")

    write_file("store/catalog", older)
    expect_refusal("store {command}", stale_message("000003.pack"))
    expect_refusal("store verify", stale_message("000003.pack"))
    expect names_in("store") == files and contents_of("store/catalog") == older

    write_file("store/catalog", newer)
    _ = ok("verify")
    expect retrieved("capped") == contents_of("capped")
  })
}

test "one refusal names all the packs that are newer than the catalog" with scenarios {
  with_store(() => {
    _ = ok("add round")
    older = contents_of("store/catalog")
    _ = ok("add capped sloped square")
    write_file("store/catalog", older)
    expect_refusal("store repack", stale_message("000002.pack, 000003.pack, 000004.pack"))
  })
}

test "an older catalog can be used again once the newer packs are moved away" with scenarios {
  with_store(() => {
    _ = ok("add round")
    older = contents_of("store/catalog")
    _ = ok("add square")
    write_file("store/catalog", older)
    expect retrieved("round") == contents_of("round")
    move("store/000002.pack", "000002.pack")
    _ = ok("add capped")
    expect shape() == "capped<round round"
  })
}

// Drafts

test "a draft only makes leftovers of the packs that its own change wrote" with scenarios {
  with_store(() => {
    older = contents_of("store/catalog")
    _ = ok("add round")
    newer = contents_of("store/catalog")

    // This is what a killed change leaves.
    write_file("store/catalog.draft-2", contents_of("store/000001.pack").last_items(32))
    write_file("store/000002.pack", contents_of("store/000001.pack"))
    _ = ok("verify")

    write_file("store/catalog", older)
    expect_refusal("store add square", stale_message("000001.pack, 000002.pack"))

    write_file("store/catalog", newer)
    _ = ok("favorite round")
    expect names_in("store") == ["000001.pack", "catalog"]
  })
}

test "an earlier release's draft shows nothing about a newer pack, which is kept" with scenarios {
  with_store(() => {
    _ = ok("add round")
    older = contents_of("store/catalog")
    _ = ok("add square")

    // Its draft was empty until the new catalog was written into it.
    write_file("store/catalog.draft-2", contents_of("store/catalog")[..each(0, 512)])
    write_file("store/catalog", older)
    expect_refusal("store verify", stale_message("000002.pack"))
    expect_refusal("store add capped", stale_message("000002.pack"))
    expect names_in("store") == ["000001.pack", "000002.pack", "catalog", "catalog.draft-2"]
  })
}

test "a backup with a draft, copied over the store, is refused like any older catalog"
    with scenarios {
  keeps_latest = each(true, false)
  with_store(() => {
    _ = ok("add round")
    backup = back_up_during_a_change()
    expect backup.has("catalog.draft-2")
    for name in ["square", "capped", "sloped"] { _ = ok("add {name}") }
    latest = contents_of("store/catalog")

    write_files("store", backup)
    newer = ["000002.pack", "000003.pack", "000004.pack"]
    expect_refusal("store verify", stale_message(newer.join(", ")))
    expect_refusal("store favorite nope", stale_message(newer.join(", ")))

    if keeps_latest {
      write_file("store/catalog", latest)
      for name in ["round", "square", "capped", "sloped"] {
        expect retrieved(name) == contents_of(name)
      }
    } else {
      for name in newer { move("store/{name}", "./{name}") }

      _ = ok("add capped")
      expect shape() == "capped<round round"
    }

    _ = ok("verify")
    _ = ok("repack")
    expect names_in("store")
      == [if keeps_latest { "000005.pack" } else { "000003.pack" }, "catalog"]
  })
}

test "a killed change's draft doesn't cost the pack that took its number" with scenarios {
  with_store(() => {
    _ = ok("add round")
    backup = back_up_during_a_change()
    write_files("store", backup)  // The folder is now as a kill would have left it.
    _ = ok("add square")
    latest = contents_of("store/catalog")

    write_files("store", backup)
    expect_refusal("store repack", stale_message("000002.pack"))

    write_file("store/catalog", latest)
    for name in ["round", "square"] { expect retrieved(name) == contents_of(name) }
  })
}

test "a restored backup costs none of a later save's versions" with scenarios {
  command = each("save work", "forget 1")
  with_two_snapshots(() => {
    backup = back_up_during_a_change()
    _ = save_work()
    latest = contents_of("store/catalog")

    write_files("store", backup)
    expect_refusal("store {command}", stale_message("000004.pack, 000005.pack"))

    write_file("store/catalog", latest)
    _ = ok("checkout 3 monday")
    expect files_in("monday") == files_in("work")
  })
}

// Another store's catalog or packs

test "under another copy's catalog every change is refused, and no pack is lost" with scenarios {
  later = each("favorite sloped", "remove sloped")
  command = each("add sloped", "favorite nope", "remove round", "repack")
  with_store(() => {
    _ = ok("add round square")
    own = contents_of("store/catalog")
    for step in ["init", "add round sloped", later] {
      expect run_command("laptop {step}").exit_code == 0
    }

    write_file("store/catalog", contents_of("laptop/catalog"))
    _ = run_command("store {command}")
    expect names_in("store") == ["000001.pack", "000002.pack", "catalog"]
    expect_refusal("store {command}", foreign_message("000002.pack"))
    expect_refusal("store verify", foreign_message("000002.pack"))

    write_file("store/catalog", own)
    _ = ok("verify")
    expect retrieved("square") == contents_of("square")
  })
}

test "a well-sealed pack with other contents gives no wrong bytes, and costs no other pack"
    with scenarios {
  with_store(() => {
    _ = ok("add round square")
    (round, square) = (contents_of("store/000001.pack"), contents_of("store/000002.pack"))
    _ = ok("remove square")
    write_file("store/000001.pack", square)
    write_file("store/000002.pack", round)

    expect_refusal("store get round", `"round" is damaged`)
    expect_refusal("store verify", foreign_message("000001.pack, 000002.pack"))
    expect_refusal("store repack", foreign_message("000001.pack, 000002.pack"))
    expect contents_of("store/000002.pack") == round

    for name in ["000001.pack", "000002.pack"] { move("store/{name}", "./{name}") }

    _ = ok("add round")
    _ = ok("verify")
  })
}

// Old packs that have come back

test "the next change removes a pack that a sound store has no use for" with scenarios {
  with_store(() => {
    _ = ok("add round")
    old_pack = contents_of("store/000001.pack")
    _ = ok("repack")
    write_file("store/000001.pack", old_pack)
    _ = ok("favorite round")
    expect names_in("store") == ["000002.pack", "catalog"]
  })
}

test "unused packs stay while the catalog's own don't hold its files" with scenarios {
  is_missing = each(true, false)
  with_store(() => {
    _ = ok("add round")
    older = contents_of("store/catalog")
    old_pack = contents_of("store/000001.pack")
    _ = ok("repack")

    // A backup that was cut short has the old pack and the new catalog, but not all the new pack.
    write_file("store/000001.pack", old_pack)
    write_file("store/000002.pack", contents_of("store/000002.pack")[..1000])
    if is_missing { delete("store/000002.pack") }

    expect_refusal("store favorite nope", `"nope" isn't in the store`)
    _ = ok("favorite round")

    write_file("store/catalog", older)
    expect retrieved("round") == contents_of("round")
  })
}
