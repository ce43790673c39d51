// Adding, getting and removing files, and reporting on them.
import server/scenarios { read_file_bytes, write_file }
import ../samples { bottle }
import ./helpers { chmod, contents_of, expect_refusal, make_link, ok, retrieved, with_store }

test "a file comes back under its own name or a chosen one" with scenarios {
  with_store(() => {
    write_file("drafts/note", "a taller cap")
    write_file("empty", "")
    _ = ok("add round drafts/note empty")
    _ = ok("add square --as flask")
    expect retrieved("round") == bottle(1) and retrieved("flask") == bottle(2)
    expect ok("get note") == "a taller cap" and ok("get empty") == ""
  })
}

test "adding never replaces a design, and a refused command adds nothing" with scenarios {
  with_store(() => {
    _ = ok("add round")
    _ = ok("add round")
    write_file("round", bottle(3))
    expect_refusal(
      "store add square round",
      `"round" is already stored with other contents. Choose a name with --as`,
    )
    expect retrieved("round") == bottle(1)
    expect_refusal("store get square", `"square" isn't in the store`)
    expect read_file_bytes("store/000002.pack") is none
  })
}

test "a link can't lead the output into the store, even to a name that's free" with scenarios {
  is_free = each(false, true)
  with_store(() => {
    _ = ok("add round")
    target: Path = if is_free { "store/000002.pack" } else { "store/catalog" }
    make_link("link", to: target)
    expect_refusal("store get round -o link", "the output can't go in the store's own folder")
  })
}

test "the output can go through a link that leads elsewhere" with scenarios {
  with_store(() => {
    _ = ok("add round")
    make_link("link", to: "restored")
    _ = ok("get round -o link")
    expect contents_of("restored") == contents_of("round")
  })
}

test "a pack goes with its last file" with scenarios {
  with_store(() => {
    _ = ok("add round square")
    expect_refusal("store remove round oval", `"oval" isn't in the store`)
    _ = ok("remove round")
    expect read_file_bytes("store/000001.pack") is none
    expect retrieved("square") == contents_of("square")
  })
}

test "the report counts what's really on the disk" with scenarios {
  with_store(() => {
    _ = ok("add round square")
    on_disk =
      ["catalog", "000001.pack", "000002.pack"].sum(name => Int(contents_of("store/{name}").size))
    expect ok("report").contains("On disk:    {on_disk.with_commas()} bytes")
  })
}

test "a store whose catalog is read-only can be read, but not changed" with scenarios {
  with_store(() => {
    _ = ok("add round")
    chmod("store/catalog", 0o444)
    expect_refusal("store remove round", `"store/catalog": access is denied`)
    expect retrieved("round") == contents_of("round")
  })
}

test "a store in a read-only folder can still be read" with scenarios {
  with_store(() => {
    _ = ok("add round")
    chmod("store", 0o555)
    for command in ["report", "verify", "log"] { _ = ok(command) }
    expect retrieved("round") == contents_of("round")
  })
}
