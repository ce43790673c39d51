// Repacking. old_stores.tests has the cure of an earlier release's oversized bases.
import server/scenarios { write_file }
import ./helpers { names_in, ok, shape, with_store }

test "a repack finds better trees, and leaves one new pack" with scenarios {
  with_store("--max-steps 1", () => {
    _ = ok("add round sloped capped square")
    write_file("store/notes.pack", "the owner's own file")
    expect shape() == "capped<round round sloped<round square"
    expect ok("repack") == "The files took 5,315 bytes, and now take 5,216.\n"
    expect shape() == "capped round<capped sloped<capped square"
    expect names_in("store") == ["000005.pack", "catalog", "notes.pack"]
  })
}

test "a repack can change the limits, and later ones keep them" with scenarios {
  with_store(() => {
    _ = ok("add round capped sloped")
    _ = ok("favorite sloped")
    _ = ok("repack --favorite-steps 0")
    expect shape() == "capped<sloped round<capped sloped"
    _ = ok("repack --max-steps 1")
    _ = ok("repack")
    expect shape() == "capped<sloped round<sloped sloped"
  })
}
