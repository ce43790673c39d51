// Stores that earlier releases wrote.
import sha256
import sim
import server/scenarios { check_all_or_nothing, run_command, write_file }
import ../catalog { Design, Entry }
import ../differ { Differ }
import ../pack
import ../samples { noise, stl }
import ../sketch { Sketch }
import ./helpers {
  change_directly, contents_of, delete, expect_refusal, files_in, flip_byte, names_in, ok,
  retrieved, shape, with_small_family, with_store,
}

// The first release wrote this store, so don't make it again to get the test to pass.
const golden = embed "../golden/"

fn with_golden_store(scene: fn()) {
  with_small_family(() => {
    delete("store")
    for (name, contents) in golden { write_file("store/{name}", contents) }
    scene()
  })
}

test "a store from the first release can still be read and added to" with scenarios {
  with_golden_store(() => {
    _ = ok("verify")
    expect ok("log") == ""
    for name in ["one", "two", "three"] { expect retrieved(name) == contents_of(name) }
    expect ok("report").contains("two *")

    // Its saved samples still match those of a new file.
    _ = ok("add four")
    expect shape() == "four<three one three<two two<one"
  })
}

test "without recorded seals, a pack with other contents is damage, and costs no other pack"
    with scenarios {
  with_golden_store(() => {
    (third, fourth) = (contents_of("store/000003.pack"), contents_of("store/000004.pack"))
    write_file("store/000004.pack", third)
    write_file("store/000002.pack", fourth)

    expect_refusal("store get three", `"three" is damaged`)
    expect run_command("store verify").stdout == "\"three\" is damaged\n"
    expect_refusal("store repack", `"three" is damaged`)
    expect contents_of("store/000002.pack") == fourth
  })
}

// Bases that are too large, which a repack cures

// Stores a file against any base at all, as earlier releases might have.
fn add_against(base: Str, name: Str, contents: List<u8>) {
  write_file(name, contents)
  change_directly((edit opened) => {
    difference = Differ(opened.get(base)).difference(contents)
    digest = sha256.sha256(contents)
    design = Design { size: contents.size, digest, sketch: Sketch(contents), is_favorite: false }
    opened.write_pack((edit writer, edit catalog) => {
      extent = writer.append(difference)
      catalog.put(name, Entry { design, base, extent, depth: catalog.depth_below(base) })
    })
  })
}

// Starts with a part that's based on a large model, and a smaller one below a variant of that.
fn with_oversized_bases(scene: fn()) {
  with_store(() => {
    write_file("large", stl(0, 10_000))
    _ = ok("add large")
    add_against("large", "part", stl(1, 1000))
    add_against("part", "variant", stl(1, 1000) + noise(2, 10))
    add_against("variant", "pin", stl(3, 20))
    scene()
  })
}

test "an earlier release's store with oversized bases is read as it is, and a repack cures it"
    with scenarios {
  with_oversized_bases(() => {
    for step in ["verify", "favorite part", "rename pin old-pin", "rename old-pin pin"] {
      _ = ok(step)
    }

    expect shape() == "large part<large pin<variant variant<part"
    _ = ok("repack")
    expect not shape().contains("<large") and not shape().contains("pin<")
    expect names_in("store").size == 2 and ok("report").contains("part *")
    for name in ["large", "part", "variant", "pin"] { expect retrieved(name) == contents_of(name) }
  })
}

test "a cure that meets damage changes nothing" with scenarios {
  (number, name) = each((1, "large"), (2, "part"), (4, "pin"))
  with_oversized_bases(() => {
    flip_byte("store/{pack.file_name(number)}", 30)
    before = files_in("store")
    expect_refusal("store repack", "\"{name}\" is damaged")
    expect files_in("store") == before
  })
}

test "whatever fails, a cure happens whole or not at all" with scenarios {
  set_time_limit(300s)
  with_oversized_bases(() => check_all_or_nothing("store repack", reads: [
    "store report", "store verify",
  ]))
}

test "a cure doesn't read the large model again for each part" with scenarios {
  with_store(() => {
    write_file("large", stl(0, 1_000_000))
    _ = ok("add large")
    for part in 1..=100 { add_against("large", "part{part}", stl(part, 100)) }
    expect sim.bytes_allocated(() => { _ = ok("repack") }) < 100 * 1_000_000
  })
}
