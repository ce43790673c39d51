// These tests run the real main on a simulated machine.
import sim
import server/scenarios {
  CommandResult, check_all_or_nothing, check_concurrent, main_host, run_command, write_file,
}
import ./catalog { Design, Entry }
import ./commands/helpers {
  Files, change_directly, contents_of, delete, expect_refusal, files_in, flip_byte, move, names_in,
  ok, retrieved, save_work, shape, with_small_family, with_store, with_two_snapshots, write_files,
}
import ./differ { Differ }
import ./samples { bottle, noise, stl }
import ./sketch { Sketch }

// Starts a machine that has the program and an empty disk.
pub fn with_machine(scene: fn()) { scenarios.run(main, autostart: false, scene) }

test "mistakes are refused" with scenarios {
  with_store(() => {
    _ = ok("add round")
    expect_refusal("store init", `"store" isn't empty, and a new store needs a folder of its own`)
    expect_refusal("other add round", `there's no store at "other". Make one with init`)
    expect_refusal("store add oval", "\"oval\": no such file or folder")
    expect_refusal(
      "store get round -o store/catalog",
      "the output can't go in the store's own folder",
    )
    expect run_command("store add round square --as both").exit_code == 2
    expect run_command("other init --max-steps=-1").exit_code == 2
  })
}

fn stale_message(newer_packs: Str) -> Text {
  "the catalog is older than {newer_packs}. "
    + "Put the latest catalog back, or move each such pack out of the store's folder"
}

test "under an older catalog every change is refused, and no pack is lost" with scenarios {
  later = each("repack", "add square")
  command = each("favorite nope", "favorite round", "add sloped", "remove round capped", "repack")
  with_store(() => {
    _ = ok("add round capped")
    older = contents_of("store/catalog")
    _ = ok(later)
    newer = contents_of("store/catalog")
    files = names_in("store")

    write_file("store/catalog", older)
    expect_refusal("store {command}", stale_message("000003.pack"))
    expect_refusal("store verify", stale_message("000003.pack"))
    expect names_in("store") == files and contents_of("store/catalog") == older

    write_file("store/catalog", newer)
    _ = ok("verify")
    expect retrieved("capped") == contents_of("capped")
  })
}

test "one refusal names all the packs that are newer than the catalog" with scenarios {
  with_store(() => {
    _ = ok("add round")
    older = contents_of("store/catalog")
    _ = ok("add capped sloped square")
    write_file("store/catalog", older)
    expect_refusal("store repack", stale_message("000002.pack, 000003.pack, 000004.pack"))
  })
}

test "an older catalog can be used again once the newer packs are moved away" with scenarios {
  with_store(() => {
    _ = ok("add round")
    older = contents_of("store/catalog")
    _ = ok("add square")
    write_file("store/catalog", older)
    expect retrieved("round") == contents_of("round")
    move("store/000002.pack", "000002.pack")
    _ = ok("add capped")
    expect shape() == "capped<round round"
  })
}

test "a draft only makes leftovers of the packs that its own change wrote" with scenarios {
  with_store(() => {
    older = contents_of("store/catalog")
    _ = ok("add round")
    newer = contents_of("store/catalog")

    // This is what a killed change leaves.
    write_file("store/catalog.draft-2", contents_of("store/000001.pack").last_items(32))
    write_file("store/000002.pack", contents_of("store/000001.pack"))
    _ = ok("verify")

    write_file("store/catalog", older)
    expect_refusal("store add square", stale_message("000001.pack, 000002.pack"))

    write_file("store/catalog", newer)
    _ = ok("favorite round")
    expect names_in("store") == ["000001.pack", "catalog"]
  })
}

test "an earlier release's draft shows nothing about a newer pack, which is kept" with scenarios {
  with_store(() => {
    _ = ok("add round")
    older = contents_of("store/catalog")
    _ = ok("add square")

    // Its draft was empty until the new catalog was written into it.
    write_file("store/catalog.draft-2", contents_of("store/catalog")[..each(0, 512)])
    write_file("store/catalog", older)
    expect_refusal("store verify", stale_message("000002.pack"))
    expect_refusal("store add capped", stale_message("000002.pack"))
    expect names_in("store") == ["000001.pack", "000002.pack", "catalog", "catalog.draft-2"]
  })
}

// Copies the folder while a change has begun its draft and has no pack yet. The change then ends.
fn back_up_during_a_change() -> Files {
  var backup: Files = Map()
  change_directly((edit _) => { backup = files_in("store") })
  backup
}

test "a backup with a draft, copied over the store, is refused like any older catalog"
    with scenarios {
  keeps_latest = each(true, false)
  with_store(() => {
    _ = ok("add round")
    backup = back_up_during_a_change()
    expect backup.has("catalog.draft-2")
    for name in ["square", "capped", "sloped"] { _ = ok("add {name}") }
    latest = contents_of("store/catalog")

    write_files("store", backup)
    newer = ["000002.pack", "000003.pack", "000004.pack"]
    expect_refusal("store verify", stale_message(newer.join(", ")))
    expect_refusal("store favorite nope", stale_message(newer.join(", ")))

    if keeps_latest {
      write_file("store/catalog", latest)
      for name in ["round", "square", "capped", "sloped"] {
        expect retrieved(name) == contents_of(name)
      }
    } else {
      for name in newer { move("store/{name}", "./{name}") }

      _ = ok("add capped")
      expect shape() == "capped<round round"
    }

    _ = ok("verify")
    _ = ok("repack")
    expect names_in("store")
      == [if keeps_latest { "000005.pack" } else { "000003.pack" }, "catalog"]
  })
}

test "a killed change's draft doesn't cost the pack that took its number" with scenarios {
  with_store(() => {
    _ = ok("add round")
    backup = back_up_during_a_change()
    write_files("store", backup)  // The folder is now as a kill would have left it.
    _ = ok("add square")
    latest = contents_of("store/catalog")

    write_files("store", backup)
    expect_refusal("store repack", stale_message("000002.pack"))

    write_file("store/catalog", latest)
    for name in ["round", "square"] { expect retrieved(name) == contents_of(name) }
  })
}

fn foreign_message(packs: Str) -> Text {
  "the catalog doesn't belong with {packs}. "
    + "Put the right catalog back, or move each such pack out of the store's folder"
}

test "under another copy's catalog every change is refused, and no pack is lost" with scenarios {
  later = each("favorite sloped", "remove sloped")
  command = each("add sloped", "favorite nope", "remove round", "repack")
  with_store(() => {
    _ = ok("add round square")
    own = contents_of("store/catalog")
    for step in ["init", "add round sloped", later] {
      expect run_command("laptop {step}").exit_code == 0
    }

    write_file("store/catalog", contents_of("laptop/catalog"))
    _ = run_command("store {command}")
    expect names_in("store") == ["000001.pack", "000002.pack", "catalog"]
    expect_refusal("store {command}", foreign_message("000002.pack"))
    expect_refusal("store verify", foreign_message("000002.pack"))

    write_file("store/catalog", own)
    _ = ok("verify")
    expect retrieved("square") == contents_of("square")
  })
}

test "unused packs stay while the catalog's own don't hold its files" with scenarios {
  is_missing = each(true, false)
  with_store(() => {
    _ = ok("add round")
    older = contents_of("store/catalog")
    old_pack = contents_of("store/000001.pack")
    _ = ok("repack")

    // A backup that was cut short has the old pack and the new catalog, but not all the new pack.
    write_file("store/000001.pack", old_pack)
    write_file("store/000002.pack", contents_of("store/000002.pack")[..1000])
    if is_missing { delete("store/000002.pack") }

    expect_refusal("store favorite nope", `"nope" isn't in the store`)
    _ = ok("favorite round")

    write_file("store/catalog", older)
    expect retrieved("round") == contents_of("round")
  })
}

test "a well-sealed pack with other contents gives no wrong bytes, and costs no other pack"
    with scenarios {
  with_store(() => {
    _ = ok("add round square")
    (round, square) = (contents_of("store/000001.pack"), contents_of("store/000002.pack"))
    _ = ok("remove square")
    write_file("store/000001.pack", square)
    write_file("store/000002.pack", round)

    expect_refusal("store get round", `"round" is damaged`)
    expect_refusal("store verify", foreign_message("000001.pack, 000002.pack"))
    expect_refusal("store repack", foreign_message("000001.pack, 000002.pack"))
    expect contents_of("store/000002.pack") == round

    for name in ["000001.pack", "000002.pack"] { move("store/{name}", "./{name}") }

    _ = ok("add round")
    _ = ok("verify")
  })
}

// The first release wrote this store, so don't make it again to get the test to pass.
const golden = embed "golden/"

fn with_golden_store(scene: fn()) {
  with_small_family(() => {
    delete("store")
    for (name, contents) in golden { write_file("store/{name}", contents) }
    scene()
  })
}

test "without recorded seals, a pack with other contents is damage, and costs no other pack"
    with scenarios {
  with_golden_store(() => {
    (third, fourth) = (contents_of("store/000003.pack"), contents_of("store/000004.pack"))
    write_file("store/000004.pack", third)
    write_file("store/000002.pack", fourth)

    expect_refusal("store get three", `"three" is damaged`)
    expect run_command("store verify").stdout == "\"three\" is damaged\n"
    expect_refusal("store repack", `"three" is damaged`)
    expect contents_of("store/000002.pack") == fourth
  })
}

test "a store from the first release can still be read and added to" with scenarios {
  with_golden_store(() => {
    _ = ok("verify")
    expect ok("log") == ""
    for name in ["one", "two", "three"] { expect retrieved(name) == contents_of(name) }
    expect ok("report").contains("two *")

    // Its saved samples still match those of a new file.
    _ = ok("add four")
    expect shape() == "four<three one three<two two<one"
  })
}

test "the next change removes a pack that a sound store has no use for" with scenarios {
  with_store(() => {
    _ = ok("add round")
    old_pack = contents_of("store/000001.pack")
    _ = ok("repack")
    write_file("store/000001.pack", old_pack)
    _ = ok("favorite round")
    expect names_in("store") == ["000002.pack", "catalog"]
  })
}

// Each of these runs on the store that `with_small_family` makes.
table Trial | command: Str {
  add       | "store add four five"
  remove    | "store remove one"
  rename    | "store rename three one --replace"
  favorite  | "store favorite three"
  repack    | "store repack --max-steps 1"
  get       | "store get three"
  verify    | "store verify"
}

const reads: List<Text> = ["store report", "store verify", "store get three"]

test "whatever fails, a command happens whole or not at all" with scenarios {
  set_time_limit(300s)
  trial = each(Trial.add, Trial.remove, Trial.favorite, Trial.repack)
  with_small_family(() => check_all_or_nothing(trial.command, reads: reads))
}

test "whatever fails, a store is made whole or can be made again" with scenarios {
  with_machine(() => { check_all_or_nothing("store init", reads: ["store report"]) })
}

test "two commands at once act as if one ran after the other" (first: Trial, second: Trial)
    with scenarios {
  set_time_limit(300s)
  with_small_family(() => check_concurrent(first.command, second.command, reads: reads))
}

test "a note with a tab or a line break is a wrong command line" with scenarios {
  with_store(() => {
    write_file("work/round", bottle(1))
    for gap in ["\t", "\n", "\r", "\u{2028}"] {
      expect run_command("store save work --note 'wider{gap}shoulder'").exit_code == 2
    }
  })
}

// Each of these runs on the store that `with_two_snapshots` makes.
table SnapshotTrial | command: Str {
  save              | "store save work"
  forget            | "store forget 1"
  checkout          | "store checkout 1 monday"
  rename            | "store rename a@1 final"
  favorite          | "store favorite a@1"
  repack            | "store repack"
}

// The log is left out, since its times differ from run to run.
const snapshot_reads: List<Text> = [
  "store report", "store verify", "store list 1", "store list 3", "store list 4",
]

test "whatever fails, a save or a forget happens whole or not at all" with scenarios {
  set_time_limit(300s)
  trial = each(SnapshotTrial.save, SnapshotTrial.forget)
  with_two_snapshots(() => check_all_or_nothing(trial.command, reads: snapshot_reads))
}

test "whatever fails, a checkout appears whole or not at all" with scenarios {
  set_time_limit(300s)
  with_two_snapshots(() => check_all_or_nothing(SnapshotTrial.checkout.command))
}

test "a save, a forget, a checkout or a rename takes turns with other commands" with scenarios {
  set_time_limit(300s)
  (first, second) = each(
    (SnapshotTrial.save, SnapshotTrial.save),
    (SnapshotTrial.save, SnapshotTrial.forget),
    (SnapshotTrial.forget, SnapshotTrial.favorite),
    (SnapshotTrial.checkout, SnapshotTrial.forget),
    (SnapshotTrial.checkout, SnapshotTrial.repack),
    (SnapshotTrial.checkout, SnapshotTrial.rename),
    (SnapshotTrial.rename, SnapshotTrial.forget),
    (SnapshotTrial.rename, SnapshotTrial.rename),
  )

  with_two_snapshots(() => check_concurrent(first.command, second.command, reads: snapshot_reads))
}

test "two checkouts into one folder don't mix their files" with scenarios {
  set_time_limit(300s)
  with_two_snapshots(
    () => check_concurrent("store checkout 1 monday", "store checkout 2 monday", busy: ["busy"])
  )
}

test "a restored backup costs none of a later save's versions" with scenarios {
  command = each("save work", "forget 1")
  with_two_snapshots(() => {
    backup = back_up_during_a_change()
    _ = save_work()
    latest = contents_of("store/catalog")

    write_files("store", backup)
    expect_refusal("store {command}", stale_message("000004.pack, 000005.pack"))

    write_file("store/catalog", latest)
    _ = ok("checkout 3 monday")
    expect files_in("monday") == files_in("work")
  })
}

test "whatever fails, a rename replaces a base whole or not at all" with scenarios {
  set_time_limit(300s)
  with_small_family(
    () => check_all_or_nothing(
      Trial.rename.command,
      reads: reads + ["store get one", "store get two"],
    )
  )
}

test "whatever fails, a version and its snapshots are renamed together" with scenarios {
  set_time_limit(300s)
  with_two_snapshots(
    () => check_all_or_nothing(SnapshotTrial.rename.command, reads: snapshot_reads)
  )
}

// Runs a command on `twin`, a copy of the store. Returns its outcome and how many file operations
// it made.
fn rehearse(command: Str) -> (CommandResult, Int) {
  write_files("twin", files_in("store"))
  start = sim.file_operations()
  outcome = run_command("twin {command}")
  (outcome, sim.file_operations() - start)
}

// Runs a command on the store, and calls `meddle` just before one of its file operations.
fn run_with_meddler(command: Str, operation: Int, meddle: concurrent fn()) -> CommandResult {
  (outcome, meddled) =
    sim.pause_at_file_operation(operation, 1m, () => run_command("store {command}"), _ => meddle())
  expect meddled is not none
  outcome
}

// What another program does to the file work/a.
type Meddling = append | recount_and_append | overwrite | cut | export_again | replace

// Returns all that the file has held, from before the first write to after the last.
fn Meddling.states(self) -> List<List<u8>> {
  // These take more than one read.
  (model, other, more) = (noise(1, 300_000), noise(2, 300_000), noise(3, 100))
  recounted = concat(["1234", model[4..]])
  match self {
    :append => [model, model + more]
    :recount_and_append => [model, recounted, recounted + more]
    :overwrite => [model, other]
    :cut => [model, model[..100_000]]
    :export_again => [model, [], other + more]
    :replace => [model, other + more]
  }
}

fn Meddling.run(self) {
  main_host().run_function(
    () => for state in @states()[1..] {
      if self is :replace {
        io.save("work/a", state)
      } else {
        file = io.open_to_write("work/a")
        file.write_at(0, state)
        file.resize(state.size)
      }
    }
  )
}

test "whenever a file is edited, it's stored as bytes that it had, or nothing changes"
    with scenarios {
  set_time_limit(300s)
  (command, name) = each(("save work", "a@1"), ("add work/a", "a"))
  meddling = each(Meddling.all)
  with_store(() => {
    write_file("work/a", meddling.states()[0])
    before = files_in("store")
    (_, operations) = rehearse(command)
    outcome = run_with_meddler(command, each(1..=operations), () => meddling.run())

    if outcome.exit_code == 0 {
      expect retrieved(name) is some(stored) and meddling.states().has(stored)
    } else {
      expect outcome.exit_code == 1 and outcome.stderr.contains(`"work/a"`)
      expect files_in("store") == before
    }
  })
}

// Each of these runs on the store that `with_two_snapshots` makes, with `round` added.
const every_command: List<Text> = [
  "init",
  "add capped square",
  "get a@2",
  "remove round",
  "rename a@1 round --replace",
  "favorite a@2",
  "unfavorite a@2",
  "repack",
  "report",
  "verify",
  "save work",
  "log",
  "list 2",
  "checkout 1 monday",
  "forget 1",
  "add square nope",
]

test "whenever another store is moved into place, a command ends in the one that it began in"
    with scenarios {
  set_time_limit(300s)
  command = each(every_command)
  with_two_snapshots(() => {
    _ = ok("add round")
    write_files("laptop", files_in("store"))
    for step in ["add sloped", "forget 2"] { expect run_command("laptop {step}").exit_code == 0 }

    // These are a killed change's, which only a change to their own store may clear away.
    for name in ["catalog.draft-1", "000001.pack.staged", ".catalog.0123456789abcdef.saving~"] {
      for folder in ["store", "laptop"] { write_file("{folder}/{name}", "") }
    }

    laptop = files_in("laptop")
    (undisturbed, operations) = rehearse(command)
    delete("monday")

    // Before its first operation, a command hasn't begun in either store.
    outcome = run_with_meddler(command, each(2..=operations), () => {
      move("store", "moved")
      move("laptop", "store")
    })

    expect files_in("store") == laptop
    expect (outcome.exit_code, outcome.stdout) == (undisturbed.exit_code, undisturbed.stdout)
    expect names_in("moved") == names_in("twin")
    for look in ["report", "verify"] {
      expect run_command("moved {look}") == run_command("twin {look}")
    }
  })
}

// Stores a file against any base at all, as earlier releases might have.
fn add_against(base: Str, name: Str, contents: List<u8>) {
  write_file(name, contents)
  change_directly((edit opened) => {
    difference = Differ(opened.get(base)).difference(contents)
    digest = sha256.sha256(contents)
    design = Design { size: contents.size, digest, sketch: Sketch(contents), is_favorite: false }
    opened.write_pack((edit writer, edit catalog) => {
      extent = writer.append(difference)
      catalog.put(name, Entry { design, base, extent, depth: catalog.depth_below(base) })
    })
  })
}

// Starts with a part that's based on a large model, and a smaller one below a variant of that.
fn with_oversized_bases(scene: fn()) {
  with_store(() => {
    write_file("large", stl(0, 10_000))
    _ = ok("add large")
    add_against("large", "part", stl(1, 1000))
    add_against("part", "variant", stl(1, 1000) + noise(2, 10))
    add_against("variant", "pin", stl(3, 20))
    scene()
  })
}

test "an earlier release's store with oversized bases is read as it is, and a repack cures it"
    with scenarios {
  with_oversized_bases(() => {
    for step in ["verify", "favorite part", "rename pin old-pin", "rename old-pin pin"] {
      _ = ok(step)
    }

    expect shape() == "large part<large pin<variant variant<part"
    _ = ok("repack")
    expect not shape().contains("<large") and not shape().contains("pin<")
    expect names_in("store").size == 2 and ok("report").contains("part *")
    for name in ["large", "part", "variant", "pin"] { expect retrieved(name) == contents_of(name) }
  })
}

test "a cure that meets damage changes nothing" with scenarios {
  (number, name) = each((1, "large"), (2, "part"), (4, "pin"))
  with_oversized_bases(() => {
    flip_byte("store/{pack.file_name(number)}", 30)
    before = files_in("store")
    expect_refusal("store repack", "\"{name}\" is damaged")
    expect files_in("store") == before
  })
}

test "whatever fails, a cure happens whole or not at all" with scenarios {
  set_time_limit(300s)
  with_oversized_bases(() => check_all_or_nothing("store repack", reads: [
    "store report", "store verify",
  ]))
}

test "a cure doesn't read the large model again for each part" with scenarios {
  with_store(() => {
    write_file("large", stl(0, 1_000_000))
    _ = ok("add large")
    for part in 1..=100 { add_against("large", "part{part}", stl(part, 100)) }
    expect sim.bytes_allocated(() => { _ = ok("repack") }) < 100 * 1_000_000
  })
}
