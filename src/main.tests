// These tests run the real main on a simulated machine.
import sim
import server/scenarios {
  CommandResult, check_all_or_nothing, check_concurrent, main_host, run_command, write_file,
}
import ./commands/helpers {
  delete, expect_refusal, files_in, move, names_in, ok, retrieved, with_small_family, with_store,
  with_two_snapshots, write_files,
}
import ./samples { bottle, noise }

// Starts a machine that has the program and an empty disk.
pub fn with_machine(scene: fn()) { scenarios.run(main, autostart: false, scene) }

test "mistakes are refused" with scenarios {
  with_store(() => {
    _ = ok("add round")
    expect_refusal("store init", `"store" isn't empty, and a new store needs a folder of its own`)
    expect_refusal("other add round", `there's no store at "other". Make one with init`)
    expect_refusal("store add oval", "\"oval\": no such file or folder")
    expect_refusal(
      "store get round -o store/catalog",
      "the output can't go in the store's own folder",
    )
    expect run_command("store add round square --as both").exit_code == 2
    expect run_command("other init --max-steps=-1").exit_code == 2
  })
}

// Each of these runs on the store that `with_small_family` makes.
table Trial | command: Str {
  add       | "store add four five"
  remove    | "store remove one"
  rename    | "store rename three one --replace"
  favorite  | "store favorite three"
  repack    | "store repack --max-steps 1"
  get       | "store get three"
  verify    | "store verify"
}

const reads: List<Text> = ["store report", "store verify", "store get three"]

test "whatever fails, a command happens whole or not at all" with scenarios {
  set_time_limit(300s)
  trial = each(Trial.add, Trial.remove, Trial.favorite, Trial.repack)
  with_small_family(() => check_all_or_nothing(trial.command, reads: reads))
}

test "whatever fails, a store is made whole or can be made again" with scenarios {
  with_machine(() => { check_all_or_nothing("store init", reads: ["store report"]) })
}

test "two commands at once act as if one ran after the other" (first: Trial, second: Trial)
    with scenarios {
  set_time_limit(300s)
  with_small_family(() => check_concurrent(first.command, second.command, reads: reads))
}

test "a note with a tab or a line break is a wrong command line" with scenarios {
  with_store(() => {
    write_file("work/round", bottle(1))
    for gap in ["\t", "\n", "\r", "\u{2028}"] {
      expect run_command("store save work --note 'wider{gap}shoulder'").exit_code == 2
    }
  })
}

// Each of these runs on the store that `with_two_snapshots` makes.
table SnapshotTrial | command: Str {
  save              | "store save work"
  forget            | "store forget 1"
  checkout          | "store checkout 1 monday"
  rename            | "store rename a@1 final"
  favorite          | "store favorite a@1"
  repack            | "store repack"
}

// The log is left out, since its times differ from run to run.
const snapshot_reads: List<Text> = [
  "store report", "store verify", "store list 1", "store list 3", "store list 4",
]

test "whatever fails, a save or a forget happens whole or not at all" with scenarios {
  set_time_limit(300s)
  trial = each(SnapshotTrial.save, SnapshotTrial.forget)
  with_two_snapshots(() => check_all_or_nothing(trial.command, reads: snapshot_reads))
}

test "whatever fails, a checkout appears whole or not at all" with scenarios {
  set_time_limit(300s)
  with_two_snapshots(() => check_all_or_nothing(SnapshotTrial.checkout.command))
}

test "a save, a forget, a checkout or a rename takes turns with other commands" with scenarios {
  set_time_limit(300s)
  (first, second) = each(
    (SnapshotTrial.save, SnapshotTrial.save),
    (SnapshotTrial.save, SnapshotTrial.forget),
    (SnapshotTrial.forget, SnapshotTrial.favorite),
    (SnapshotTrial.checkout, SnapshotTrial.forget),
    (SnapshotTrial.checkout, SnapshotTrial.repack),
    (SnapshotTrial.checkout, SnapshotTrial.rename),
    (SnapshotTrial.rename, SnapshotTrial.forget),
    (SnapshotTrial.rename, SnapshotTrial.rename),
  )

  with_two_snapshots(() => check_concurrent(first.command, second.command, reads: snapshot_reads))
}

test "two checkouts into one folder don't mix their files" with scenarios {
  set_time_limit(300s)
  with_two_snapshots(
    () => check_concurrent("store checkout 1 monday", "store checkout 2 monday", busy: ["busy"])
  )
}

test "whatever fails, a rename replaces a base whole or not at all" with scenarios {
  set_time_limit(300s)
  with_small_family(
    () => check_all_or_nothing(
      Trial.rename.command,
      reads: reads + ["store get one", "store get two"],
    )
  )
}

test "whatever fails, a version and its snapshots are renamed together" with scenarios {
  set_time_limit(300s)
  with_two_snapshots(
    () => check_all_or_nothing(SnapshotTrial.rename.command, reads: snapshot_reads)
  )
}

// Runs a command on `twin`, a copy of the store. Returns its outcome and how many file operations
// it made.
fn rehearse(command: Str) -> (CommandResult, Int) {
  write_files("twin", files_in("store"))
  start = sim.file_operations()
  outcome = run_command("twin {command}")
  (outcome, sim.file_operations() - start)
}

// Runs a command on the store, and calls `meddle` just before one of its file operations.
fn run_with_meddler(command: Str, operation: Int, meddle: concurrent fn()) -> CommandResult {
  (outcome, meddled) =
    sim.pause_at_file_operation(operation, 1m, () => run_command("store {command}"), _ => meddle())
  expect meddled is not none
  outcome
}

// What another program does to the file work/a.
type Meddling = append | recount_and_append | overwrite | cut | export_again | replace

// Returns all that the file has held, from before the first write to after the last.
fn Meddling.states(self) -> List<List<u8>> {
  // These take more than one read.
  (model, other, more) = (noise(1, 300_000), noise(2, 300_000), noise(3, 100))
  recounted = concat(["1234", model[4..]])
  match self {
    :append => [model, model + more]
    :recount_and_append => [model, recounted, recounted + more]
    :overwrite => [model, other]
    :cut => [model, model[..100_000]]
    :export_again => [model, [], other + more]
    :replace => [model, other + more]
  }
}

fn Meddling.run(self) {
  main_host().run_function(
    () => for state in @states()[1..] {
      if self is :replace {
        io.save("work/a", state)
      } else {
        file = io.open_to_write("work/a")
        file.write_at(0, state)
        file.resize(state.size)
      }
    }
  )
}

test "whenever a file is edited, it's stored as bytes that it had, or nothing changes"
    with scenarios {
  set_time_limit(300s)
  (command, name) = each(("save work", "a@1"), ("add work/a", "a"))
  meddling = each(Meddling.all)
  with_store(() => {
    write_file("work/a", meddling.states()[0])
    before = files_in("store")
    (_, operations) = rehearse(command)
    outcome = run_with_meddler(command, each(1..=operations), () => meddling.run())

    if outcome.exit_code == 0 {
      expect retrieved(name) is some(stored) and meddling.states().has(stored)
    } else {
      expect outcome.exit_code == 1 and outcome.stderr.contains(`"work/a"`)
      expect files_in("store") == before
    }
  })
}

// Each of these runs on the store that `with_two_snapshots` makes, with `round` added.
const every_command: List<Text> = [
  "init",
  "add capped square",
  "get a@2",
  "remove round",
  "rename a@1 round --replace",
  "favorite a@2",
  "unfavorite a@2",
  "repack",
  "report",
  "verify",
  "save work",
  "log",
  "list 2",
  "checkout 1 monday",
  "forget 1",
  "add square nope",
]

test "whenever another store is moved into place, a command ends in the one that it began in"
    with scenarios {
  set_time_limit(300s)
  command = each(every_command)
  with_two_snapshots(() => {
    _ = ok("add round")
    write_files("laptop", files_in("store"))
    for step in ["add sloped", "forget 2"] { expect run_command("laptop {step}").exit_code == 0 }

    // These are a killed change's, which only a change to their own store may clear away.
    for name in ["catalog.draft-1", "000001.pack.staged", ".catalog.0123456789abcdef.saving~"] {
      for folder in ["store", "laptop"] { write_file("{folder}/{name}", "") }
    }

    laptop = files_in("laptop")
    (undisturbed, operations) = rehearse(command)
    delete("monday")

    // Before its first operation, a command hasn't begun in either store.
    outcome = run_with_meddler(command, each(2..=operations), () => {
      move("store", "moved")
      move("laptop", "store")
    })

    expect files_in("store") == laptop
    expect (outcome.exit_code, outcome.stdout) == (undisturbed.exit_code, undisturbed.stdout)
    expect names_in("moved") == names_in("twin")
    for look in ["report", "verify"] {
      expect run_command("moved {look}") == run_command("twin {look}")
    }
  })
}
