// Commands that run while another program edits their file, or moves their store.
import io
import sim
import server/scenarios { CommandResult, main_host, run_command, write_file }
import ../samples { noise }
import ./helpers {
  delete, files_in, move, names_in, ok, retrieved, with_store, with_two_snapshots, write_files,
}

// Runs a command on `twin`, a copy of the store. Returns its outcome and how many file operations
// it made.
fn rehearse(command: Str) -> (CommandResult, Int) {
  write_files("twin", files_in("store"))
  start = sim.file_operations()
  outcome = run_command("twin {command}")
  (outcome, sim.file_operations() - start)
}

// Runs a command on the store, and calls `meddle` just before one of its file operations.
fn run_with_meddler(command: Str, operation: Int, meddle: concurrent fn()) -> CommandResult {
  (outcome, meddled) =
    sim.pause_at_file_operation(operation, 1m, () => run_command("store {command}"), _ => meddle())
  expect meddled is not none
  outcome
}

// What another program does to the file work/a.
type Meddling = append | recount_and_append | overwrite | cut | export_again | replace

// Returns all that the file has held, from before the first write to after the last.
fn Meddling.states(self) -> List<List<u8>> {
  // These take more than one read.
  (model, other, more) = (noise(1, 300_000), noise(2, 300_000), noise(3, 100))
  recounted = concat(["1234", model[4..]])
  match self {
    :append => [model, model + more]
    :recount_and_append => [model, recounted, recounted + more]
    :overwrite => [model, other]
    :cut => [model, model[..100_000]]
    :export_again => [model, [], other + more]
    :replace => [model, other + more]
  }
}

fn Meddling.run(self) {
  main_host().run_function(
    () => for state in @states()[1..] {
      if self is :replace {
        io.save("work/a", state)
      } else {
        file = io.open_to_write("work/a")
        file.write_at(0, state)
        file.resize(state.size)
      }
    }
  )
}

test "whenever a file is edited, it's stored as bytes that it had, or nothing changes"
    with scenarios {
  set_time_limit(300s)
  (command, name) = each(("save work", "a@1"), ("add work/a", "a"))
  meddling = each(Meddling.all)
  with_store(() => {
    write_file("work/a", meddling.states()[0])
    before = files_in("store")
    (_, operations) = rehearse(command)
    outcome = run_with_meddler(command, each(1..=operations), () => meddling.run())

    if outcome.exit_code == 0 {
      expect retrieved(name) is some(stored) and meddling.states().has(stored)
    } else {
      expect outcome.exit_code == 1 and outcome.stderr.contains(`"work/a"`)
      expect files_in("store") == before
    }
  })
}

// Each of these runs on the store that `with_two_snapshots` makes, with `round` added.
const every_command: List<Text> = [
  "init",
  "add capped square",
  "get a@2",
  "remove round",
  "rename a@1 round --replace",
  "favorite a@2",
  "unfavorite a@2",
  "repack",
  "report",
  "verify",
  "save work",
  "log",
  "list 2",
  "checkout 1 monday",
  "forget 1",
  "add square nope",
]

test "whenever another store is moved into place, a command ends in the one that it began in"
    with scenarios {
  set_time_limit(300s)
  command = each(every_command)
  with_two_snapshots(() => {
    _ = ok("add round")
    write_files("laptop", files_in("store"))
    for step in ["add sloped", "forget 2"] { expect run_command("laptop {step}").exit_code == 0 }

    // These are a killed change's, which only a change to their own store may clear away.
    for name in ["catalog.draft-1", "000001.pack.staged", ".catalog.0123456789abcdef.saving~"] {
      for folder in ["store", "laptop"] { write_file("{folder}/{name}", "") }
    }

    laptop = files_in("laptop")
    (undisturbed, operations) = rehearse(command)
    delete("monday")

    // Before its first operation, a command hasn't begun in either store.
    outcome = run_with_meddler(command, each(2..=operations), () => {
      move("store", "moved")
      move("laptop", "store")
    })

    expect files_in("store") == laptop
    expect (outcome.exit_code, outcome.stdout) == (undisturbed.exit_code, undisturbed.stdout)
    expect names_in("moved") == names_in("twin")
    for look in ["report", "verify"] {
      expect run_command("moved {look}") == run_command("twin {look}")
    }
  })
}
