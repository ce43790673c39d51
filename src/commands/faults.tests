// Commands that meet a kill, a power cut, a failing disk or a second command.
import server/scenarios { check_all_or_nothing, check_concurrent }
import ../main { with_machine }
import ./helpers { with_small_family, with_two_snapshots }

// Each of these runs on the store that `with_small_family` makes.
table Trial | command: Str {
  add       | "store add four five"
  remove    | "store remove one"
  rename    | "store rename three one --replace"
  favorite  | "store favorite three"
  repack    | "store repack --max-steps 1"
  get       | "store get three"
  verify    | "store verify"
}

const reads: List<Text> = ["store report", "store verify", "store get three"]

// Each of these runs on the store that `with_two_snapshots` makes.
table SnapshotTrial | command: Str {
  save              | "store save work"
  forget            | "store forget 1"
  checkout          | "store checkout 1 monday"
  rename            | "store rename a@1 final"
  favorite          | "store favorite a@1"
  repack            | "store repack"
}

// The log is left out, since its times differ from run to run.
const snapshot_reads: List<Text> = [
  "store report", "store verify", "store list 1", "store list 3", "store list 4",
]

// Whole or not at all

test "whatever fails, a store is made whole or can be made again" with scenarios {
  with_machine(() => { check_all_or_nothing("store init", reads: ["store report"]) })
}

test "whatever fails, a command happens whole or not at all" with scenarios {
  set_time_limit(300s)
  trial = each(Trial.add, Trial.remove, Trial.favorite, Trial.repack)
  with_small_family(() => check_all_or_nothing(trial.command, reads: reads))
}

test "whatever fails, a save or a forget happens whole or not at all" with scenarios {
  set_time_limit(300s)
  trial = each(SnapshotTrial.save, SnapshotTrial.forget)
  with_two_snapshots(() => check_all_or_nothing(trial.command, reads: snapshot_reads))
}

test "whatever fails, a checkout appears whole or not at all" with scenarios {
  set_time_limit(300s)
  with_two_snapshots(() => check_all_or_nothing(SnapshotTrial.checkout.command))
}

test "whatever fails, a rename replaces a base whole or not at all" with scenarios {
  set_time_limit(300s)
  with_small_family(
    () => check_all_or_nothing(
      Trial.rename.command,
      reads: reads + ["store get one", "store get two"],
    )
  )
}

test "whatever fails, a version and its snapshots are renamed together" with scenarios {
  set_time_limit(300s)
  with_two_snapshots(
    () => check_all_or_nothing(SnapshotTrial.rename.command, reads: snapshot_reads)
  )
}

// Two commands at once

test "two commands at once act as if one ran after the other" (first: Trial, second: Trial)
    with scenarios {
  set_time_limit(300s)
  with_small_family(() => check_concurrent(first.command, second.command, reads: reads))
}

test "a save, a forget, a checkout or a rename takes turns with other commands" with scenarios {
  set_time_limit(300s)
  (first, second) = each(
    (SnapshotTrial.save, SnapshotTrial.save),
    (SnapshotTrial.save, SnapshotTrial.forget),
    (SnapshotTrial.forget, SnapshotTrial.favorite),
    (SnapshotTrial.checkout, SnapshotTrial.forget),
    (SnapshotTrial.checkout, SnapshotTrial.repack),
    (SnapshotTrial.checkout, SnapshotTrial.rename),
    (SnapshotTrial.rename, SnapshotTrial.forget),
    (SnapshotTrial.rename, SnapshotTrial.rename),
  )

  with_two_snapshots(() => check_concurrent(first.command, second.command, reads: snapshot_reads))
}

test "two checkouts into one folder don't mix their files" with scenarios {
  set_time_limit(300s)
  with_two_snapshots(
    () => check_concurrent("store checkout 1 monday", "store checkout 2 monday", busy: ["busy"])
  )
}
