// These tests run the real main on a simulated machine.
import server/scenarios { run_command, write_file }
import ./commands/helpers { expect_refusal, ok, with_store }
import ./samples { bottle }

// Starts a machine that has the program and an empty disk.
pub fn with_machine(scene: fn()) { scenarios.run(main, autostart: false, scene) }

test "mistakes are refused" with scenarios {
  with_store(() => {
    _ = ok("add round")
    expect_refusal("store init", `"store" isn't empty, and a new store needs a folder of its own`)
    expect_refusal("other add round", `there's no store at "other". Make one with init`)
    expect_refusal("store add oval", "\"oval\": no such file or folder")
    expect_refusal(
      "store get round -o store/catalog",
      "the output can't go in the store's own folder",
    )
    expect run_command("store add round square --as both").exit_code == 2
    expect run_command("other init --max-steps=-1").exit_code == 2
  })
}

test "a note with a tab or a line break is a wrong command line" with scenarios {
  with_store(() => {
    write_file("work/round", bottle(1))
    for gap in ["\t", "\n", "\r", "\u{2028}"] {
      expect run_command("store save work --note 'wider{gap}shoulder'").exit_code == 2
    }
  })
}
