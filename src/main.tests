// Tests the command line, by running the real main on a simulated machine. The tests in commands/
// do the same, with a file for each subject. Those about damage, backups, old stores, faults or
// meddling are in the files of those names, whichever command they run.
import server/scenarios { run_command, write_file }
import ./commands/helpers { expect_refusal, ok, with_store }
import ./samples { bottle }

// Starts a machine that has the program and an empty disk.
pub fn with_machine(scene: fn()) { scenarios.run(main, autostart: false, scene) }

test "the limits, a chosen name and a favorite all show in the report" with scenarios {
  flask = "# round flask, 50 ml\nv 30.0 0.0 0.0\nv 21.2 21.2 0.0\nv 0.0 30.0 0.0\n"
    + "v 30.0 0.0 61.5\nv 21.2 21.2 61.5\n"
  faces = "f 1 2 5 4\nf 2 3 6 5\nusemtl smoked-glass\n"
  with_machine(() => {
    write_file("round.obj", "{flask}{faces}")
    write_file("sloped.obj", "{flask}s SLOPE\n{faces}")
    write_file("draft.obj", "{flask}s SLOPE\n{faces}o GOLD CAP\n")
    expect ok("init --max-steps 2 --favorite-steps 0") == ""
    expect ok("add round.obj sloped.obj") == ""
    expect ok("add draft.obj --as gold-cap.obj") == ""
    expect ok("favorite gold-cap.obj") == ""
    expect ok("repack") == "The files took 312 bytes, and now take 169.\n"
    expect ok("report") == """
      FILE            SIZE  STORED  STEPS  BYTES READ
      gold-cap.obj *   159     159      0         159
      ├─ round.obj     140       6      1         165
      └─ sloped.obj    148       4      1         163

      Files:      3, of which 1 whole
      Most steps: 2, or 0 for a favorite (*)
      Full size:  447 bytes
      On disk:    6,884 bytes, with 6,715 for the catalog, seals and old data
      Saved:      -6,437 bytes (-1440.0%)

      """

    expect_refusal(
      "store get round.obj -o store/catalog",
      "the output can't go in the store's own folder",
    )

    wrong = run_command("store add round.obj sloped.obj --as both.obj")
    expect (wrong.exit_code, wrong.stdout) == (2, "") and wrong.stderr.contains("--as")
  })
}

test "mistakes are refused" with scenarios {
  with_store(() => {
    _ = ok("add round")
    expect_refusal("store init", `"store" isn't empty, and a new store needs a folder of its own`)
    expect_refusal("other add round", `there's no store at "other". Make one with init`)
    expect_refusal("store add oval", "\"oval\": no such file or folder")
    expect_refusal(
      "store get round -o store/catalog",
      "the output can't go in the store's own folder",
    )
    expect run_command("store add round square --as both").exit_code == 2
    expect run_command("other init --max-steps=-1").exit_code == 2
  })
}

test "a note with a tab or a line break is a wrong command line" with scenarios {
  with_store(() => {
    write_file("work/round", bottle(1))
    for gap in ["\t", "\n", "\r", "\u{2028}"] {
      expect run_command("store save work --note 'wider{gap}shoulder'").exit_code == 2
    }
  })
}
