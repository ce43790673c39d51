// Getting a snapshot's folder back.
import system
import server/scenarios { run_command, write_file }
import ../history { Snapshot }
import ../samples { bottle }
import ./helpers {
  change_directly, delete, expect_refusal, files_in, flip_byte, make_folders, make_link, names_in,
  ok, save_work, with_store,
}

test "a checkout has exactly the files that were saved, whatever their names" with scenarios {
  paths: List<Text> = [
    "round",
    "round@1",
    "caps/round",
    ".git/config",
    "-n",
    "Icon\r",
    "two\nlines",
    "épaule\\\u{10fef0}",
    ".partial-tree-of-monday/tree/round",
    "deep/".repeat(130) + "round",
  ]

  with_store(() => {
    for path in paths { write_file("work/{system.decode_file_name(path)}", path) }
    write_file("work/empty", "")
    first = files_in("work")
    _ = save_work()
    write_file("work/round", bottle(1))
    delete("work/caps")
    write_file("work/caps", "now a file")
    _ = save_work()
    _ = ok("repack")

    expect ok("checkout 1 monday") == "" and ok("checkout 2 tuesday/") == ""
    expect first.size == paths.size + 1
    expect files_in("monday") == first and files_in("tuesday") == files_in("work")
  })
}

test "an empty snapshot checks out as an empty folder" with scenarios {
  with_store(() => {
    make_folders("work/empty")
    _ = save_work()
    _ = ok("checkout 1 monday")
    expect names_in("monday").is_empty()
  })
}

test "a refused checkout leaves nothing behind" with scenarios {
  with_store(() => {
    write_file("work/cap", bottle(1))
    write_file("work/round", bottle(2))
    _ = save_work()
    flip_byte("store/000002.pack", 100)
    make_folders("empty")
    make_link("dangling", to: "nowhere")
    make_link("link", to: "store")

    (here, in_store) = (names_in("."), names_in("store"))
    for taken in ["work", "empty", "round", "dangling", "."] {
      expect_refusal("store checkout 1 {taken}", "\"{taken}\": it already exists")
    }

    for inside in ["store", "store/monday", "link/monday", "work/../store/monday"] {
      expect_refusal(
        "store checkout 1 {inside}",
        "\"{inside}\" is the store's own folder, or is inside it",
      )
    }

    expect_refusal("store checkout 1 old/monday", `"old/monday": no such file or folder`)
    expect_refusal("store checkout 2 monday", "there's no snapshot 2")
    expect_refusal("store checkout 1 monday", `"round@1" is damaged`)
    expect names_in(".") == here and names_in("store") == in_store
  })
}

test "even a forged catalog can't lead a checkout out of its folder" with scenarios {
  path = each("../escaped", "../../escaped", "caps/../../../escaped", "/here/escaped", "")
  with_store(() => {
    _ = ok("add round")
    change_directly((edit opened) => {
      var history = opened.catalog.history
      versions = Map<Text, Text>.of_pairs([(path, "round")])
      history.record(Snapshot { time: Moment.epoch(), note: "", versions }, Set())
      opened.catalog.set_history(history)
    })

    before = names_in(".")
    expect run_command("store checkout 1 monday").exit_code == 1
    expect names_in(".") == before
  })
}
