// Saving a folder as a snapshot, and showing the snapshots with log and list.
import file_details
import system
import server/scenarios { main_host, run_command, write_file }
import ../history { Snapshot }
import ../main { with_machine }
import ../samples { bottle }
import ./helpers {
  chmod, delete, expect_refusal, logged, make_folders, make_link, move, names_in, ok, retrieved,
  save_work, shape, with_store, with_three_snapshots,
}

test "a day of work is saved, checked out, saved again and forgotten" with scenarios {
  with_store(() => {
    write_file("work/round.obj", "v 0 0 0\nv 30 0 0\nround body\n")
    write_file("work/caps/round.obj", "round cap, 18 mm\n")
    write_file("work/caps/gold.mtl", "Kd 1 0.8 0\n")
    expect ok("save work") == "Snapshot 1: 3 new, 0 changed, 0 gone, 0 unchanged\n"

    write_file("work/round.obj", "v 0 0 0\nv 32 0 0\nround body, wider shoulder\n")
    write_file("work/.views", "front\n")
    expect ok("save work --note 'wider shoulder'")
      == "Snapshot 2: 1 new, 1 changed, 0 gone, 2 unchanged\n"
    expect ok("checkout 1 monday") == ""
    expect ok("save monday") == "Snapshot 3: 0 new, 1 changed, 1 gone, 2 unchanged\n"

    expect ok("forget 1 2") == ""
    expect_refusal(
      "store remove round.obj@1",
      `"round.obj@1" can't be removed, since it's in snapshot 3`,
    )
    expect ok("list 3") == "caps/gold.mtl@1\ncaps/round.obj@1\nround.obj@1\n"
  })
}

test "a save stores what's new or changed, and shares the rest with any snapshot" with scenarios {
  with_store(() => {
    for path in ["round", "caps/round", ".views"] { write_file("work/{path}", bottle(1)) }
    expect save_work() == "Snapshot 1: 3 new, 0 changed, 0 gone, 0 unchanged"
    expect save_work() == "Snapshot 2: 0 new, 0 changed, 0 gone, 3 unchanged"

    write_file("work/round", bottle(2))
    delete("work/caps")
    expect save_work() == "Snapshot 3: 0 new, 1 changed, 1 gone, 1 unchanged"

    packs = names_in("store")
    for path in ["round", "caps/round"] { write_file("work/{path}", bottle(1)) }
    expect save_work() == "Snapshot 4: 1 new, 1 changed, 0 gone, 1 unchanged"
    expect names_in("store") == packs
    expect shape() == ".views@1 caps/round@1<.views@1 round@1<.views@1 round@3"
    expect retrieved("caps/round@1") == bottle(1) and retrieved("round@3") == bottle(2)
    expect_refusal(
      "store remove round@1",
      `"round@1" can't be removed, since it's in snapshots 1, 2, 4`,
    )
  })
}

test "a save is compared with the latest snapshot that remains" with scenarios {
  with_three_snapshots(() => {
    _ = ok("forget 3")
    expect save_work() == "Snapshot 4: 0 new, 1 changed, 0 gone, 1 unchanged"
    expect shape() == "a@1 a@2<a@1 a@4<a@2 b@1"
  })
}

test "log shows each snapshot, and list its versions" with scenarios {
  with_store(() => {
    expect ok("log") == ""
    make_folders("work/empty")
    expect save_work() == "Snapshot 1: 0 new, 0 changed, 0 gone, 0 unchanged"
    write_file("work/round", bottle(1))
    _ = ok("save work --note 'a first try'")
    write_file("work/caps/gold", bottle(2))
    _ = ok("save work/ --note ''")

    expect logged() == ["1 0", "2 1 a first try", "3 2"]
    expect ok("list 1") == "" and ok("list 3") == "caps/gold@3\nround@2\n"
    for number in [0, 4] {
      expect_refusal("store list {number}", "there's no snapshot {number}")
    }
  })
}

test "a store below the saved folder is left out, however it's named" with scenarios {
  name = each("work/old/shelf", "./work/old/../old/shelf/", "link")
  with_machine(() => {
    write_file("work/old/shelf.obj", "a shelf")
    write_file("work/shelf/catalog", "a price list")
    expect run_command("work/old/shelf init").exit_code == 0
    make_link("link", to: "work/old/shelf")
    expect run_command("{name} save work").stdout
      == "Snapshot 1: 2 new, 0 changed, 0 gone, 0 unchanged\n"
  })
}

// Saves that are refused

table Obstacle  | message: Str {
  link          | `"work/z/z" is a link, and only files and folders can be saved`
  pipe          | `"work/z/z" is a pipe, and only files and folders can be saved`
  closed_file   | `"work/z/z": access is denied`
  closed_folder | `"work/z/z": access is denied`
  bad_name      | `"work/z/\x{ff}" can't be saved, since its path isn't UTF-8`
}

fn Obstacle.make(self) {
  make_folders("work/z")
  match self {
    :link => make_link("work/z/z", to: "round")
    :pipe => main_host().run_function(() => file_details.make_pipe("work/z/z", 0o600))
    :closed_file => write_file("work/z/z", "a secret")
    :closed_folder => make_folders("work/z/z")
    :bad_name => write_file("work/z/{system.decode_file_name([0xff])}", "a cap")
  }

  if self is :closed_file | :closed_folder { chmod("work/z/z", 0) }
}

test "a save is refused whole for what it can't record, and uses no number" with scenarios {
  obstacle = each(Obstacle.all)
  with_store(() => {
    write_file("work/round", bottle(1))
    obstacle.make()
    expect_refusal("store save work", obstacle.message)
    expect names_in("store") == ["catalog"]

    move("work/z", "z")
    expect save_work() == "Snapshot 1: 1 new, 0 changed, 0 gone, 0 unchanged"
  })
}

test "a version never takes the name of an added file, even one with its bytes" with scenarios {
  added = each("round", "square")
  with_store(() => {
    _ = ok("add {added} --as round@1")
    write_file("work/round", bottle(1))
    expect_refusal(
      "store save work",
      `a new version needs the name "round@1", which another stored file has. Rename that file`,
    )
  })
}

test "the store, a missing folder and a file can't be saved" with scenarios {
  with_store(() => {
    write_file("store/notes/todo", "a taller cap")
    make_link("link", to: "store")
    for folder in ["store", "store/notes", "link", "link/notes/"] {
      expect_refusal(
        "store save {folder}",
        "\"{folder}\" is the store's own folder, or is inside it",
      )
    }

    expect_refusal("store save work", `"work": no such file or folder`)
    expect_refusal("store save round", `"round": it isn't a folder`)
  })
}
