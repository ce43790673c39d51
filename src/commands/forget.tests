// Forgetting snapshots. rename.tests has what becomes of a version that was renamed.
import server/scenarios { write_file }
import ../history { Snapshot }
import ./helpers {
  contents_of, expect_refusal, files_in, logged, names_in, ok, retrieved, save_work, shape,
  with_three_snapshots,
}

test "forgetting deletes just the versions that no other snapshot holds" with scenarios {
  with_three_snapshots(() => {
    expect_refusal("store forget 1 4", "there's no snapshot 4")
    expect ok("forget 2 1 2") == ""
    expect logged() == ["3 2"] and shape() == "a@3 b@1"
    _ = ok("checkout 3 monday")
    expect files_in("monday") == files_in("work")
    expect_refusal("store forget 2", "there's no snapshot 2")

    _ = ok("forget 3")
    expect names_in("store") == ["catalog"]
    expect save_work() == "Snapshot 4: 2 new, 0 changed, 0 gone, 0 unchanged"
  })
}

test "a favorite or added version outlasts its snapshots, as an ordinary file" with scenarios {
  command = each("favorite a@2", "add capped --as a@2")
  with_three_snapshots(() => {
    for step in [command, "repack", "forget 1 2", "unfavorite a@2"] { _ = ok(step) }
    write_file("work/a", contents_of("capped"))
    _ = save_work()
    expect ok("list 4") == "a@4\nb@1\n"

    _ = ok("forget 3 4")
    expect shape() == "a@2" and retrieved("a@2") == contents_of("capped")
    _ = ok("remove a@2")
  })
}
