// The commands other than `add`. Each that changes the store claims how the catalog that it saves
// differs from the one that it loaded.
part of main

fn get(folder: io.Folder, name: Str, out: Path?) {
  // The output is only touched once the named file has been rebuilt, so a refusal leaves it alone.
  claim before io.save_or_print(target, _) {
    identical(target, out) and store.Store.get(_, name) returned _
  }

  claim if succeeds { io.save_or_print returned _ }

  contents = store.inspect(folder, opened => opened.get(name))
  io.save_or_print(out, write => write(contents))
}

fn remove(folder: io.Folder, names: [Text]) {
  claim if succeeds { store.commit returned _ and pack.write never failed }
  claim before store.commit(_, saved) {
    last store.load returned loaded
      and saved.catalog.limits == loaded.catalog.limits
      and identical(saved.catalog.history, loaded.catalog.history)
      and every name: Text {
        saved.catalog.design_of(name)
          == if names.has(name) { none } else { loaded.catalog.design_of(name) }
      }
  }

  store.change(folder, (edit opened) => changes.remove(edit opened, Set.of(names)))
}

fn rename(folder: io.Folder, from: Str, to: Str, may_replace: Bool) {
  claim if succeeds { store.commit returned _ and pack.write never failed }
  claim before store.commit(_, saved) {
    last store.load returned loaded
      and saved.catalog.limits == loaded.catalog.limits
      and saved.catalog.has_moved(from, to, loaded.catalog)
      and history.renames_just(from, to, loaded.catalog.history, saved.catalog.history)
  }

  // No snapshot loses its bytes, and no other file is deleted unless that was asked for.
  claim before store.commit(_, saved) {
    last store.load returned loaded
      and saved.catalog.keeps_snapshots(loaded.catalog)
      and (may_replace or from == to or not loaded.catalog.files.has(to))
  }

  // A file is only given up for one whose bytes have just come back from the disk.
  claim before store.commit {
    last store.load returned loaded
      and (from == to or not loaded.catalog.files.has(to) or store.Store.get(_, from) returned _)
  }

  store.change(folder, (edit opened) => changes.rename(edit opened, from, to, may_replace))
}

fn set_favorites(folder: io.Folder, names: [Text], is_favorite: Bool) {
  claim if succeeds { store.commit returned _ and pack.write never failed }
  claim before store.commit(_, saved) {
    last store.load returned loaded
      and saved.catalog.limits == loaded.catalog.limits
      and identical(saved.catalog.history, loaded.catalog.history)
      and changes.marks_just(names, is_favorite, loaded.catalog, saved.catalog)
  }

  store.change(folder, (edit opened) => {
    spec loaded = opened.catalog
    for done, name in names {
      invariant changes.marks_just(names[..done], is_favorite, loaded, opened.catalog)

      changes.set_favorite(edit opened, name, is_favorite)
    }
  })
}

fn repack_store(folder: io.Folder, options: Repack) {
  claim if succeeds { store.commit returned _ and pack.write never failed }
  claim before store.commit(_, saved) {
    last store.load returned loaded
      and saved.catalog.limits.steps == (options.max_steps else loaded.catalog.limits.steps)
      and saved.catalog.limits.favorite_steps
        == (options.favorite_steps else loaded.catalog.limits.favorite_steps)
      and identical(saved.catalog.history, loaded.catalog.history)
      and every name: Text {
        saved.catalog.design_of(name) == loaded.catalog.design_of(name)
      }
  }

  var before = 0, after = 0
  store.change(folder, (edit opened) => {
    limits = Limits {
      steps: options.max_steps else opened.catalog.limits.steps,
      favorite_steps: options.favorite_steps else opened.catalog.limits.favorite_steps,
    }

    before = opened.catalog.stored_size()
    repack.repack(edit opened, limits)
    after = opened.catalog.stored_size()
  })

  print("The files took {before.with_commas()} bytes, and now take {after.with_commas()}.\n")
}

fn save(folder: io.Folder, working_folder: Path, note: Str) {
  claim if succeeds { store.commit returned _ and pack.write never failed }
  claim before store.commit(_, saved) {
    last store.load returned loaded
      and saved.catalog.limits == loaded.catalog.limits
      and snapshots.only_adds_one(loaded.catalog, saved.catalog)
      and snapshots.has_what_was_read(saved.catalog, loaded.catalog.history.next_number)
  }

  var line = ""
  store.change(folder, (edit opened) => {
    number = opened.catalog.history.next_number
    before = opened.catalog.history.latest_versions()
    snapshots.save(edit opened, working_folder, note)
    after = opened.catalog.history.latest_versions()
    line = "Snapshot {number}: {snapshots.summary(before, after)}\n"
  })

  print(line)
}

fn forget(folder: io.Folder, numbers: [Int]) {
  claim if succeeds { store.commit returned _ and pack.write never failed }
  claim before store.commit(_, saved) {
    last store.load returned loaded
      and saved.catalog.limits == loaded.catalog.limits
      and history.forgets_just(numbers, loaded.catalog.history, saved.catalog.history)
      and snapshots.only_drops_unwanted(loaded.catalog, saved.catalog)
  }

  store.change(folder, (edit opened) => snapshots.forget(edit opened, numbers))
}

fn verify(folder: io.Folder) {
  claim if succeeds {
    any store.Store.find_damage(_) returned damage { damage.is_empty() }
  }

  damage = store.inspect(folder, opened => opened.find_damage())
  for problem in damage { print("{system.unquoted_line("{problem}")}\n") }
  if damage.any(problem => problem is :damaged_snapshot(_)) { fail Problem.snapshot_damage_found }
  if not damage.is_empty() { fail Problem.damage_found }
  print("Every pack and file is intact.\n")
}

fn print(text: [u8]) { io.with_stdout(write => write(text)) }
