// The `add` command, which reads its pipes before it waits for the store, and its files after.
part of main

fn add(folder: io.Folder, options: Add) {
  claim if succeeds { store.commit returned _ and pack.write never failed }
  claim before store.commit(_, saved) {
    last store.load returned loaded
      and saved.catalog.limits == loaded.catalog.limits
      and every name, entry in loaded.catalog.files {
        saved.catalog.design_of(name) == entry.design
      }
  }

  claim before store.commit(_, saved) {
    every file in options.files { is_stored(file, options.name_for(file), saved.catalog) }
  }

  // The snapshots stay, and no later forget can take a file that's added.
  claim before store.commit(_, saved) {
    last store.load returned loaded
      and history.forgets_just([], loaded.catalog.history, saved.catalog.history)
      and every file in options.files {
        not saved.catalog.history.disposable.has(options.name_for(file))
      }
  }

  piped = read_pipes(options.files)
  store.change(folder, (edit opened) => add_files(edit opened, options, piped))
}

// Returns the contents of those that aren't plain files, by their positions. A pipe is read before
// the store is locked, since its writer may be waiting for that lock.
fn read_pipes(files: [cli.File]) -> Map<Size, List<u8>> {
  claim if succeeds {
    every at, contents in result { at < files.size and was_read_from(files[at], contents) }
  }

  var piped = Map<Size, List<u8>>()
  for index, file in files {
    if io.stat(file.path())?.kind != :file { piped[index] = working.read(file.path()) }
  }

  piped
}

// `piped` has the contents that have already been read, by their positions among the files.
fn add_files(edit opened: store.Store, options: Add, piped: Map<Size, List<u8>>) {
  claim every name, entry in old opened.catalog.files {
    opened.catalog.design_of(name) == entry.design
  }

  claim history.forgets_just([], old opened.catalog.history, opened.catalog.history)
  claim if succeeds {
    every file in options.files {
      not opened.catalog.history.disposable.has(options.name_for(file))
    }
  }

  claim if succeeds {
    pack.write never failed and every index, file in options.files {
      match piped.get(index) {
        some(contents) =>
          opened.catalog.design_of(options.name_for(file))?.digest == sha256.sha256(contents)
        none => is_stored(file, options.name_for(file), opened.catalog)
      }
    }
  }

  for index, file in options.files {
    match piped.get(index) {
      some(contents) => changes.add(edit opened, options.name_for(file), contents)
      none => changes.add(edit opened, options.name_for(file), working.read(file.path()))
    }
  }
}

fn Add.name_for(self, file: cli.File) -> Text { @name else own_name(file.text()) }

// Returns a path's last part.
fn own_name(path: Str) -> Text { path.cut_last('/').1 else path }

spec fn was_read_from(file: cli.File, contents: [u8]) -> Bool {
  any working.read(path) returned found { path == file.path() and found == contents }
}

// Whether the catalog has what was read from this file, under this name.
spec fn is_stored(file: cli.File, name: Str, catalog: Catalog) -> Bool {
  any working.read(path) returned contents {
    path == file.path() and catalog.design_of(name)?.digest == sha256.sha256(contents)
  }
}
