// bottles STORE COMMAND
must only panic explicitly

part main/effects

import cli
import file_details
import io
import sha256
import system
import ./catalog { Catalog, Limits }
import ./changes
import ./history
import ./new_folder
import ./pack
import ./problem { Problem }
import ./repack
import ./report { listing, log, report }
import ./snapshots
import ./store
import ./working

// Stores large, similar files as differences from one another.
data Options {
  folder: cli.File,  // the store's folder
  command: Command,
}

type Command =
  | init(Init)  // make an empty store
  | add(Add)  // store files
  | get(name: Text, Get)  // get a file back
  | remove(names: Names)  // delete files
  | rename(old_name: Text, new_name: Name, Rename)  // give a file another name
  | favorite(names: Names)  // keep files close to a whole copy
  | unfavorite(names: Names)  // treat them like the rest again
  | repack(Repack)  // rearrange every file into one new pack
  | report  // show the space saved, and what each file costs to get back
  | verify  // check every seal, and rebuild every file
  | save(folder: cli.File, Save)  // record every file below a folder as a new snapshot
  | log  // show every snapshot
  | list(snapshot: Int)  // name a snapshot's versions
  | checkout(snapshot: Int, folder: cli.File)  // make a new folder with a snapshot's files
  | forget(snapshots: Numbers)  // delete snapshots, and the versions that only they hold

data Init {
  max_steps: Size = 4,       // the most differences to apply to get a file back
  favorite_steps: Size = 1,  // the same for a favorite
}

data Add {
  files: List<cli.File> where it.size > 0,
  name: Name?,  // store it under this name, and not its own
} where name is none or files.size == 1, "--as names just one file"

data Get {
  out: cli.File?,  // write it here, and not to standard output
}

data Rename {
  replace: Bool,  // delete any other file that has the new name
}

data Repack {
  max_steps: Size?,       // change the store's limit
  favorite_steps: Size?,  // change its limit for favorites
}

data Save {
  note: Note = "",  // say what's special about this snapshot
}

type Names = List<Text> where it.size > 0
type Numbers = List<Int> where it.size > 0
type Name = Text where not it.is_empty(), "can't be empty"

type Note = Text
  where not it.char_list().any(is_tab_or_line_break), "can't have a tab or a line break"

fn is_tab_or_line_break(char: Char) -> Bool {
  char is '\t'..='\r' | '\u{85}' | '\u{2028}' | '\u{2029}'
}

Options is cli.Cli { folder as "STORE", command as "COMMAND" }
Add is cli.Cli { files as "FILE", name as "--as NAME" }
Get is cli.Cli { out as "-o --out FILE" }
Save is cli.Cli { note as "--note TEXT" }

// Each command claims how the catalog that it saves differs from the one that it loaded.

fn add(folder: io.Folder, options: Add) {
  claim if succeeds { store.commit returned _ and pack.write never failed }
  claim before store.commit(_, saved) {
    last store.load returned loaded
      and saved.catalog.limits == loaded.catalog.limits
      and every name, entry in loaded.catalog.files {
        saved.catalog.design_of(name) == entry.design
      }
  }

  claim before store.commit(_, saved) {
    every file in options.files { is_stored(file, options.name_for(file), saved.catalog) }
  }

  // The snapshots stay, and no later forget can take a file that's added.
  claim before store.commit(_, saved) {
    last store.load returned loaded
      and history.forgets_just([], loaded.catalog.history, saved.catalog.history)
      and every file in options.files {
        not saved.catalog.history.disposable.has(options.name_for(file))
      }
  }

  // A pipe is read before the store is locked, since its writer may be waiting for that lock.
  var piped = Map<Size, List<u8>>()
  for index, file in options.files {
    invariant every at, contents in piped {
      at < options.files.size and was_read(options.files[at], contents)
    }

    if io.stat(file.path())?.kind != :file { piped[index] = working.read(file.path()) }
  }

  store.change(folder, (edit opened) => add_files(edit opened, options, piped))
}

// `piped` has the contents that have already been read, by their positions among the files.
fn add_files(edit opened: store.Store, options: Add, piped: Map<Size, List<u8>>) {
  claim every name, entry in old opened.catalog.files {
    opened.catalog.design_of(name) == entry.design
  }

  claim history.forgets_just([], old opened.catalog.history, opened.catalog.history)
  claim if succeeds {
    every file in options.files {
      not opened.catalog.history.disposable.has(options.name_for(file))
    }
  }

  claim if succeeds {
    pack.write never failed and every index, file in options.files {
      match piped.get(index) {
        some(contents) =>
          opened.catalog.design_of(options.name_for(file))?.digest == sha256.sha256(contents)
        none => is_stored(file, options.name_for(file), opened.catalog)
      }
    }
  }

  for index, file in options.files {
    match piped.get(index) {
      some(contents) => changes.add(edit opened, options.name_for(file), contents)
      none => changes.add(edit opened, options.name_for(file), working.read(file.path()))
    }
  }
}

spec fn was_read(file: cli.File, contents: [u8]) -> Bool {
  any working.read(path) returned found { path == file.path() and found == contents }
}

// Whether the catalog has what was read from this file, under this name.
spec fn is_stored(file: cli.File, name: Str, catalog: Catalog) -> Bool {
  any working.read(path) returned contents {
    path == file.path() and catalog.design_of(name)?.digest == sha256.sha256(contents)
  }
}

fn Add.name_for(self, file: cli.File) -> Text { @name else own_name(file.text()) }

// Returns a path's last part.
fn own_name(path: Str) -> Text { path.cut_last('/').1 else path }

fn get(folder: io.Folder, name: Str, out: Path?) {
  // The output is only touched once the named file has been rebuilt, so a refusal leaves it alone.
  claim before io.save_or_print(target, _) {
    identical(target, out) and store.Store.get(_, name) returned _
  }

  claim if succeeds { io.save_or_print returned _ }

  contents = store.inspect(folder, opened => opened.get(name))
  io.save_or_print(out, write => write(contents))
}

fn would_save_in(folder: Path, out: Path) -> Bool {
  match io.stat(out)?.kind {
    // `is_within` doesn't follow a link to a free name, as saving does.
    none => io.is_within(file_details.resolve_link(out), folder)
    some(:file | :folder) => io.is_within(out, folder)
    else => false  // A pipe or a device may not be in any folder.
  }
}

fn remove(folder: io.Folder, names: [Text]) {
  claim if succeeds { store.commit returned _ and pack.write never failed }
  claim before store.commit(_, saved) {
    last store.load returned loaded
      and saved.catalog.limits == loaded.catalog.limits
      and identical(saved.catalog.history, loaded.catalog.history)
      and every name: Text {
        saved.catalog.design_of(name)
          == if names.has(name) { none } else { loaded.catalog.design_of(name) }
      }
  }

  store.change(folder, (edit opened) => changes.remove(edit opened, Set.of(names)))
}

fn rename(folder: io.Folder, from: Str, to: Str, may_replace: Bool) {
  claim if succeeds { store.commit returned _ and pack.write never failed }
  claim before store.commit(_, saved) {
    last store.load returned loaded
      and saved.catalog.limits == loaded.catalog.limits
      and saved.catalog.has_moved(from, to, loaded.catalog)
      and history.renames_just(from, to, loaded.catalog.history, saved.catalog.history)
  }

  // No snapshot loses its bytes, and no other file is deleted unless that was asked for.
  claim before store.commit(_, saved) {
    last store.load returned loaded
      and saved.catalog.keeps_snapshots(loaded.catalog)
      and (may_replace or from == to or not loaded.catalog.files.has(to))
  }

  // A file is only given up for one whose bytes have just come back from the disk.
  claim before store.commit {
    last store.load returned loaded
      and (from == to or not loaded.catalog.files.has(to) or store.Store.get(_, from) returned _)
  }

  store.change(folder, (edit opened) => changes.rename(edit opened, from, to, may_replace))
}

fn set_favorites(folder: io.Folder, names: [Text], is_favorite: Bool) {
  claim if succeeds { store.commit returned _ and pack.write never failed }
  claim before store.commit(_, saved) {
    last store.load returned loaded
      and saved.catalog.limits == loaded.catalog.limits
      and identical(saved.catalog.history, loaded.catalog.history)
      and changes.marks_just(names, is_favorite, loaded.catalog, saved.catalog)
  }

  store.change(folder, (edit opened) => {
    spec loaded = opened.catalog
    for done, name in names {
      invariant changes.marks_just(names[..done], is_favorite, loaded, opened.catalog)

      changes.set_favorite(edit opened, name, is_favorite)
    }
  })
}

fn repack_store(folder: io.Folder, options: Repack) {
  claim if succeeds { store.commit returned _ and pack.write never failed }
  claim before store.commit(_, saved) {
    last store.load returned loaded
      and saved.catalog.limits.steps == (options.max_steps else loaded.catalog.limits.steps)
      and saved.catalog.limits.favorite_steps
        == (options.favorite_steps else loaded.catalog.limits.favorite_steps)
      and identical(saved.catalog.history, loaded.catalog.history)
      and every name: Text {
        saved.catalog.design_of(name) == loaded.catalog.design_of(name)
      }
  }

  var before = 0, after = 0
  store.change(folder, (edit opened) => {
    limits = Limits {
      steps: options.max_steps else opened.catalog.limits.steps,
      favorite_steps: options.favorite_steps else opened.catalog.limits.favorite_steps,
    }

    before = opened.catalog.stored_size()
    repack.repack(edit opened, limits)
    after = opened.catalog.stored_size()
  })

  print("The files took {before.with_commas()} bytes, and now take {after.with_commas()}.\n")
}

fn save(folder: io.Folder, working_folder: Path, note: Str) {
  claim if succeeds { store.commit returned _ and pack.write never failed }
  claim before store.commit(_, saved) {
    last store.load returned loaded
      and saved.catalog.limits == loaded.catalog.limits
      and snapshots.only_adds_one(loaded.catalog, saved.catalog)
      and snapshots.has_what_was_read(saved.catalog, loaded.catalog.history.next_number)
  }

  var line = ""
  store.change(folder, (edit opened) => {
    number = opened.catalog.history.next_number
    before = opened.catalog.history.latest_versions()
    snapshots.save(edit opened, working_folder, note)
    after = opened.catalog.history.latest_versions()
    line = "Snapshot {number}: {snapshots.summary(before, after)}\n"
  })

  print(line)
}

fn forget(folder: io.Folder, numbers: [Int]) {
  claim if succeeds { store.commit returned _ and pack.write never failed }
  claim before store.commit(_, saved) {
    last store.load returned loaded
      and saved.catalog.limits == loaded.catalog.limits
      and history.forgets_just(numbers, loaded.catalog.history, saved.catalog.history)
      and snapshots.only_drops_unwanted(loaded.catalog, saved.catalog)
  }

  store.change(folder, (edit opened) => snapshots.forget(edit opened, numbers))
}

fn verify(folder: io.Folder) {
  claim if succeeds {
    any store.Store.find_damage(_) returned damage { damage.is_empty() }
  }

  damage = store.inspect(folder, opened => opened.find_damage())
  for problem in damage { print("{system.unquoted_line("{problem}")}\n") }
  if damage.any(problem => problem is :damaged_snapshot(_)) { fail Problem.snapshot_damage_found }
  if not damage.is_empty() { fail Problem.damage_found }
  print("Every pack and file is intact.\n")
}

fn print(text: [u8]) { io.with_stdout(write => write(text)) }

// These go by the store's path, so they're asked at once, while it still leads to the open folder.
fn refuse_paths_in_store(store_path: Path, command: Command) {
  match command {
    :get(_, options) => if options.out is some(out) and would_save_in(store_path, out.path()) {
      fail Problem.output_in_store
    }
    :save(folder, _) | :checkout(_, folder) => if io.is_within(folder.path(), store_path) {
      fail Problem.folder_in_store(folder.path().display())
    }
    else => {}
  }
}

fn run(path: Path, command: Command) {
  // A command stays with the one folder that it opens, and only `init` makes one.
  claim io.Folder.open_to_edit.calls.size <= 1
  claim command is :init(_) or io.make_folders never called

  if command is :init(_) { io.make_folders(path) }
  folder = store.open(path)
  refuse_paths_in_store(path, command)
  match command {
    :init(init) =>
      store.create(folder, Limits { steps: init.max_steps, favorite_steps: init.favorite_steps })
    :add(options) => add(folder, options)
    :get(name, options) => get(folder, name, options.out?.path())
    :remove(names) => remove(folder, names)
    :rename(from, to, options) => rename(folder, from, to, options.replace)
    :favorite(names) => set_favorites(folder, names, true)
    :unfavorite(names) => set_favorites(folder, names, false)
    :repack(options) => repack_store(folder, options)
    :verify => verify(folder)
    :save(working_folder, options) => save(folder, working_folder.path(), options.note)
    :log => print(store.inspect(folder, opened => log(opened.catalog.history)))
    :list(number) =>
      print(store.inspect(folder, opened => listing(opened.catalog.history.snapshot(number))))
    :checkout(number, target) =>
      store.inspect(folder, opened => snapshots.check_out(opened, number, target.path()))
    :forget(numbers) => forget(folder, numbers)
    :report => print(store.inspect(folder, opened => report(opened.catalog, opened.disk_size())))
  }
}

fn main() -> u8 {
  options = cli.read<Options>("bottles") catch e { return cli.report(e) }
  run(options.folder.path(), options.command) catch e {
    return io.report(1, system.unquoted_line("bottles: {e}"))
  }

  0
}

// A new pack is synced before it takes its name. This belongs with the claims in main/effects.stet,
// but a whole program's `claim before` has to be in this file.
claim before store.record_seal { last pack.Writer.finish returned _ }
