// Reads the command line, `bottles STORE COMMAND`, and runs that command.
must only panic explicitly

part main/add, main/commands, main/effects

import cli
import file_details
import io
import sha256
import system
import ./catalog { Catalog, Limits }
import ./changes
import ./history
import ./new_folder
import ./pack
import ./problem { Problem }
import ./repack
import ./report { listing, log, report }
import ./snapshots
import ./store
import ./working

// Stores large, similar files as differences from one another.
data Options {
  folder: cli.File,  // the store's folder
  command: Command,
}

type Command =
  | init(Init)  // make an empty store
  | add(Add)  // store files
  | get(name: Text, Get)  // get a file back
  | remove(names: Names)  // delete files
  | rename(old_name: Text, new_name: Name, Rename)  // give a file another name
  | favorite(names: Names)  // keep files close to a whole copy
  | unfavorite(names: Names)  // treat them like the rest again
  | repack(Repack)  // rearrange every file into one new pack
  | report  // show the space saved, and what each file costs to get back
  | verify  // check every seal, and rebuild every file
  | save(folder: cli.File, Save)  // record every file below a folder as a new snapshot
  | log  // show every snapshot
  | list(snapshot: Int)  // name a snapshot's versions
  | checkout(snapshot: Int, folder: cli.File)  // make a new folder with a snapshot's files
  | forget(snapshots: Numbers)  // delete snapshots, and the versions that only they hold

data Init {
  max_steps: Size = 4,       // the most differences to apply to get a file back
  favorite_steps: Size = 1,  // the same for a favorite
}

data Add {
  files: List<cli.File> where it.size > 0,
  name: Name?,  // store it under this name, and not its own
} where name is none or files.size == 1, "--as names just one file"

data Get {
  out: cli.File?,  // write it here, and not to standard output
}

data Rename {
  replace: Bool,  // delete any other file that has the new name
}

data Repack {
  max_steps: Size?,       // change the store's limit
  favorite_steps: Size?,  // change its limit for favorites
}

data Save {
  note: Note = "",  // say what's special about this snapshot
}

type Names = List<Text> where it.size > 0
type Numbers = List<Int> where it.size > 0
type Name = Text where not it.is_empty(), "can't be empty"

type Note = Text
  where not it.char_list().any(is_tab_or_line_break), "can't have a tab or a line break"

fn is_tab_or_line_break(char: Char) -> Bool {
  char is '\t'..='\r' | '\u{85}' | '\u{2028}' | '\u{2029}'
}

Options is cli.Cli { folder as "STORE", command as "COMMAND" }
Add is cli.Cli { files as "FILE", name as "--as NAME" }
Get is cli.Cli { out as "-o --out FILE" }
Save is cli.Cli { note as "--note TEXT" }

fn main() -> u8 {
  options = cli.read<Options>("bottles") catch e { return cli.report(e) }
  run(options.folder.path(), options.command) catch e {
    return io.report(1, system.unquoted_line("bottles: {e}"))
  }

  0
}

fn run(path: Path, command: Command) {
  // A command stays with the one folder that it opens, and only `init` makes one.
  claim io.Folder.open_to_edit.calls.size <= 1
  claim command is :init(_) or io.make_folders never called

  if command is :init(_) { io.make_folders(path) }
  folder = store.open(path)
  refuse_paths_in_store(path, command)
  match command {
    :init(init) =>
      store.create(folder, Limits { steps: init.max_steps, favorite_steps: init.favorite_steps })
    :add(options) => add(folder, options)
    :get(name, options) => get(folder, name, options.out?.path())
    :remove(names) => remove(folder, names)
    :rename(from, to, options) => rename(folder, from, to, options.replace)
    :favorite(names) => set_favorites(folder, names, true)
    :unfavorite(names) => set_favorites(folder, names, false)
    :repack(options) => repack_store(folder, options)
    :verify => verify(folder)
    :save(working_folder, options) => save(folder, working_folder.path(), options.note)
    :log => print(store.inspect(folder, opened => log(opened.catalog.history)))
    :list(number) =>
      print(store.inspect(folder, opened => listing(opened.catalog.history.snapshot(number))))
    :checkout(number, target) =>
      store.inspect(folder, opened => snapshots.check_out(opened, number, target.path()))
    :forget(numbers) => forget(folder, numbers)
    :report => print(store.inspect(folder, opened => report(opened.catalog, opened.disk_size())))
  }
}

// These go by the store's path, so they're asked at once, while it still leads to the open folder.
fn refuse_paths_in_store(store_path: Path, command: Command) {
  match command {
    :get(_, options) => if options.out is some(out) and would_save_in(store_path, out.path()) {
      fail Problem.output_in_store
    }
    :save(folder, _) | :checkout(_, folder) => if io.is_within(folder.path(), store_path) {
      fail Problem.folder_in_store(folder.path().display())
    }
    else => {}
  }
}

fn would_save_in(folder: Path, out: Path) -> Bool {
  match io.stat(out)?.kind {
    // `is_within` doesn't follow a link to a free name, as saving does.
    none => io.is_within(file_details.resolve_link(out), folder)
    some(:file | :folder) => io.is_within(out, folder)
    else => false  // A pipe or a device may not be in any folder.
  }
}

// A new pack is synced before it takes its name. This belongs with the claims in main/effects.stet,
// but a whole program's `claim before` has to be in this file.
claim before store.record_seal { last pack.Writer.finish returned _ }
