// What the tests in this folder share. A helper that only one file needs is in that file.
import file_details
import io
import server/scenarios { CommandResult, main_host, read_file_bytes, run_command, write_file }
import ../catalog { Entry }
import ../main { with_machine }
import ../problem { Problem }
import ../samples { bottle }
import ../store { Store }
import ../test_store { change_store, stored_catalog }

// The simulated machine's files

pub fn contents_of(path: Str) -> List<u8> {
  read_file_bytes(path) else panic("the file is missing")
}

pub fn names_in(folder: Path) -> List<Text> {
  main_host().run_function(() => io.list_names(folder))
}

// The contents of files, by their paths below some folder.
pub type Files = Map<Text, List<u8>>

pub fn files_in(folder: Path) -> Files {
  main_host().run_function(() => {
    top = io.Folder.open_to_read(folder)
    files = top.walk(enter: _ => true).filter(entry => entry.stat.kind is not :folder)
    Map.of(files, entry => (entry.name, top.read(entry.name)))
  })
}

// The folder's other files stay.
pub fn write_files(folder: Str, files: Files) {
  for path, contents in files { write_file("{folder}/{path}", contents) }
}

pub fn flip_byte(path: Str, at: Size) {
  var contents = contents_of(path)
  contents[at] ^= 1
  write_file(path, contents)
}

pub fn move(from: Path, to: Path) { main_host().run_function(() => io.rename(from, to)) }

pub fn delete(path: Path) { main_host().run_function(() => io.remove_tree(path)) }

pub fn make_folders(path: Path) { main_host().run_function(() => io.make_folders(path)) }

pub fn make_link(link: Path, to: Path) {
  main_host().run_function(() => file_details.make_symlink(to, link))
}

pub fn chmod(path: Path, mode: Int) {
  main_host().run_function(() => file_details.chmod(path, mode))
}

// Commands on the store, which is in the folder `store`

// Runs a command that has to succeed without a warning, and returns what it printed.
pub fn ok(command: Str) -> Text {
  outcome = run_command("store {command}")
  expect (outcome.exit_code, outcome.stderr) == (0, "")
  outcome.stdout
}

// This takes a whole command line, so it can name another store.
pub fn expect_refusal(command: Str, message: Str) {
  expect run_command(command) == CommandResult { exit_code: 1, stderr: "bottles: {message}\n" }
}

pub fn retrieved(name: Str) -> List<u8>? {
  _ = ok("get {name} -o out")
  read_file_bytes("out")
}

// Saves the folder `work`, and returns what that printed, without its line ending.
pub fn save_work() -> Text { ok("save work").trim_end() }

// Returns the log without its times.
pub fn logged() -> List<Text> {
  ok("log").lines().map(line => {
    [number, _, count, note] = line.split('\t').list() else panic("a line has four fields")
    "{number} {count} {note}".trim_end()
  })
}

// The store from the inside, for what no command shows or does

pub fn stored_entries() -> Map<Text, Entry> {
  main_host().run_function(() => stored_catalog().files)
}

// Describes the trees by name, as in "a b<a", where a is whole and b is based on it.
pub fn shape() -> Text {
  stored_entries()
    .map((name, entry) => if entry.base is some(base) { "{name}<{base}" } else { name })
    .sorted()
    .join(" ")
}

pub fn change_directly(work: fn(edit Store) fails Problem | io.Error) {
  main_host().run_function(() => change_store(work))
}

// Stores to start from

// Starts with an empty store. Each of round, capped and sloped is nearest to the one before it.
pub fn with_store(options: Str = "", scene: fn()) {
  with_machine(() => {
    write_file("round", bottle(1))
    write_file("capped", bottle(1, cap: 1))
    write_file("sloped", bottle(1, shoulder: 1, cap: 1))
    write_file("square", bottle(2))
    _ = ok("init {options}")
    scene()
  })
}

// These files are text, so that `get` can print them. Each is based on the one before.
pub fn with_small_family(scene: fn()) {
  with_store(() => {
    var model = "a round bottle of smoked glass"
    for name in ["one", "two", "three", "four", "five"] {
      model += ", with facet number {name} on its shoulder"
      write_file(name, model)
    }

    _ = ok("add one two three")
    expect shape() == "one three<two two<one"
    scene()
  })
}

// Starts with a snapshot of each of round, capped and sloped as `a`, beside an unchanging `b`.
pub fn with_three_snapshots(options: Str = "", scene: fn()) {
  with_store(options, () => {
    write_file("work/b", bottle(2))
    for name in ["round", "capped", "sloped"] {
      write_file("work/a", contents_of(name))
      _ = save_work()
    }

    expect shape() == "a@1 a@2<a@1 a@3<a@2 b@1"
    scene()
  })
}

// The second snapshot's `a` is based on the first's, and the working folder has changed again.
pub fn with_two_snapshots(scene: fn()) {
  with_store(() => {
    var model = "a round bottle of smoked glass"
    write_file("work/caps/b", "a gold cap")
    for facet in ["one", "two", "three"] {
      model += ", with facet number {facet} on its shoulder"
      write_file("work/a", model)
      if facet != "three" { _ = save_work() }
    }

    write_file("work/c", "a square flask")
    expect shape() == "a@1 a@2<a@1 caps/b@1"
    scene()
  })
}
