// Shows a store's trees, what each file costs to get back, and the space that's saved. Also
// shows its snapshots.
import system
import time
import unicode
import ./catalog { Catalog, total_size }
import ./history { History, Snapshot }

// `disk_size` is that of the catalog and its packs, including parts that no file uses any more.
pub fn report(catalog: Catalog, disk_size: Size) -> Text {
  var rows: List<List<Text>> = [["FILE", "SIZE", "STORED", "STEPS", "BYTES READ"]]
  for row in tree_rows(catalog) {
    chain = catalog.chain(row.name)
    entry = chain[0]
    rows.push([
      "{row.branch}{row.name}{if entry.design.is_favorite { " *" } else { "" }}",
      entry.design.size.with_commas(),
      entry.extent.size.with_commas(),
      "{chain.size - 1}",
      total_size(chain.map(link => link.extent.size)).with_commas(),
    ])
  }

  files = unicode.format_table(rows, [:left, :right, :right, :right, :right])
  "{files}\n{summary(catalog, disk_size)}"
}

// `branch` is drawn before the name, and `trunk` before the branches of those that are based on it.
data Row { name: Text, branch: Text = "", trunk: Text = "" }

// Lists each root by name, followed by the files below it.
fn tree_rows(catalog: Catalog) -> List<Row> {
  claim every row in result { catalog.files.has(row.name) }

  by_base = names_by_base(catalog)
  roots = by_base.get(none) else return []
  var rows = List<Row>(), pending = roots.reversed().map(name => Row { name })
  while pending.pop() is some(row) {
    invariant every listed in rows { catalog.files.has(listed.name) }
    invariant every waiting in pending { catalog.files.has(waiting.name) }

    if by_base.get(row.name) is some(children) {
      for index, name in reverse children {
        is_last = index == children.size - 1
        pending.push(Row {
          name,
          branch: row.trunk + if is_last { "└─ " } else { "├─ " },
          trunk: row.trunk + if is_last { "   " } else { "│  " },
        })
      }
    }

    rows.push(row)
  }

  rows
}

fn names_by_base(catalog: Catalog) -> Map<Text?, List<Text>> {
  claim every _, names in result {
    every name in names { catalog.files.has(name) }
  }

  catalog.files.keys().sorted().group_by(name => catalog.files[name].base)
}

fn summary(catalog: Catalog, disk_size: Size) -> Text {
  entries = catalog.files.values()
  whole_count = entries.count(entry => entry.base is none)
  full_size = total_size(entries.map(entry => entry.design.size))
  overhead = disk_size - catalog.stored_size()
  saved = full_size - disk_size
  share = if full_size > 0 { " ({(100.0 * F64(saved) / F64(full_size)).to_fixed(1)}%)" } else { "" }
  limits = catalog.limits
  """
    Files:      {entries.size}, of which {whole_count} whole
    Most steps: {limits.allowed_steps(false)}, or {limits.allowed_steps(true)} for a favorite (*)
    Full size:  {full_size.with_commas()} bytes
    On disk:    {disk_size.with_commas()} bytes, with {overhead.with_commas()} for the catalog, seals and old data
    Saved:      {saved.with_commas()} bytes{share}

    """
}

// Notes and paths are kept as Stet spells a file's name, so these two give back their own bytes.

pub fn log(history: History) -> List<u8> {
  history.numbers().flat_map(number => {
    snapshot = history.snapshots[number]
    clock = time.time_of_day(snapshot.time)
    minute = "{time.date(snapshot.time)} {clock.hour.zero_pad(2)}:{clock.minute.zero_pad(2)}"
    system.raw_name_bytes("{number}\t{minute}\t{snapshot.versions.size}\t{snapshot.note}\n")
  })
}

pub fn listing(snapshot: Snapshot) -> List<u8> {
  snapshot.versions.entry_list()
    .sorted_by(version => system.raw_name_bytes(version.key))
    .flat_map(version => system.raw_name_bytes("{version.value}\n"))
}
