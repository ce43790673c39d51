import ./catalog { Design, Entry, Extent, Limits }
import ./sketch { Sketch }

fn put(edit files: Catalog, name: Str, base: Text?, size: Size, is_favorite: Bool = false) {
  files.put(name, Entry {
    design: Design { size: 10_000, digest: [0; 32], sketch: Sketch([]), is_favorite },
    base,
    extent: Extent { pack: 1, offset: 0, size },
    depth: files.depth_below(base),
  })
}

test "a report, worked by hand" {
  var files = Catalog(Limits { steps: 3, favorite_steps: 1 })
  put(edit files, "square", none, 10_000)
  put(edit files, "round", none, 10_000)
  put(edit files, "tall", "round", 700, is_favorite: true)
  put(edit files, "capped", "round", 200)
  put(edit files, "sloped", "capped", 30)
  expect report(files, 21_500) == """
    FILE            SIZE  STORED  STEPS  BYTES READ
    round         10,000  10,000      0      10,000
    ├─ capped     10,000     200      1      10,200
    │  └─ sloped  10,000      30      2      10,230
    └─ tall *     10,000     700      1      10,700
    square        10,000  10,000      0      10,000

    Files:      5, of which 2 whole
    Most steps: 3, or 1 for a favorite (*)
    Full size:  50,000 bytes
    On disk:    21,500 bytes, with 570 for the catalog, seals and old data
    Saved:      28,500 bytes (57.0%)

    """
}

test "an empty store has cost some space, and no share of anything" {
  expect report(Catalog(Limits { steps: 3, favorite_steps: 1 }), 60)
    .ends_with("Saved:      -60 bytes\n")
}

fn snapshot(timestamp: Str, note: Str, paths: [Text]) -> Snapshot {
  saved_at = time.parse(timestamp) else panic("the time is misspelled")
  Snapshot { time: saved_at, note, versions: Map.of(paths, path => (path, "{path}@1")) }
}

test "a log, worked by hand" {
  var history = History()
  expect log(history).is_empty()
  history.record(snapshot("2027-01-08T14:05:59Z", "", ["round", "cap"]), Set())
  history.record(snapshot("2027-01-09T00:30:00+01:00", "épaule large", []), Set())
  expect log(history) == "1\t2027-01-08 14:05\t2\t\n2\t2027-01-08 23:30\t0\tépaule large\n".bytes
}

test "versions are listed in the byte order of their paths, and not of their names" {
  // Stet spells the last two with escapes.
  paths: List<Text> = ["B", "a", "a-b", "a.b/c", "a/b", "a0", "é", "\u{10fef0}", "\u{10fef5}"]
  spelled = paths.reversed().map(path => system.decode_file_name(path))
  expect listing(snapshot("2027-01-08T14:05:00Z", "", spelled))
    == paths.map(path => "{path}@1\n").join("").bytes
}
