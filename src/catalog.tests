import ./history { Snapshot }

fn whole(is_favorite: Bool = false) -> Entry {
  Entry {
    design: Design { size: 100, digest: [0; 32], sketch: Sketch([]), is_favorite },
    base: none,
    extent: Extent { pack: 1, offset: 0, size: 100 },
    depth: 0,
  }
}

fn based_on(base: Str, depth: Size, size: Size = 10, is_favorite: Bool = false) -> Entry {
  Entry { ..whole(is_favorite), base, depth, extent: Extent { pack: 1, offset: 0, size } }
}

// A line of three files, which is as long as the limit allows.
fn line() -> Catalog {
  var catalog = Catalog(Limits { steps: 2, favorite_steps: 1 })
  catalog.put("a", whole())
  catalog.put("b", based_on("a", 1))
  catalog.put("c", based_on("b", 2))
  catalog
}

test "a chain runs from a file to its whole copy" {
  expect line().chain("c") == [based_on("b", 2), based_on("a", 1), whole()]
  expect line().chain("a") == [whole()]
}

test "a file may go as deep as its limit, and no deeper" {
  expect line().accepts("d", based_on("b", 2))
  expect not line().accepts("d", based_on("c", each(2, 3)))
  expect line().accepts("d", based_on("a", 1, is_favorite: true))
  expect not line().accepts("d", based_on("b", 2, is_favorite: true))
}

test "a difference that only ties with the whole file is refused" {
  expect line().accepts("d", based_on("a", 1, size: 99))
  expect not line().accepts("d", based_on("a", 1, size: 100))
}

test "a base can't be missing, the file itself or below it" {
  expect not line().accepts("b", based_on(each("x", "b", "c"), each(0..4)))
}

test "a file's contents can't change under those that are based on it" {
  var changed = whole()
  changed.design.digest[0] = 1
  expect not line().accepts("a", changed)
}

test "orphans are the files that stay while their base goes" {
  expect line().orphans(Set.of(["a"])) == ["b"]
  expect line().orphans(Set.of(["a", "b"])) == ["c"]
  expect line().orphans(Set.of(["b", "c"])).is_empty()
}

test "once its dependents have moved, a file can go, and those below them settle" {
  var catalog = line()
  catalog.put("b", whole())
  catalog.remove(Set.of(["a"]))
  catalog.settle()
  expect catalog.files.map((name, entry) => "{name}{entry.depth}") == ["b0", "c1"]
}

data Unchecked is Bytes { limits: Limits, files: Map<Text, Entry>, history: History = History() }

test "a saved catalog that breaks a rule can't be read" {
  var saved = Unchecked { limits: line().limits, files: line().files }
  expect bytes.try_decode<Catalog>(bytes.encode(saved)) == line()
  saved.files["b"] = each(based_on("x", 1), based_on("c", 1), based_on("a", 1, size: 100))
  expect bytes.try_decode<Catalog>(bytes.encode(saved)) is none
}

fn holding(name: Str) -> History {
  var history = History()
  versions = Map<Text, Text>.of_pairs([("round", name)])
  history.record(Snapshot { time: Moment.epoch(), note: "", versions }, Set())
  history
}

test "a saved catalog whose snapshot lacks a version can't be read" {
  name = each("c", "x")
  saved = Unchecked { limits: line().limits, files: line().files, history: holding(name) }
  expect bytes.try_decode<Catalog>(bytes.encode(saved))?.history
    == if name == "c" { holding("c") } else { none }
}
