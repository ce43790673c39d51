// Arranges all of a store's files afresh, and writes them into one new pack.
import cores
import ./catalog { Catalog, Entry, Limits }
import ./differ { Differ }
import ./pack
import ./plan { Choice, Placement }
import ./sketch { Sketch }
import ./store { Store }

// How many of a file's nearest relatives are always measured.
const nearest_count = 3

pub fn repack(edit store: Store, limits: Limits) {
  // No file is lost, and each keeps its name, its digest and its place among the favorites.
  claim every name: Text {
    store.catalog.design_of(name) == (old store.catalog).design_of(name)
  }

  claim if succeeds { store.catalog.limits == limits }

  names = names_by_rank(store.catalog)
  placements = plan.arrange(measure(store, names, limits))
  links = links_in_order(names, placements)

  source = copy store
  store.write_pack((edit writer, edit catalog) => {
    catalog = pack_files(source, links, limits, edit writer)
  })
}

// Favorites rank first, since they'll be near a root. The digests shuffle the rest.
fn names_by_rank(catalog: Catalog) -> List<Text> {
  claim every name: Text { result.has(name) == catalog.files.has(name) }

  catalog.files.keys().sorted().sorted_by(name => {
    design = catalog.files[name].design
    (not design.is_favorite, design.digest.load_be64(0))
  })
}

// Returns the files to try as bases for one of them, given all of their sketches in order of rank.
//
// Near relatives alone would run out of steps along a line of drafts. So going outward, this also
// takes each relative that outranks all the nearer ones. That's about log n of them, at all
// distances, and neighbors agree on them, so they make good hubs.
fn candidate_bases(sketches: [Sketch], file: Size) -> List<Size> {
  var candidates = List<Size>(), best_rank = sketches.size
  for other in sketches[file].relatives(sketches) {
    if other == file { continue }
    if candidates.size < nearest_count or other < best_rank { candidates.push(other) }
    best_rank = min(best_rank, other)
  }

  candidates
}

// The files to measure against one base, which is then only rebuilt and indexed once.
data Trial { base: Size, targets: List<Size> = [] }

fn choose_trials(catalog: Catalog, names: [Text]) -> List<Trial> {
  sketches = names.map(name => catalog.files[name].design.sketch)
  var trials = List.filled_by(names.size, base => Trial { base })
  for file, name in names {
    for base in candidate_bases(sketches, file) { trials[base].targets.push(file) }

    // With its current base among the choices, the plan can always do as well as the last one.
    if catalog.files[name].base is some(current) {
      base = names.find(current) else panic("every base is in the catalog")
      trials[base].targets.push_unique(file)
    }
  }

  trials.filter(trial => not trial.targets.is_empty())
}

// Keeps only the differences' sizes, since there are too many to hold in memory.
fn measure(store: Store, names: [Text], limits: Limits) -> List<plan.File> {
  trials = choose_trials(store.catalog, names)
  sizes = cores.map(trials, trial => {
    base = store.get(names[trial.base])
    differ = Differ(base)
    trial.targets.map(target => differ.difference(store.get(names[target])).size)
  })

  var files = names.map(name => {
    entry = store.catalog.files[name]
    allowed_steps = limits.allowed_steps(entry.design.is_favorite)
    plan.File { size: entry.design.size, allowed_steps, current_steps: entry.depth, choices: [] }
  })

  for i, trial in trials {
    for j, target in trial.targets {
      files[target].choices.push(Choice { base: trial.base, size: sizes[i][j] })
    }
  }

  files
}

data Link { name: Text, base: Text? }

// A base has to be in the new catalog before its dependents.
fn links_in_order(names: [Text], placements: [Placement]) -> List<Link> {
  require placements.size == names.size
  claim every name in names { result.any(link => link.name == name) }

  placements.sorted_indexes((a, b) => a.level < b.level).map(file => {
    Link { name: names[file], base: placements[file].choice.map(choice => names[choice.base]) }
  })
}

// Appends each file to the new pack, and returns the catalog of it.
fn pack_files(store: Store, links: [Link], limits: Limits, edit writer: pack.Writer) -> Catalog {
  claim if succeeds {
    result.limits == limits
      and (every name, entry in result.files { store.catalog.design_of(name) == entry.design })
      and every link in links { result.files.has(link.name) }
  }

  batch_size = cores.count()
  var packed = Catalog(limits), batch = List<List<u8>>()
  for done, link in links {
    if done % batch_size == 0 {
      batch = cores.map(links[done..].first_items(batch_size), next => payload(store, next))
    }

    packed.put(link.name, Entry {
      design: store.catalog.files[link.name].design,
      base: link.base,
      extent: writer.append(batch[done % batch_size]),
      depth: packed.depth_below(link.base),
    })
  }

  packed
}

fn payload(store: Store, link: Link) -> List<u8> {
  contents = store.get(link.name)
  base = link.base else return contents
  Differ(store.get(base)).difference(contents)
}
