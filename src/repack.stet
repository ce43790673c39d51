// Arranges all of a store's files afresh, and writes them into one new pack.
import cores
import ./catalog { Catalog, Entry, Limits }
import ./differ { Differ }
import ./plan { Choice, Placement }
import ./sketch { Sketch }
import ./store { Store }

// How many of a file's nearest relatives are always measured.
const nearest_count = 3

pub fn repack(edit store: Store, limits: Limits) {
  names = names_by_rank(store.catalog)
  placements = plan.arrange(measure(store, names, limits))
  write(edit store, names, placements, limits)
}

// Favorites rank first, since they'll be near a root. The digests shuffle the rest.
fn names_by_rank(catalog: Catalog) -> List<Text> {
  catalog.files.keys().sorted().sorted_by(name => {
    design = catalog.files[name].design
    (not design.is_favorite, design.digest.load_be64(0))
  })
}

// Returns the files to try as bases for one of them, given all of their sketches in order of rank.
//
// Near relatives alone would run out of steps along a line of drafts. So going outward, this also
// takes each relative that outranks all the nearer ones. That's about log n of them, at all
// distances, and neighbors agree on them, so they make good hubs.
fn candidate_bases(sketches: [Sketch], file: Size) -> List<Size> {
  var candidates = List<Size>(), best_rank = sketches.size
  for other in sketches[file].relatives(sketches) {
    if other == file { continue }
    if candidates.size < nearest_count or other < best_rank { candidates.push(other) }
    best_rank = min(best_rank, other)
  }

  candidates
}

// The files to measure against one base, which is then only rebuilt and indexed once.
data Trial { base: Size, targets: List<Size> = [] }

fn choose_trials(catalog: Catalog, names: [Text]) -> List<Trial> {
  sketches = names.map(name => catalog.files[name].design.sketch)
  var trials = List.filled_by(names.size, base => Trial { base })
  for file, name in names {
    for base in candidate_bases(sketches, file) { trials[base].targets.push(file) }

    // With its current base among the choices, the plan can always do as well as the last one.
    if catalog.files[name].base is some(current) {
      base = names.find(current) else panic("every base is in the catalog")
      trials[base].targets.push_unique(file)
    }
  }

  trials.filter(trial => not trial.targets.is_empty())
}

// Keeps only the differences' sizes, since there are too many to hold in memory.
fn measure(store: Store, names: [Text], limits: Limits) -> List<plan.File> {
  trials = choose_trials(store.catalog, names)
  sizes = cores.map(trials, trial => {
    base = store.get(names[trial.base])
    differ = Differ(base)
    trial.targets.map(target => differ.difference(store.get(names[target])).size)
  })

  var files = names.map(name => {
    entry = store.catalog.files[name]
    allowed_steps = limits.allowed_steps(entry.design.is_favorite)
    plan.File { size: entry.design.size, allowed_steps, current_steps: entry.depth, choices: [] }
  })

  for i, trial in trials {
    for j, target in trial.targets {
      files[target].choices.push(Choice { base: trial.base, size: sizes[i][j] })
    }
  }

  files
}

fn write(edit store: Store, names: [Text], placements: [Placement], limits: Limits) {
  // A base has to be in the new catalog before its dependents.
  order = placements.sorted_indexes((a, b) => a.level < b.level)
  links =
    order.map(file => (names[file], placements[file].choice.map(choice => names[choice.base])))

  source = copy store
  var packed = Catalog(limits)
  store.write_pack(append => {
    for batch in links.chunks(cores.count()) {
      payloads = cores.map(batch, ((name, base)) => payload(source, name, base))
      for i, (name, base) in batch {
        design = source.catalog.files[name].design
        packed.put(name, Entry {
          design,
          base,
          extent: append(payloads[i]),
          depth: packed.depth_below(base),
        })
      }
    }
  })

  store.catalog = packed
}

fn payload(store: Store, name: Str, base: Text?) -> List<u8> {
  contents = store.get(name)
  base_contents = store.get(base else return contents)
  Differ(base_contents).difference(contents)
}
