// Arranges all of a store's files afresh, and writes them into one new pack.
import cores
import ./bases { place }
import ./catalog { Catalog, Limits, is_oversized }
import ./changes
import ./differ { Differ }
import ./pack
import ./plan { Choice, Placement }
import ./sketch { Sketch }
import ./store { Store, append_file }

// How many of a file's nearest relatives are always measured.
const nearest_count = 3

pub fn repack(edit store: Store, limits: Limits) {
  // No file is lost, and each keeps its name, its digest and its place among the favorites.
  claim every name: Text {
    store.catalog.design_of(name) == (old store.catalog).design_of(name)
  }

  claim if succeeds { store.catalog.limits == limits }
  claim identical(store.catalog.history, old store.catalog.history)

  // This comes first, since the plan may keep any file's current base.
  leave_oversized_bases(edit store)

  names = names_by_rank(store.catalog)
  placements = plan.arrange(measure_choices(store, names, limits))
  links = links_in_order(names, placements)

  source = copy store
  store.write_pack((edit writer, edit catalog) => {
    var packed = pack_files(source, links, limits, edit writer)
    packed.set_history(source.catalog.history)
    catalog = packed
  })
}

// Moves each file that an earlier release based on a much larger one. The rest of a repack gets
// each file about ten times, and would rebuild that large base every time. This rebuilds it just
// once.
fn leave_oversized_bases(edit store: Store) {
  claim every name: Text {
    store.catalog.design_of(name) == (old store.catalog).design_of(name)
  }

  claim if succeeds { pack.write never failed }

  for base, names in store.catalog.oversized_bases() {
    base_contents = store.get(base)
    for name in names {
      entry = store.entry(name)
      place(edit store, name, entry.design, store.get_from_base(name, base_contents), entry.depth)
    }
  }
}

// Favorites rank first, since they'll be near a root. The digests shuffle the rest.
fn names_by_rank(catalog: Catalog) -> List<Text> {
  claim every name: Text { result.has(name) == catalog.files.has(name) }
  claim result.all_distinct(name => name)

  catalog.files.keys().sorted().sorted_by(name => {
    design = catalog.files[name].design
    (not design.is_favorite, design.digest.load_be64(0))
  })
}

// Returns the files to try as bases for one of them, given all their sketches and sizes by rank.
//
// Near relatives alone would run out of steps along a line of drafts. So going outward, this also
// takes each relative that outranks all the nearer ones. That's about log n of them, at all
// distances, and neighbors agree on them, so they make good hubs. Oversized ones are left out
// first, so that they can't crowd out those that may be used.
fn candidate_bases(sketches: [Sketch], sizes: [Size], file: Size) -> List<Size> {
  proved require file < sketches.size, sizes.size == sketches.size
  claim every base in result { base < sketches.size }

  var candidates = List<Size>(), best_rank = sketches.size
  for other in sketches[file].relatives(sketches) {
    if other == file or is_oversized(sizes[other], sizes[file]) { continue }
    if candidates.size < nearest_count or other < best_rank { candidates.push(other) }
    best_rank = min(best_rank, other)
  }

  candidates
}

// The files to measure against one base, which is then only rebuilt and indexed once.
data Trial { base: Size, targets: List<Size> = [] }

spec fn Trial.is_among(self, names: [Text]) -> Bool {
  @base < names.size and every target in @targets { target < names.size }
}

fn choose_trials(catalog: Catalog, names: [Text]) -> List<Trial> {
  proved require every name: Text { names.has(name) == catalog.files.has(name) }
  claim every trial in result { trial.is_among(names) }

  sketches = names.map(name => catalog.files[name].design.sketch)
  sizes = names.map(name => catalog.files[name].design.size)
  var trials = List.filled_by(names.size, base => Trial { base })
  for file, name in names {
    for base in candidate_bases(sketches, sizes, file) { trials[base].targets.push(file) }

    // With its current base among the choices, the plan can always do as well as the last one.
    if catalog.files[name].base is some(current) {
      base = names.find(current) else never
      trials[base].targets.push_unique(file)
    }
  }

  trials.filter(trial => not trial.targets.is_empty())
}

// Keeps only the differences' sizes, since there are too many to hold in memory.
fn measure_choices(store: Store, names: [Text], limits: Limits) -> List<plan.File> {
  proved require every name: Text { names.has(name) == store.catalog.files.has(name) }
  claim if succeeds { plan.are_linked(result) }
  claim if succeeds {
    result.size == names.size and every i, name in names {
      store.catalog.design_of(name) is some(design)
        and result[i].allowed_steps == limits.allowed_steps(design.is_favorite)
    }
  }

  trials = choose_trials(store.catalog, names)
  var files = names.map(name => {
    entry = store.catalog.files[name]
    allowed_steps = limits.allowed_steps(entry.design.is_favorite)
    plan.File { size: entry.design.size, allowed_steps, current_steps: entry.depth, choices: [] }
  })

  results = cores.map(trials, trial => run_trial(store, names, trial))
  prove every group in results {
    every measured in group { measured.is_among(names) }
  }

  for group in results {
    for measured in group { files[measured.target].choices.push(measured.choice) }
  }

  files
}

data Measured { target: Size, choice: Choice }

spec fn Measured.is_among(self, names: [Text]) -> Bool {
  @target < names.size and @choice.base < names.size
}

fn run_trial(store: Store, names: [Text], trial: Trial) -> List<Measured> {
  proved require trial.is_among(names)
  claim if succeeds {
    every measured in result { measured.is_among(names) }
  }

  base = store.get(names[trial.base])
  differ = Differ(base)
  trial.targets.map(target => {
    size = differ.difference(store.get(names[target])).size
    Measured { target, choice: Choice { base: trial.base, size } }
  })
}

// A file's place in the new trees, at most `level` steps from a root.
data Link { name: Text, base: Text?, level: Size }

// A base has to be in the new catalog before its dependents.
fn links_in_order(names: [Text], placements: [Placement]) -> List<Link> {
  require placements.size == names.size
  proved require names.all_distinct(name => name)
  proved require every placed in placements {
    if placed.choice is some(choice) {
      placements.get(choice.base) is some(base) and base.level < placed.level
    }
  }

  claim every name in names { result.any(link => link.name == name) }
  claim every link in result {
    any file, name in names { link.name == name and link.level == placements[file].level }
  }

  claim are_in_order(result)

  placements.sorted_indexes((a, b) => a.level < b.level).map(file => {
    placed = placements[file]
    Link {
      name: names[file],
      base: placed.choice.map(choice => names[choice.base]),
      level: placed.level,
    }
  })
}

// Whether each file comes once, and after its base, which is on a lower level.
spec fn are_in_order(links: [Link]) -> Bool {
  every i, link in links {
    (every j in 0..i { links[j].name != link.name })
      and if link.base is some(base) {
        any j in 0..i { links[j].name == base and links[j].level < link.level }
      }
  }
}

// Appends each file to the new pack, and returns the catalog of it.
fn pack_files(store: Store, links: [Link], limits: Limits, edit writer: pack.Writer) -> Catalog {
  proved require are_in_order(links)
  proved require every link in links {
    store.catalog.design_of(link.name) is some(design)
      and link.level <= limits.allowed_steps(design.is_favorite)
  }

  claim if succeeds {
    result.limits == limits
      and (every name, entry in result.files { store.catalog.design_of(name) == entry.design })
      and every link in links { result.files.has(link.name) }
  }

  batch_size = cores.count()
  var packed = Catalog(limits), batch = List<Payload>(), batch_start = 0
  for done, link in links {
    invariant packed.limits == limits
    invariant every name, entry in packed.files { store.catalog.design_of(name) == entry.design }
    invariant every i in 0..done {
      packed.files.get(links[i].name) is some(entry) and entry.depth <= links[i].level
    }

    invariant every i in done..links.size { not packed.files.has(links[i].name) }
    invariant 0 <= batch_start <= done <= batch_start + batch.size <= links.size
    invariant every i, made in batch { made.is_for(links[batch_start + i], store.catalog) }

    if done == batch_start + batch.size {
      batch = cores.map(links[done..].first_items(batch_size), next => payload(store, next))
      prove every i, made in batch { made.is_for(links[done + i], store.catalog) }
      batch_start = done
    }

    made = batch[done - batch_start]
    prove made.is_for(link, store.catalog)
    prove if link.base is some(name) {
      packed.files.get(name) is some(base) and base.depth < link.level
    }

    prove packed.depth_below(made.base) <= link.level
    design = store.catalog.files[link.name].design
    append_file(edit writer, edit packed, link.name, design, made.base, made.bytes)
  }

  packed
}

// A difference from the base, or a whole copy if there's none.
data Payload { base: Text?, bytes: List<u8> }

fn payload(store: Store, link: Link) -> Payload {
  claim if succeeds { result.is_for(link, store.catalog) }

  contents = store.get(link.name)
  if link.base is some(base) {
    base_contents = store.get(base)
    difference = Differ(base_contents).difference(contents)

    // The plan should already meet both rules, but that isn't proved: it measured an earlier read,
    // and takes each file's current base on trust. So the proofs rest on this check.
    if difference.size < contents.size and not is_oversized(base_contents.size, contents.size) {
      return Payload { base, bytes: difference }
    }
  }

  Payload { base: none, bytes: contents }
}

spec fn Payload.is_for(self, link: Link, catalog: Catalog) -> Bool {
  catalog.design_of(link.name) is some(design)
    and catalog.rebuilds(design, @base, @bytes)
    and if @base is none {
      @bytes.size == design.size
    } else {
      @base == link.base
        and @bytes.size < design.size
        and @base is some(name)
        and catalog.design_of(name) is some(base)
        and base.size <= 4 * design.size
    }
}
