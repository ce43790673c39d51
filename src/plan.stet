// Chooses which files to keep whole, and a base for each of the others.
//
// Finding the smallest forest of limited depth is NP-hard, so this is a local search. It gives each
// file a level within its limit, and each file takes its cheapest base from a lower level. Any such
// levels make a valid forest, so the search is free to move them, one file at a time.

// A measured difference from the file at position `base`.
pub data Choice { base: Size, size: Size }

pub data File { size: Size, allowed_steps: Size, current_steps: Size, choices: List<Choice> }

// A file with no choice is kept whole. Getting it back takes at most `level` steps.
pub data Placement { choice: Choice?, level: Size }

pub fn arrange(files: [File]) -> List<Placement> {
  proved require are_linked(files)
  claim result.size == files.size
  claim every i, placed in result {
    placed.level <= files[i].allowed_steps
      and if placed.choice is some(choice) {
        files[i].choices.has(choice)
          and choice.size < files[i].size
          and result.get(choice.base) is some(base)
          and base.level < placed.level
      }
  }

  // Searching from the current trees too means that the result is no larger, if they're allowed.
  dependents = dependents_of(files)
  fresh = search(files, dependents, files.map(file => file.allowed_steps))
  kept = search(files, dependents, files.map(file => min(file.current_steps, file.allowed_steps)))
  levels = if total_size(files, fresh) < total_size(files, kept) { fresh } else { kept }
  List.filled_by(files.size, i => Placement {
    choice: cheapest(files[i], levels[i], levels),
    level: levels[i],
  })
}

// Returns none if no base below this level beats the whole file.
fn cheapest(file: File, level: Size, levels: [Size], without: Size? = none) -> Choice? {
  proved require file.has_bases_below(levels.size)
  claim if result is some(best) {
    file.choices.has(best)
      and best.size < file.size
      and best.base < levels.size
      and levels[best.base] < level
  }

  var best: Choice? = none
  for choice in file.choices {
    is_usable = levels[choice.base] < level and without != choice.base
    if is_usable and choice.size < (best?.size else file.size) { best = choice }
  }

  best
}

fn stored_size(file: File, level: Size, levels: [Size], without: Size? = none) -> Size {
  proved require file.has_bases_below(levels.size)

  cheapest(file, level, levels, without)?.size else file.size
}

fn total_size(files: [File], levels: [Size]) -> i128 {
  proved require are_linked(files), levels.size == files.size

  var total: i128 = 0
  for i, file in files { total += stored_size(file, levels[i], levels) }
  total
}

// A choice as its base sees it.
data Dependent { file: Size, size: Size }

fn dependents_of(files: [File]) -> List<List<Dependent>> {
  proved require are_linked(files)
  claim are_dependents(result, files)

  var dependents = List.filled(files.size, List<Dependent>())
  for i, file in files {
    for choice in file.choices {
      dependents[choice.base].push(Dependent { file: i, size: choice.size })
    }
  }

  dependents
}

// Which way a file moves when several levels cost the same.
type Drift = rootward | leafward

// Drifting each way in turn costs nothing, and opens gaps between levels for other files to use.
fn search(files: [File], dependents: [List<Dependent>], take levels: List<Size>) -> List<Size> {
  proved require are_linked(files), are_dependents(dependents, files), are_allowed(levels, files)
  claim are_allowed(result, files)

  order = best_bases_first(files, dependents)
  loop {
    before = total_size(files, levels)
    for drift in Drift.all {
      for i in order {
        levels[i] = best_level(files, i, dependents[i], levels, drift)
      }
    }

    if total_size(files, levels) >= before { return levels }
  }
}

// The first file to move tends to become a root, so start with those that could save the most.
fn best_bases_first(files: [File], dependents: [List<Dependent>]) -> List<Int> {
  proved require are_dependents(dependents, files)
  claim every i in result { 0 <= i < files.size }

  savings = dependents.map(group => group.sum(other => i128(files[other.file].size - other.size)))
  savings.sorted_indexes((a, b) => a > b)
}

// Returns the level for one file that makes the whole store smallest, if the others stay put.
fn best_level(
  files: [File],
  moved: Size,
  dependents: [Dependent],
  levels: [Size],
  drift: Drift,
) -> Size {
  proved require are_linked(files), moved < files.size, levels.size == files.size
  proved require every dependent in dependents { dependent.file < files.size }
  require levels[moved] <= files[moved].allowed_steps
  claim result <= files[moved].allowed_steps

  // Each dependent's level, and what it saves if this file is on a lower one.
  savings = dependents.map(dependent => {
    level = levels[dependent.file]
    (level, max(stored_size(files[dependent.file], level, levels, moved) - dependent.size, 0))
  })

  // The total can only change where the file passes one of its bases or its dependents.
  file = files[moved]
  var options: List<Int> = [levels[moved], 0, file.allowed_steps]
  for choice in file.choices { options.push_unique(levels[choice.base] + 1) }
  for (level, _) in savings { options.push_unique(level - 1) }
  options.retain(level => 0 <= level <= file.allowed_steps)

  options.min_by(level => {
    saved = savings.sum(((above, saving)) => if level < above { i128(saving) } else { 0 })
    (stored_size(file, level, levels) - saved, if drift is :rootward { level } else { -level })
  }) else never  // A file can always stay where it is.
}

// Whether every choice's base is one of the files.
pub spec fn are_linked(files: [File]) -> Bool {
  every file in files { file.has_bases_below(files.size) }
}

pub spec fn File.has_bases_below(self, count: Int) -> Bool {
  every choice in @choices { choice.base < count }
}

spec fn are_dependents(groups: [List<Dependent>], files: [File]) -> Bool {
  groups.size == files.size and every group in groups {
    every dependent in group { dependent.file < files.size }
  }
}

spec fn are_allowed(levels: [Size], files: [File]) -> Bool {
  levels.size == files.size and every i, level in levels { level <= files[i].allowed_steps }
}
