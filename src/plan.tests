import random

// Files of 1,000 bytes that can all be based on each other, at the sizes that `cost` gives.
fn family(count: Size, allowed_steps: Size, cost: fn(Int, Int) -> Int) -> List<File> {
  List.filled_by(count, i => {
    var choices = List<Choice>()
    for base in 0..count {
      if base != i { choices.push(Choice { base, size: cost(base, i) }) }
    }

    File { size: 1000, allowed_steps, current_steps: 0, choices }
  })
}

// Each file is a small edit of the one before.
fn drafts(count: Size, allowed_steps: Size) -> List<File> {
  family(count, allowed_steps, (base, i) => 10 * (base - i).abs())
}

fn choices_for(files: [File]) -> List<Choice?> { arrange(files).map(placed => placed.choice) }

// Returns none for a file that's on a cycle or below one.
fn steps_to_root(chosen: [Choice?], start: Size) -> Size? {
  var at = start
  for steps in 0..chosen.size { at = chosen[at]?.base else return steps }
  none
}

// Returns none if the forest breaks a limit.
fn size_of(files: [File], chosen: [Choice?]) -> Int? {
  var total = 0
  for i, file in files {
    if (try steps_to_root(chosen, i)) > file.allowed_steps { return none }
    total += chosen[i]?.size else file.size
  }

  total
}

fn planned_size(files: [File]) -> Int {
  size_of(files, choices_for(files)) else panic("the plan breaks a limit")
}

// Tries every forest that begins with these choices.
fn smallest_possible(files: [File], chosen: List<Choice?> = []) -> Int? {
  file = files.get(chosen.size) else return size_of(files, chosen)
  var options: List<Choice?> = [none]
  for choice in file.choices { options.push(choice) }
  options.filter_map(option => smallest_possible(files, chosen + [option])).min()
}

test "a line of drafts hangs from its middle when the limit is tight" {
  expect choices_for(drafts(5, 2)).map(choice => choice?.base else -1) == [1, 2, -1, 2, 3]
}

test "the extremes: no files, no steps, and more steps than could be used" {
  expect arrange([]).is_empty()
  expect planned_size(drafts(5, 0)) == 5000
  expect planned_size(drafts(5, 1 << 56)) == 1040
}

test "a difference that only ties with the whole file isn't used" {
  expect choices_for(family(2, 4, (_, _) => 1000)).all(choice => choice is none)
  expect planned_size(family(2, 4, (_, _) => 999)) == 1999
}

fn random_family(seed: Int, count: Size) -> List<File> {
  var rng = random.new(seed)
  spots = List.filled_by(count, _ => (rng.below(400), rng.below(400)))
  var files =
    family(count, 2, (a, b) => (spots[a].0 - spots[b].0).abs() + (spots[a].1 - spots[b].1).abs())
  for edit file in files {
    if rng.chance(0.3) { file.allowed_steps = rng.below(4) }
  }

  files
}

type Count = Int where 0 <= it <= 20

test "planning again from a plan never makes it larger" (seed: Int, count: Count) {
  var files = random_family(seed, count)
  chosen = choices_for(files)
  before = planned_size(files)
  for i, edit file in files {
    file.current_steps = steps_to_root(chosen, i) else panic("a cycle")
  }

  expect planned_size(files) <= before
}

test "small plans come within 3% of the smallest possible, on average" {
  var planned = 0, smallest = 0
  for seed in 0..40 {
    files = random_family(seed, 5)
    planned += planned_size(files)
    smallest += smallest_possible(files) else panic("keeping every file whole is always allowed")
  }

  expect smallest <= planned <= smallest * 103 / 100
}
