import random
import ./samples { noise }

test "along a line of drafts, each file has a few candidates, and all can reach one hub" {
  model = noise(1, 8000)
  var starts = List.filled_by(200, i => 10 * i), rng = random.new(1)
  rng.shuffle(edit starts)
  sketches = starts.map(start => Sketch(model[start..start + 6000]))

  var total = 0
  for file in 1..sketches.size {
    candidates = candidate_bases(sketches, List.filled(sketches.size, 6000), file)
    expect candidates.has(0) and not candidates.has(file)
    total += candidates.size
  }

  expect total <= 8 * sketches.size
}
