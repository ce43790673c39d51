import ./samples { bottle, noise }

test "closer variants rank first, and strangers are left out" {
  others = [bottle(2), bottle(1, shoulder: 1, cap: 1), bottle(1), bottle(1, cap: 1)]
  expect Sketch(bottle(1)).relatives(others.map(other => Sketch(other))) == [2, 3, 1]
}

test "bytes that only move keep their samples" {
  model = noise(1, 50_000)
  expect Sketch(model).likeness(Sketch(concat([noise(2, each(1, 7, 16)), model]))) >= 508
}

test "likeness follows the share of the contents that two files have in common" {
  // They share a third of all that's in either, which is 171 of 512 samples on average.
  model = noise(1, 90_000)
  expect 140 <= Sketch(model[..60_000]).likeness(Sketch(model[30_000..])) <= 200
}

test "files that are too short to sample have no relatives" {
  short = Sketch(noise(1, each(0, 1, 15)))
  expect short.relatives([short]).is_empty()
  expect Sketch(noise(1, 16)).likeness(Sketch(noise(1, 16))) == 1
}
