const base = "round shoulder, gold cap"
const target = "square shoulder, gold cap!"

fn example() -> List<u8> { concat([[6, 19, 5], "square", [1, 0, 0], "!"]) }

test "the format, worked by hand" {
  matches = [Match { at: 6, source: 5, size: 19 }, Match { at: 26, source: 0, size: 0 }]
  expect encode(target, matches) == example()
  expect apply(base, example(), target.size) == target.bytes
}

test "a difference that's cut short is refused" {
  expect apply(base, example()[..each(0..example().size)], target.size) is none
}

test "a difference that gives another size is refused" {
  expect apply(base, example(), target.size + each(-1, 1, 1 << 50)) is none
}

test "a copy may reach the end of the base, and no further" {
  expect apply("abc", [0, 2, 1], 2) == "bc".bytes
  expect apply("abc", [0, 2, 2], 2) is none
  expect apply("abc", concat([[0, 2], [0xff; 9], [1]]), 2) is none
}

test "any bytes give the promised size or nothing" (
  some_base: List<u8>,
  delta: List<u8>,
  size: u8,
) {
  if apply(some_base, delta, size) is some(rebuilt) { expect rebuilt.size == size }
}
