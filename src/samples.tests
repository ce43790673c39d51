// File contents for the tests.
import random

pub fn noise(seed: Int, size: Size) -> List<u8> {
  var rng = random.new(seed)
  rng.bytes(size)
}

// A bottle of 2,400 bytes. Those with the same body are relatives, and others share nothing.
pub fn bottle(body: Int, shoulder: Int = 0, cap: Int = 0) -> List<u8> {
  family = 1000 * body
  concat([noise(family, 2000), noise(family + 100 + shoulder, 300), noise(family + 200 + cap, 100)])
}

// A hollow bottle of 100 by 100 by 100 bytes, whose first 71 layers are all the same.
pub fn voxel_bottle() -> List<u8> {
  List.filled_by(1_000_000, at => {
    (x, y, z) = (at % 100 - 50, at / 100 % 100 - 50, at / 10_000)
    radius = min(40, 110 - z)
    u8((radius - 3) * (radius - 3) <= x * x + y * y <= radius * radius)
  })
}

data Run { byte: u8, size: u8 }
type Runs = List<Run> where it.size <= 6
type Thousandths = Int where 0 <= it <= 1000

// A base that repeats two layers, and one stretch of it to replace. Either stretch may be empty.
pub data Edit {
  body: Runs,
  shoulder: Runs,
  layers: Int where 1 <= it <= 30,
  start: Thousandths,
  removed: Thousandths,
  new_runs: Runs,
  new_noise: Int where 0 <= it <= 20_000,
}

fn layer(runs: [Run]) -> List<u8> { runs.flat_map(run => List.filled(run.size, run.byte)) }

pub fn Edit.base(self) -> List<u8> {
  concat(List.filled(@layers, layer(@body)) + List.filled(@layers, layer(@shoulder)))
}

pub fn Edit.new_bytes(self) -> List<u8> { layer(@new_runs) + noise(1, @new_noise) }

pub fn Edit.target(self) -> List<u8> {
  base = @base()
  start = base.size * @start / 1000
  end = start + (base.size - start) * @removed / 1000
  concat([base[..start], @new_bytes(), base[end..]])
}

// A binary STL file. It has only its header of zeros in common with any other.
pub fn stl(seed: Int, size: Size) -> List<u8> { List.filled(80, u8(0)) + noise(seed, size) }
