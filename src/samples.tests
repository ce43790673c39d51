// File contents for the tests.
import random

pub fn noise(seed: Int, size: Size) -> List<u8> {
  var rng = random.new(seed)
  rng.bytes(size)
}

// A bottle of 2,400 bytes. Those with the same body are relatives, and others share nothing.
pub fn bottle(body: Int, shoulder: Int = 0, cap: Int = 0) -> List<u8> {
  family = 1000 * body
  concat([noise(family, 2000), noise(family + 100 + shoulder, 300), noise(family + 200 + cap, 100)])
}

// A hollow bottle of 100 by 100 by 100 bytes, whose first 71 layers are all the same.
pub fn voxel_bottle() -> List<u8> {
  List.filled_by(1_000_000, at => {
    (x, y, z) = (at % 100 - 50, at / 100 % 100 - 50, at / 10_000)
    radius = min(40, 110 - z)
    u8((radius - 3) * (radius - 3) <= x * x + y * y <= radius * radius)
  })
}
