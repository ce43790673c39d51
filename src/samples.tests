// File contents for the tests.
import random

pub fn noise(seed: Int, size: Size) -> List<u8> {
  var rng = random.new(seed)
  rng.bytes(size)
}

// A bottle of 2,400 bytes. Those with the same body are relatives, and others share nothing.
pub fn bottle(body: Int, shoulder: Int = 0, cap: Int = 0) -> List<u8> {
  family = 1000 * body
  concat([noise(family, 2000), noise(family + 100 + shoulder, 300), noise(family + 200 + cap, 100)])
}
