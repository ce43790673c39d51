// Small samples of files, which tell likely relatives without reading the files again.
//
// Every run of 16 bytes is hashed into one of the buckets, and each bucket keeps its lowest hash
// (one-permutation MinHash). The contents choose the samples, so bytes that only move keep theirs.
// Sketches are saved, so changing the hash would make new files look unrelated to old ones.

const window = 16
const bucket_bits = 9
const bucket_count = 1 << bucket_bits
const no_sample: u32 = 0xffff_ffff

pub data Sketch { samples: [u32; bucket_count] }

pub fn Sketch.new(contents: [u8]) -> Sketch {
  var samples = [no_sample; bucket_count]
  for at in 0..=contents.size - window {
    hash = mix(mix(contents.load_le64(at)) +% contents.load_le64(at + 8))
    bucket = hash >> (64 - bucket_bits)
    samples[bucket] = min(samples[bucket], u32.wrap(hash >> (32 - bucket_bits)))
  }

  Sketch { samples }
}

// Counts the samples that two files share. The more they do, the more alike they probably are.
pub fn Sketch.likeness(self, other: Sketch) -> Size {
  var shared: Size = 0
  for bucket, sample in @samples {
    shared += Int((sample == other.samples[bucket]) & (sample != no_sample))
  }

  shared
}

// Returns the positions of the others that share a sample with this one, the most alike first.
pub fn Sketch.relatives(self, others: [Sketch]) -> List<Size> {
  claim every position in result { position < others.size }

  scores = others.map(other => @likeness(other))
  var positions = List<Size>()
  for position, score in scores {
    if score > 0 { positions.push(position) }
  }

  positions.sorted_by(position => -scores[position])
}

fn mix(word: u64) -> u64 { (word ^ (word >> 32)) *% 0x9e37_79b9_7f4a_7c15 }
