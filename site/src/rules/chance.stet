// Chance without a generator to keep. A roll depends only on what it's asked about, so living a day
// again gives the same luck.

// A number from 0 up to `sides`, which looks unrelated to the roll for any other `who` or `when`.
pub fn roll(sides: Int, who: Int, when: Int) -> Int {
  require sides > 0
  claim 0 <= result < sides

  Int(scramble(scramble(u32.wrap(who)) +% u32.wrap(when))) % sides
}

fn scramble(bits: u32) -> u32 {
  first = ((bits ^ (bits >> 16)) +% 0x9e3779b9) *% 0x7feb352d
  second = (first ^ (first >> 15)) *% 0x846ca68b
  second ^ (second >> 16)
}
