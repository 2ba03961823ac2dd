// The world's energy accounts. Energy comes in only as growth, passes from ferns to fat, and leaves
// only as effort. Other modules can change a Ledger through these methods alone, so the books
// balance whatever the animals and the weather do.

// `ferns` has an entry for each cell of the land, and `fat` has one for each animal.
pub type Ledger {
  pub readonly ferns: List<Size>,
  pub readonly fat: List<Size> = [],
  pub readonly spent: Size = 0,
  pub readonly grown: Size = 0,
}
  claim @ferns.sum() + @fat.sum() + @spent == @grown

pub fn Ledger.new(cell_count: Size) -> Ledger {
  claim result.grown == 0 and result.ferns.size == cell_count and result.fat.is_empty()

  Ledger { ferns: List.filled(cell_count, 0) }
}

// Whether the two lists differ only at `at`, where the second has `change` more.
spec fn moved(before: [Size], after: [Size], at: Int, change: Int) -> Bool {
  after.size == before.size and every i in 0..before.size {
    after[i] == before[i] + (if i == at { change } else { 0 })
  }
}

pub fn Ledger.grow(edit self, cell: Size, amount: Size) {
  claim moved(old @ferns, @ferns, cell, amount) and @grown == old @grown + amount
  claim @fat == old @fat and @spent == old @spent

  @ferns[cell] += amount
  @grown += amount
}

// The animal gets what it wants, or else all that the cell has.
pub fn Ledger.graze(edit self, animal: Size, cell: Size, wanted: Size) {
  spec eaten = min(wanted, old @ferns[cell])
  claim moved(old @ferns, @ferns, cell, -eaten) and moved(old @fat, @fat, animal, eaten)
  claim @spent == old @spent and @grown == old @grown

  bite = min(wanted, @ferns[cell])
  @ferns[cell] -= bite
  @fat[animal] += bite
}

// The animal pays for an effort, with all the fat that it has left if that's too little.
pub fn Ledger.burn(edit self, animal: Size, effort: Size) {
  spec paid = min(effort, old @fat[animal])
  claim moved(old @fat, @fat, animal, -paid) and @spent == old @spent + paid
  claim @ferns == old @ferns and @grown == old @grown

  burned = min(effort, @fat[animal])
  @fat[animal] -= burned
  @spent += burned
}

// Opens an account after all the others. An animal brings no energy of its own into the world.
pub fn Ledger.add_animal(edit self) {
  claim @fat == old @fat + [0]
  claim @ferns == old @ferns and @spent == old @spent and @grown == old @grown

  @fat.push(0)
}

// Opens an account for a hatchling, with a yolk of its parent's fat.
pub fn Ledger.hatch(edit self, parent: Size, yolk: Size) {
  proved require parent < @fat.size and yolk <= @fat[parent]
  claim @fat.last() == yolk and moved(old @fat, @fat[..@fat.size - 1], parent, -yolk)
  claim @ferns == old @ferns and @spent == old @spent and @grown == old @grown

  @fat[parent] -= yolk
  @fat.push(yolk)
}

// Closes a dead animal's account. Any fat that it had left feeds the ferns where it fell.
pub fn Ledger.bury(edit self, animal: Size, cell: Size) {
  claim @fat == (old @fat)[..animal] + (old @fat)[animal + 1..]
  claim moved(old @ferns, @ferns, cell, old @fat[animal])
  claim @spent == old @spent and @grown == old @grown

  @ferns[cell] += @fat.remove(animal)
}
