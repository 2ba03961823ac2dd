// The figures that describe the world: its headcount and its energy.
import ./census
import ./session

pub view Headcount() {
  live counted = census.count(session.world.animals)

  <dl class="figures headcount">
    <div class="stay"><dt>"Stayers"</dt><dd>{@counted.staying}</dd></div>
    <div class="walk"><dt>"Walkers"</dt><dd>{@counted.walking}</dd></div>
    <div><dt>"Undecided"</dt><dd>{@counted.undecided}</dd></div>
  </dl>
}

// Each figure is read from the ledger by itself, so a viewer can check the sum.
pub view Energy() {
  ledger = session.world.ledger

  <dl
    class="figures energy"
    tabindex="0"
    data-tip="All the energy that has ever grown is in ferns, in fat, or spent as effort"
  >
    <div><dt>"Ferns"</dt><dd>{ledger.ferns.sum().with_commas()}</dd></div>
    <div><dt>"+ Fat"</dt><dd>{ledger.fat.sum().with_commas()}</dd></div>
    <div><dt>"+ Effort"</dt><dd>{ledger.spent.with_commas()}</dd></div>
    <div><dt>"= Growth"</dt><dd>{ledger.grown.with_commas()}</dd></div>
  </dl>
}
