// The words and figures that describe the world.
import ./census
import ./hand
import ./keeping
import ./rules/land { Brush }
import ./session

table hint_for(brush: Brush?) -> Str {
  none         => "Pick a dinosaur to see what it's weighing"
  some(:ferns) => "Drag on the land to plant a fern bed"
  some(:crags) => "Drag across a road to wall it off"
  some(:water) => "Drag across a road to flood it"
  some(:clear) => "Drag to clear crags and water"
}

pub view Title() {
  <header class="title">
    <h1>"Stay for the Dark"</h1>
    <p class="story">{census.story(session.world)}</p>
  </header>
  <p class="hint">{hint_for(hand.brush)}</p>
  <p class="hint for-keys">"Arrows aim, Enter acts, and Shift draws"</p>
  if keeping.trouble is some(trouble) { <p class="trouble" role="alert">{trouble.notice}</p> }
  <p class="compass south">"← South, to the pole"</p>
  <p class="compass north">"North, to the sun →"</p>
}

pub view Headcount() {
  live counted = census.count(session.world.animals)

  <dl class="figures headcount">
    <div class="stay"><dt>"Stayers"</dt><dd>{@counted.staying}</dd></div>
    <div class="walk"><dt>"Walkers"</dt><dd>{@counted.walking}</dd></div>
    <div><dt>"Undecided"</dt><dd>{@counted.undecided}</dd></div>
  </dl>
}

// Each figure is read from the ledger by itself, so a viewer can check the sum.
pub view Energy() {
  ledger = session.world.ledger

  <dl
    class="figures energy"
    tabindex="0"
    data-tip="All the energy that has ever grown is in ferns, in fat, or spent as effort"
  >
    <div><dt>"Ferns"</dt><dd>{ledger.ferns.sum().with_commas()}</dd></div>
    <div><dt>"+ Fat"</dt><dd>{ledger.fat.sum().with_commas()}</dd></div>
    <div><dt>"+ Effort"</dt><dd>{ledger.spent.with_commas()}</dd></div>
    <div><dt>"= Growth"</dt><dd>{ledger.grown.with_commas()}</dd></div>
  </dl>
}
