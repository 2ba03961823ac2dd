// The words that lie over the picture.
import ./captions
import ./hand
import ./keeping
import ./rules/land { Brush }
import ./session

pub view TitleAndCaption() {
  <header class="title">
    <h1>"Stay for the Dark"</h1>
    <p class="caption">{captions.of(session.world)}</p>
  </header>
}

table hint_for(brush: Brush?) -> Str {
  none         => "Pick a dinosaur to see what it's weighing"
  some(:ferns) => "Drag on the land to plant a fern bed"
  some(:crags) => "Drag across a road to wall it off"
  some(:water) => "Drag across a road to flood it"
  some(:clear) => "Drag to clear crags and water"
}

// The styles show one of these, by whether the keys are in use on the canvas.
pub view Hints() {
  <p class="hint">{hint_for(hand.brush)}</p>
  <p class="hint for-keys">"Arrows aim, Enter acts, and Shift draws"</p>
}

pub view StorageWarning() {
  if keeping.trouble is some(trouble) { <p class="trouble" role="alert">{trouble.notice}</p> }
}

pub view Compass() {
  <p class="compass south">"← South, to the pole"</p>
  <p class="compass north">"North, to the sun →"</p>
}
