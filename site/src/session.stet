// What the page knows: the film, the world that it's showing, and where the viewer is looking.
import shading { Vec2 }
import storage
import extra/gestures { Motion }
import ./keeping
import ./player { Player }
import ./rules/animal { Identity }
import ./rules/grid { Spot }
import ./rules/journal { Act }
import ./rules/land { Dab }
import ./rules/weather { Winter }
import ./scene/air { Air }
import ./scene/lens { Lens }
import ./scene/picking
import ./scene/sight { Covers, Subject }

const seed = 1

pub var player = Player.new(seed)
pub var lens = Lens.new()

// The animal that the viewer has picked.
pub var watched: Identity? = none

// The world at the history's present. `edition` changes whenever it does.
pub var world = @player.history.now()
pub var edition = 0

// A stroke has many dabs, so the world is brought up to date only once in each frame.
var is_stale = false

pub fn advance(seconds: F64) {
  @player.advance(seconds)
  if @player.history.tick() == @world.tick and not @is_stale { return }

  // The last picture stays until all of the tick's dabs are painted.
  @is_stale = true
  if @player.history.dabs_waiting() > 0 { return }
  (@world, @is_stale) = (@player.history.now(), false)
  @edition += 1
}

pub fn resize(size: Vec2) {
  if size != @lens.size { @lens.resize(size) }
}

pub fn move_lens(motion: Motion) { @lens.follow(motion) }

// The buttons zoom toward the forest, where most of the animals are.
pub fn zoom_by(scale: F64) {
  @lens.follow(Motion { x: F64(@lens.size.x) * 0.3, y: F64(@lens.size.y) * 0.6, scale })
}

// The light and the weather, for a canvas that's so many pixels high.
pub fn air_for(height: F32) -> Air {
  pixel = @lens.camera().size.y / max(height, 1)
  weather = @player.history.script.weather_at(@world.tick)
  Air.new(@world.tick, F32(@player.progress()), weather, F32(@player.clock), @lens, pixel)
}

pub fn place_of(spot: Spot) -> Vec2 { air_for(@lens.size.y).place_of(spot) }

pub fn center_on(spot: Spot) { @lens.drift_toward(place_of(spot), 1) }

// Picks the animal at a place in the picture, if there is one.
pub fn watch_at(place: Vec2) {
  @watched = picking.animal_at(place, @world, air_for(@lens.size.y))
}

pub fn stop_watching() { @watched = none }

// When the view is zoomed in, it drifts along with the watched animal.
pub fn keep_in_view(subject: Subject, covers: Covers, seconds: F64) {
  sight.follow(edit @lens, subject, covers, F32(min(seconds * 3.0, 1.0)))
}

pub fn scrub_to(tick: Int) { @player.scrub_to(tick) }

pub fn jump_to(tick: Size) { @player.jump_to(tick) }

pub fn toggle_playing() { @player.set_playing(not @player.is_playing) }

pub fn pause() { @player.set_playing(false) }

pub fn set_speed(speed: Int) { @player.speed = speed }

// ## The viewer's changes

task open_the_journal {
  follow_other_tabs()
  if @player.journal.changes().last() is some(top) { scrub_to(top.date()) }
}

live other_tabs = storage.watch(keeping.key, on.outside_change: follow_other_tabs())

// Returns true if the journal had been altered elsewhere. A sleeping tab isn't told of that, so
// this also comes before each alteration, which would otherwise erase the other tab's.
fn follow_other_tabs() -> ignorable Bool {
  changes = keeping.news(@player.journal.changes()) else return false
  @player.take_up(changes)
  @is_stale = true
  true
}

fn save() {
  keeping.save(@player.journal.changes())
  @is_stale = true
}

pub fn paint(dab: Dab) {
  @player.paint(dab)
  @is_stale = true
}

pub fn end_stroke() {
  if not @player.is_drawing() { return }
  follow_other_tabs()
  @player.end_stroke()
  save()
}

pub fn choose_winter(winter: Winter) {
  follow_other_tabs()
  if winter == @player.winter() { return }
  @player.choose_winter(winter)
  save()
}

pub fn switch(place: Size) {
  // The row that was meant may have gone.
  if follow_other_tabs() { return }
  @player.switch(place)
  save()
}

pub fn undo() -> Act? {
  follow_other_tabs()
  undone = try @player.undo()
  save()
  undone
}

pub fn redo() -> Act? {
  follow_other_tabs()
  redone = try @player.redo()
  save()
  redone
}

pub fn start_over() {
  follow_other_tabs()
  @player.start_over()
  save()
}
