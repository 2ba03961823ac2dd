// The world through time. A few past worlds are kept, and any other tick is lived again from the
// latest one before it. It's proved that this always gives the world that the script defines for
// that tick, however the viewer got there.
import ./calendar { ticks_per_year }
import ./land { Dab }
import ./script { Script }
import ./tally { Tally }
import ./weather { Weather, Winter }
import ./world { World }

// ## What the script defines

// The world as a tick begins, before any dabs of that tick.
pub spec fn dawn_of(script: Script, tick: Int) -> World? {
  claim if result is some(world) { world.is_on_schedule() }

  if tick <= 0 { return first_world(script.seed) }
  yesterday = try with_dabs(try dawn_of(script, tick - 1), script.dabs_at(tick - 1))
  next_world(yesterday, script.weather_at(tick))
}

// The world that's shown at a tick, which has that tick's dabs on it.
pub spec fn world_of(script: Script, tick: Int) -> World? {
  with_dabs(try dawn_of(script, tick), script.dabs_at(tick))
}

spec fn with_dabs(world: World, dabs: [Dab]) -> World? {
  claim if result is some(after) { after.tick == world.tick and after.animals == world.animals }

  last = dabs.last() else return world
  with_dab(try with_dabs(world, dabs[..dabs.size - 1]), last)
}

// These three always give a world. Their results are optional only so that a proof can call them.
fn first_world(seed: Int) -> World? {
  claim if result is some(first) { first.is_on_schedule() }

  World.new(seed)
}

fn next_world(take world: World, today: Weather) -> World? {
  claim if result is some(next) { next.tick == world.tick + 1 }
  claim if result is some(next) and world.is_on_schedule() { next.is_on_schedule() }

  var next = world
  next.step(today)
  next
}

fn with_dab(take world: World, dab: Dab) -> World? {
  claim if result is some(after) { after.tick == world.tick and after.animals == world.animals }

  var changed = world
  changed.paint(dab)
  changed
}

spec fn follows(script: Script, world: World) -> Bool {
  dawn_of(script, world.tick) is some(defined) and identical(defined, world)
}

// Nothing that's done later, and no winter that has yet to show itself, can change the world at a
// tick.
pub proof fn future_leaves_past_alone(one: Script, other: Script, tick: Int) {
  require one.seed == other.seed
  require every earlier in 0..tick { one.dabs_at(earlier) == other.dabs_at(earlier) }
  require every lived in 1..=tick {
    calendar.time_of_year(lived) <= weather.first_hint
      or one.winter_of(calendar.year_of(lived)) == other.winter_of(calendar.year_of(lived))
  }

  claim identical(dawn_of(one, tick), dawn_of(other, tick))

  if tick > 0 { future_leaves_past_alone(one, other, tick - 1) }
}

// ## Moving through it

// A world is kept this often near the present, and once a year elsewhere.
const keep_every = 24

// A tick's world with the first so many of its dabs. A thousand strokes may share one tick, so they
// can't all be painted again in each frame.
type Painting { world: World, dabs_done: Size = 0 }

spec fn Painting.is_of(self, dawn: World, dabs: [Dab]) -> Bool {
  @dabs_done <= dabs.size and identical(with_dabs(dawn, dabs[..@dabs_done]), some(@world))
}

fn Painting.carried_on(take self, dabs: [Dab]) -> Painting {
  Painting { world, dabs_done } = take self
  var painted = world
  for next in dabs_done..dabs.size {
    painted = with_dab(painted, dabs[next]) else panic("a dab always gives a world")
  }

  Painting { world: painted, dabs_done: dabs.size }
}

// `dawn` is the present tick's world, and `turning_point` the latest that has been gone back from.
pub type History {
  pub readonly script: Script,
  dawn: World,
  painting: Painting? = none,
  kept: List<Frozen<World>>,
  turning_point: Frozen<World>,
}
  claim follows(@script, @dawn) and follows(@script, @turning_point.value)
  claim every world in @kept { follows(@script, world.value) }
  claim if @painting is some(begun) { begun.is_of(@dawn, @script.dabs_at(@dawn.tick)) }

pub fn History.new(seed: Int) -> History {
  claim result.tick() == 0 and identical(result.script, Script { seed })

  dawn = first_world(seed) else panic("there's always a first world")
  first = Frozen.of(dawn)
  History { script: Script { seed }, dawn, kept: [first], turning_point: first }
}

pub fn History.tick(self) -> Size { @dawn.tick }

pub fn History.now(self) -> World {
  claim identical(some(result), world_of(@script, @tick()))

  (@painting else Painting { world: @dawn }).carried_on(@script.dabs_at(@dawn.tick)).world
}

// How many of the present tick's dabs `now` would still have to paint.
pub fn History.dabs_waiting(self) -> Size {
  @script.dabs_at(@dawn.tick).size - (@painting?.dabs_done else 0)
}

// The furthest world that has been lived under the present script.
fn History.furthest(self) -> read World {
  if @turning_point.tick > @dawn.tick { @turning_point.value } else { @dawn }
}

// How each year turned out, as far as any have been lived.
pub fn History.tallies(self) -> List<Tally> {
  claim dawn_of(@script, @furthest().tick) is some(world) and result == world.tallies

  @furthest().tallies
}

// Goes to a tick, or as near as `most_steps` of living allow, so that a long way can be spread over
// several frames.
pub fn History.seek(edit self, target: Size, most_steps: Size) {
  claim identical(@script, old @script)
  claim @tick() <= target and (most_steps < target or @tick() == target)

  // Each call gains ground, so a few steps in each frame get there in the end.
  claim if old @tick() <= target { @tick() >= min(old @tick() + most_steps, target) }

  // Moving through time forgets nothing of how the years turned out.
  claim @furthest().tick >= max(old @furthest().tick, @tick())

  @return_toward(target)
  for _ in 0..min(target - @dawn.tick, most_steps) { @step() }
}

// Does one frame's share of the way to a tick, of which painting may be the most.
pub fn History.work_toward(edit self, target: Size, most_steps: Size, most_dabs: Size) {
  claim identical(@script, old @script) and @tick() <= target
  claim @furthest().tick >= max(old @furthest().tick, @tick())

  // Each call gains ground, by a tick or else by its whole share of the dabs.
  claim if old @tick() <= target and most_steps > 0 {
    @tick() > old @tick()
      or (@tick() == old @tick()
        and @dabs_waiting() == max(old @dabs_waiting() - most_dabs, 0)
        and (@dabs_waiting() > 0 or @tick() == target))
  }

  @return_toward(target)
  var dabs_left = most_dabs - @paint_waiting(most_dabs)
  for steps in 0..most_steps {
    invariant if old @tick() <= target { @tick() >= old @tick() + steps }

    if @dabs_waiting() > 0 or @dawn.tick == target { return }
    @step()
    dabs_left -= @paint_waiting(dabs_left)
  }
}

// Returns how many dabs it painted.
fn History.paint_waiting(edit self, most_dabs: Size) -> Size {
  claim identical(self, History { ..old self, painting: @painting })
  claim result == min(old @dabs_waiting(), most_dabs)
  claim @dabs_waiting() == old @dabs_waiting() - result

  count = min(@dabs_waiting(), most_dabs)
  if count == 0 { return 0 }
  begun = @painting.take() else Painting { world: @dawn }
  until = begun.dabs_done + count
  @painting = begun.carried_on(@script.dabs_at(@dawn.tick)[..until])
  count
}

// Takes up the latest world that's known and isn't after the target.
fn History.return_toward(edit self, target: Size) {
  claim identical(@script, old @script) and @tick() <= target
  claim if old @tick() <= target { @tick() >= old @tick() }
  claim @tick() != old @tick() or identical(@painting, old @painting)
  claim @furthest().tick >= old @furthest().tick

  if @dawn.tick > max(target, @turning_point.tick) { @turning_point = Frozen.of(@dawn) }
  for world in @kept {
    if world.tick <= target and (world.tick > @dawn.tick or @dawn.tick > target) {
      (@dawn, @painting) = (world.value, none)
    }
  }

  if @dawn.tick > target {
    @dawn = first_world(@script.seed) else panic("there's always a first world")
    @painting = none
  }
}

fn History.step(edit self) {
  claim identical(@script, old @script) and @tick() == old @tick() + 1

  _ = @paint_waiting(@dabs_waiting())
  tick = @dawn.tick + 1
  today = @script.weather_at(tick)
  if take @painting.take() is some(finished) { @dawn = finished.world }
  @dawn = next_world(@dawn, today) else panic("there's always a next world")
  prove follows(@script, @dawn)
  if tick % keep_every != 0 or @kept.any(world => world.tick == tick) { return }
  @kept.retain(
    world => world.tick % ticks_per_year == 0 or (world.tick - tick).abs() < 2 * ticks_per_year
  )
  @kept.push(Frozen.of(@dawn))
}

// ## Changing it

// Paints the world of a tick. Later dabs stay in the script, but what followed has to be lived
// again, so this goes back if it's past that tick.
pub fn History.paint(edit self, tick: Size, dab: Dab) {
  claim if old @tick() == tick { identical(@dawn, old @dawn) }
  claim @script.dabs_at(tick) == old @script.dabs_at(tick) + [dab]
  claim every other: Int {
    other == tick or @script.dabs_at(other) == old @script.dabs_at(other)
  }

  claim @script.seed == old @script.seed and identical(@script.winters, old @script.winters)
  claim every earlier in 0..=tick {
    identical(dawn_of(@script, earlier), dawn_of(old @script, earlier))
  }

  @forget_after(tick)
  @script.dabs.get_or_insert(tick, []).push(dab)
}

// Changes one year's winter. That year has to be lived again, so this goes back to before it.
pub fn History.choose_winter(edit self, year: Size, winter: Winter) {
  claim @script.winter_of(year) == winter and identical(@script.dabs, old @script.dabs)
  claim @script.seed == old @script.seed and every other: Int {
    other == year or @script.winters.get(other) == old @script.winters.get(other)
  }

  // No earlier year changes, and nor does any of this year's choices, which are all made by 280.
  claim every tick in 0..=year * ticks_per_year + 280 {
    identical(dawn_of(@script, tick), dawn_of(old @script, tick))
  }

  @forget_after(max(year * ticks_per_year - 1, 0))
  @script.winters[year] = winter
}

// Takes up another script. Only what follows its first difference has to be lived again.
pub fn History.rewrite(edit self, take revised: Script) {
  require revised.seed == @script.seed
  claim identical(@script, revised) and @tick() <= old @tick()

  spec before = @script
  difference = @script.first_difference(revised)
  if difference is some(tick) {
    @forget_after(max(tick, 0))
    @painting = none
  }

  // Every world that's left is from before the difference, so it's the revised script's too.
  prove before.agrees_until(revised, @dawn.tick)
    and before.agrees_until(revised, @turning_point.tick)
  prove every world in @kept { before.agrees_until(revised, world.tick) }
  proof still_follows(before, revised, @dawn)
  proof still_follows(before, revised, @turning_point.value)
  prove every world in @kept { follows(revised, world.value) } by {
    still_follows(before, revised, world.value)
  }

  @script = revised
}

proof fn still_follows(one: Script, other: Script, world: World) {
  require follows(one, world) and one.agrees_until(other, world.tick)
  claim follows(other, world)

  future_leaves_past_alone(one, other, world.tick)
}

// Drops every world that's later than a tick, since a change to the script is about to outdate
// them.
fn History.forget_after(edit self, tick: Size) {
  if @dawn.tick > tick { @return_toward(tick) }
  @kept.retain(world => world.tick <= tick)
  if @turning_point.tick > tick { @turning_point = Frozen.of(@dawn) }
}
