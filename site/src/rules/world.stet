// The whole world at one tick. It's all whole numbers and holds no clock or generator, so the same
// world with the same weather always has the same next tick.
import ./animal { Animal, Species }
import ./calendar
import ./chance { roll }
import ./choice { Plan }
import ./energy { Ledger }
import ./foraging { Crowd }
import ./grid { Spot, cell_count, cell_paces }
import ./herd { Day }
import ./land { Dab, Land }
import ./landscape
import ./routes { Routes }
import ./weather { Weather }

// The ledger's accounts are in the same order as `animals`.
pub type World {
  pub readonly tick: Size = 0,
  pub readonly ground: Land,
  pub readonly ledger: Ledger,
  pub readonly animals: List<Animal> = [],
  routes: Frozen<Routes>,
  has_new_ground: Bool = false,
  next_id: Int = 0,
}
  // All the fat in the ledger belongs to a living animal.
  claim @ledger.fat.size == @animals.size

pub fn World.new(seed: Int) -> World {
  claim result.tick == 0

  ground = landscape.first_land(seed)
  var ledger = Ledger.new(cell_count)
  for cell in 0..cell_count { ledger.grow(cell, ground.fern_limit(cell)) }
  var world = World { ground, ledger, routes: Frozen.of(routes.survey(ground)) }
  for species in Species.all {
    for _ in 0..species.nests * 3 / 4 {
      x = 100 + roll(land.forest_edge * cell_paces, world.next_id, seed)
      y = 50 + roll((grid.rows - 1) * cell_paces, world.next_id, seed + 1)
      world.welcome(species, Spot.near(x, y))
    }
  }

  world
}

// Adds a grown animal, which has only the fat that it gets from the ferns around it.
fn World.welcome(edit self, species: Species, at: Spot) {
  age = roll(species.lifespan_years - 2, @next_id, -3) + 1
  newcomer = Animal.adult(@next_id, species, @tick - age * calendar.ticks_per_year, at)
  @next_id += 1
  @animals.push(newcomer)
  @ledger.add_animal()
  for cell in grid.cells_around(at, 250) {
    @ledger.graze(@animals.size - 1, cell, newcomer.most_fat() / 40)
  }
}

// A new fern bed comes half grown, and that counts as growth.
pub fn World.paint(edit self, dab: Dab) {
  claim @tick == old @tick and @animals == old @animals and @ledger.fat == old @ledger.fat

  @ground.paint(dab)
  @has_new_ground = true
  if dab.brush != :ferns { return }
  for cell in grid.cells_around(dab.at, dab.brush.radius) {
    @ledger.grow(cell, max(@ground.fern_limit(cell) / 2 - @ledger.ferns[cell], 0))
  }
}

pub fn World.step(edit self, today: Weather) {
  claim @tick == old @tick + 1

  @tick += 1
  @make_choices()
  @survey_routes()
  @grow_ferns()
  day = Day { tick: @tick, weather: today, crowd: Crowd.of(@animals), routes: @routes.value }
  for account in 0..@animals.size {
    herd.live(edit @animals[account], account, day, edit @ground, edit @ledger)
  }
}

// This isn't given the weather, not even today's.
fn World.make_choices(edit self) {
  for account in 0..@animals.size {
    if not @animals[account].is_choosing(@tick) { continue }
    outlook = herd.outlook_of(@animals[account], @ledger.fat[account], @animals)
    @animals[account].decide(outlook)
  }
}

// The ways are found again now and then as roads wear in, and soon after the ground is changed.
fn World.survey_routes(edit self) {
  if @tick % (if @has_new_ground { 4 } else { 48 }) != 0 { return }
  (@routes, @has_new_ground) = (Frozen.of(routes.survey(@ground)), false)
}

// To save work, each cell has one turn in this many ticks.
const turns = 6

fn World.grow_ferns(edit self) {
  night_edge = calendar.night_edge(@tick)
  for cell in 0..cell_count {
    if (cell + grid.row_of(cell) + @tick) % turns != 0 { continue }
    light = calendar.daylight(grid.column_of(cell), night_edge)
    @ledger.grow(cell, @ground.growth(cell, @ledger.ferns[cell], light, turns))
    @ground.heal(cell, light)
  }
}
