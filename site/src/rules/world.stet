// The whole world at one tick. It's all whole numbers and holds no clock or generator, so the same
// world with the same weather always has the same next tick.
import ./animal { Animal, Species }
import ./calendar
import ./chance { roll, roll_for_life }
import ./choice { Memory, Plan }
import ./energy { Ledger }
import ./foraging { Crowd }
import ./grid { Cell, Spot, cell_count, cell_paces }
import ./herd { Conditions, Day }
import ./land { Dab, Land }
import ./landscape
import ./lifetime { Bones }
import ./routes { Routes }
import ./tally { Tally }
import ./walking { is_one_step }
import ./weather { Weather }

// The ledger's accounts are in the same order as `animals`. There's a tally for each year so far.
// `starved_this_year` counts all since the new year, whether or not they had ever chosen.
pub type World {
  pub readonly tick: Size = 0,
  pub readonly ground: Land,
  pub readonly ledger: Ledger,
  pub readonly animals: List<Animal> = [],
  pub readonly bones: List<Bones> = [],
  pub readonly tallies: List<Tally> = [Tally {}],
  pub readonly starved_this_year: Size = 0,
  routes: Frozen<Routes>,
  next_id: Int = 0,
}
  // All the fat in the ledger belongs to a living animal, and all its ferns to a cell.
  claim @ledger.fat.size == @animals.size and @ledger.ferns.size == cell_count
  // No two animals share an id.
  claim every later, animal in @animals {
    animal.id < @next_id and every earlier in 0..later { @animals[earlier].id < animal.id }
  }
  claim every method { @next_id >= old @next_id }
  // Whatever is painted or lived through, Clear has the same ground to go back to.
  claim every method { @ground.ordinary_soil == old @ground.ordinary_soil }

// What a year's bar says.
spec fn World.starved_in(self, year: Int, plan: Plan) -> Int {
  if 0 <= year < @tallies.size { @tallies[year].of(plan).starved } else { 0 }
}

// How many of the first accounts have run out of fat, with this plan and year as their last choice.
spec fn World.starving_after(self, year: Int, plan: Plan, accounts: Int) -> Int {
  range_list(0, accounts)
    .count(account => @ledger.fat[account] == 0 and @animals[account].last_chose(plan, year, @tick))
}

// Whether the animals of an earlier world are all still in their accounts, and any others are new.
spec fn World.only_adds_to(self, earlier: World) -> Bool {
  @animals.size >= earlier.animals.size and every account, animal in @animals {
    if account < earlier.animals.size {
      animal == Animal { ..earlier.animals[account], size: animal.size }
    } else {
      animal.id >= earlier.next_id and animal.phase.plan is none and animal.last_winter is none
    }
  }
}

// Strays come in over open ground, at the land's northern edge.
spec fn World.is_way_in(self, at: Spot) -> Bool {
  at.column() == grid.columns - 1 and @ground.terrain[at.cell()] == :open
}

// An animal's companions are the others in its cell and the eight around it.
spec fn World.conditions_of(self, animal: Animal, tick: Int, today: Weather) -> Conditions {
  opaque

  cell = animal.at.cell()
  companions = foraging.count_around(cell, @animals.map(one => one.at)) - 1
  Conditions { tick, cold: today.cold, terrain: @ground.terrain[cell], companions }
}

// Whether each survivor has paid for the tick since yesterday's world, and for nothing else but its
// growing and, in summer, a hatchling's yolk.
spec fn World.has_paid_since(self, yesterday: World, today: Weather) -> Bool {
  opaque

  every was, before in yesterday.animals {
    every now, after in @animals {
      if after.id == before.id {
        conditions = yesterday.conditions_of(before, @tick, today)
        lost = yesterday.ledger.fat[was] - @ledger.fat[now]
        growing = (after.size - before.size) * lifetime.growing_effort
        lost >= conditions.least_loss(before, after)
          and (lost <= conditions.most_loss(before, after) + growing
            or calendar.season_of(@tick) == :summer)
      }
    }
  }
}

spec fn World.has_death_at(self, cell: Cell) -> Bool {
  any bones in @bones { bones.died == @tick and bones.at.cell() == cell }
}

// history.stet proves this of every tick's world. It can't be the type's claim, since it's false in
// the middle of a step.
pub spec fn World.is_on_schedule(self) -> Bool {
  every animal in @animals { animal.is_on_schedule(@tick) }
}

pub fn World.new(seed: Int) -> World {
  claim result.tick == 0 and result.is_on_schedule()
  claim result.ground == landscape.first_land(seed)

  ground = landscape.first_land(seed)
  var ledger = Ledger.new(cell_count)
  for cell in 0..cell_count { ledger.grow(cell, ground.fern_limit(cell)) }
  var world = World { ground, ledger, routes: Frozen.of(routes.survey(ground)) }
  for species in Species.all {
    for _ in 0..species.nests * 3 / 4 {
      x = 100 + roll(land.forest_edge * cell_paces, world.next_id, seed)
      y = 50 + roll((grid.rows - 1) * cell_paces, world.next_id, seed + 1)
      world.welcome(species, Spot.near(x, y))
    }
  }

  world
}

// Adds a grown animal, which has only the fat that it gets from the ferns around it.
fn World.welcome(edit self, species: Species, at: Spot) {
  claim @ledger.grown == old @ledger.grown
  claim @only_adds_to(old self) and @animals[..old @animals.size] == old @animals
  claim @ledger.fat[..old @animals.size] == old @ledger.fat
  claim every newcomer in @animals[old @animals.size..] { newcomer.at == at }

  age = roll_for_life(species.lifespan_years - 2, @next_id, :age_on_arrival) + 1
  newcomer = Animal.adult(@next_id, species, @tick - age * calendar.ticks_per_year, at)
  @next_id += 1
  @animals.push(newcomer)
  @ledger.add_animal()
  for cell in grid.cells_around(at, 250) {
    food = @ground.within_reach(cell, @ledger.ferns[cell], 0)
    @ledger.graze(@animals.size - 1, cell, min(food, newcomer.most_fat() / 40))
  }
}

// A new fern bed comes half grown, and that counts as growth.
pub fn World.paint(edit self, dab: Dab) {
  claim @tick == old @tick and @animals == old @animals and @ledger.fat == old @ledger.fat
  claim @ground.is_painting_of(old @ground, dab)

  // Only planting touches the ledger, and a dab leaves no other trace. So once the ground is as it
  // was, a wall might never have been there.
  claim dab.brush == :ferns or @ledger == old @ledger
  claim identical(self, World { ..old self, ground: @ground, ledger: @ledger })

  @ground.paint(dab)
  if dab.brush != :ferns { return }
  for cell in grid.cells_around(dab.at, dab.brush.radius) {
    @ledger.grow(cell, max(@ground.fern_limit(cell) / 2 - @ledger.ferns[cell], 0))
  }
}

pub fn World.step(edit self, today: Weather) {
  spec was_on_schedule = old @is_on_schedule()
  claim @tick == old @tick + 1
  claim if was_on_schedule { @is_on_schedule() }

  // An id that has gone doesn't come back.
  claim every after in @animals {
    after.id >= old @next_id or any before in old @animals { before.id == after.id }
  }

  // Nothing moves an animal but one step of its own, and nothing but the viewer moves a crag.
  claim @ground.terrain == old @ground.terrain
  claim every before in old @animals {
    every after in @animals {
      if after.id == before.id { is_one_step(before.at, after.at, @ground.terrain) }
    }
  }

  // Nobody appears beyond a wall, unless it has come from the north.
  claim every after in @animals {
    after.id < old @next_id
      or @is_way_in(after.at)
      or any parent in @animals { parent.id < old @next_id and parent.at == after.at }
  }

  // A new plan is chosen from the animal's own state and its neighbors, as the tick found them.
  claim every was, before in old @animals {
    every now, after in @animals {
      if after.id == before.id and before.phase.plan is none and after.phase.plan is some(plan) {
        after.outlook is some(outlook)
          and herd.is_own_outlook(outlook, before, old @ledger.fat[was], old @animals)
          and plan == choice.choose(outlook)
          and after.leanest == min(outlook.fullness, after.fullness(@ledger.fat[now]))
      }
    }
  }

  // A plan lasts until the new year, and all that time the animal keeps track of its leanest.
  claim every before in old @animals {
    every now, after in @animals {
      if was_on_schedule and after.id == before.id and calendar.time_of_year(@tick) != 0 {
        after.last_winter == before.last_winter
          and if before.phase.plan is not none {
            after.phase.plan == before.phase.plan
              and after.outlook == before.outlook
              and after.leanest == min(before.leanest, after.fullness(@ledger.fat[now]))
          }
      }
    }
  }

  // Then it remembers that plan and that leanest, and a newcomer remembers nothing.
  claim every before in old @animals {
    every after in @animals {
      if was_on_schedule and after.id == before.id and calendar.time_of_year(@tick) == 0 {
        before.phase.plan is some(plan)
          and after.last_winter == Memory { plan, leanest: before.leanest }
      }
    }
  }

  claim every after in @animals { after.id < old @next_id or after.last_winter is none }

  // Nobody comes by another's fat, whoever dies or hatches. It gains one mouthful at most.
  claim every was, before in old @animals {
    every now, after in @animals {
      if after.id == before.id { @ledger.fat[now] <= old @ledger.fat[was] + before.mouthful() }
    }
  }

  // Every step is paid for in fat, and so is the cold, less what company takes off.
  claim @has_paid_since(old self, today)

  // Ferns don't grow in the dark. A cell there gains only the fat of an animal that dies on it.
  claim every cell: Cell {
    not calendar.is_dark(grid.column_of(cell), @tick)
      or @ledger.ferns[cell] <= old @ledger.ferns[cell]
      or @has_death_at(cell)
  }

  @tick += 1
  if calendar.time_of_year(@tick) == 0 {
    @tallies.push(Tally {})
    @starved_this_year = 0
  }

  @make_choices()
  @survey_routes()
  @grow_ferns()
  @live_the_day(today)

  // Choosing and growing ferns changed nothing that the day's cost depends on.
  prove every account, before in old @animals {
    (old self).conditions_of(before, @tick, today)
      .is_paid(before, @animals[account], old @ledger.fat[account], @ledger.fat[account])
  }

  // Everyone is on schedule again by here. Saying so spares the prover its longer search.
  prove if was_on_schedule { @is_on_schedule() }

  @bury_the_dead()
  prove @has_paid_since(old self, today)
  spec survivors = self
  @raise_the_young()
  @welcome_strays()
  @note_the_leanest()
  proof stays_paid(old self, survivors, self, today)
}

// The end of a tick only adds newcomers, and takes fat for growing and yolks.
proof fn stays_paid(yesterday: World, survivors: World, world: World, today: Weather) {
  require survivors.has_paid_since(yesterday, today)
  require world.tick == survivors.tick and world.animals.size >= survivors.animals.size
  require every account, after in world.animals {
    if account < survivors.animals.size {
      (before, had) = (survivors.animals[account], survivors.ledger.fat[account])
      growing = (after.size - before.size) * lifetime.growing_effort
      after == Animal { ..before, size: after.size, leanest: after.leanest }
        and world.ledger.fat[account] <= had
        and (world.ledger.fat[account] == had - growing
          or calendar.season_of(world.tick) == :summer)
    } else {
      after.id >= yesterday.next_id
    }
  }

  claim world.has_paid_since(yesterday, today)
}

// This isn't given the weather, not even today's.
fn World.make_choices(edit self) {
  claim @animals.map(one => one.at) == (old @animals).map(one => one.at)
  claim @animals.size == old @animals.size and every account, before in old @animals {
    after = @animals[account]
    after == Animal { ..before, phase: after.phase, outlook: after.outlook, leanest: after.leanest }
  }

  claim every account, before in old @animals {
    after = @animals[account]
    if before.is_choosing(@tick) {
      after.outlook is some(outlook)
        and herd.is_own_outlook(outlook, before, @ledger.fat[account], old @animals)
        and after.phase.plan == choice.choose(outlook)
        and after.leanest == outlook.fullness
    } else {
      after == before
    }
  }

  for account in 0..@animals.size {
    if not @animals[account].is_choosing(@tick) { continue }
    outlook = herd.outlook_of(@animals[account], @ledger.fat[account], @animals)
    @animals[account].decide(outlook)
    if @animals[account].phase.plan is some(plan) {
      @tallies[calendar.year_of(@tick)].of(plan).chose += 1
    }
  }
}

// The ways are found again now and then as roads wear in, and soon after the ground is changed.
fn World.survey_routes(edit self) {
  if @tick % 48 == 0 or (@tick % 4 == 0 and not @routes.were_found_on(@ground)) {
    @routes = Frozen.of(routes.survey(@ground))
  }
}

// To save work, each cell has one turn in this many ticks.
const turns = 6

fn World.grow_ferns(edit self) {
  claim @ledger.fat == old @ledger.fat and @ground.terrain == old @ground.terrain
  claim every cell: Cell {
    if calendar.is_dark(grid.column_of(cell), @tick) {
      @ledger.ferns[cell] == old @ledger.ferns[cell]
    }
  }

  night_edge = calendar.night_edge(@tick)
  for cell in 0..cell_count {
    if (cell + grid.row_of(cell) + @tick) % turns != 0 { continue }
    light = calendar.daylight(grid.column_of(cell), night_edge)
    @ledger.grow(cell, @ground.growth(cell, @ledger.ferns[cell], light, turns))
    @ground.heal(cell, light)
  }
}

fn World.live_the_day(edit self, today: Weather) {
  claim @ground.terrain == old @ground.terrain
  claim @ledger.grown == old @ledger.grown

  // Ferns are only eaten where somebody stands.
  claim @ledger.ferns.size == old @ledger.ferns.size and every cell, ferns in old @ledger.ferns {
    @ledger.ferns[cell] == ferns or any eater in old @animals { eater.at.cell() == cell }
  }

  claim every cell: Cell { @ledger.ferns[cell] <= old @ledger.ferns[cell] }

  claim @animals.size == old @animals.size and every account, before in old @animals {
    after = @animals[account]
    after.id == before.id
      and after.outlook == before.outlook
      and after.leanest == before.leanest
      and after.carries_on_from(before, @tick)
      and is_one_step(before.at, after.at, @ground.terrain)
      and @ledger.fat[account] <= old @ledger.fat[account] + before.mouthful()
  }

  claim every account, before in old @animals {
    (old self).conditions_of(before, @tick, today)
      .is_paid(before, @animals[account], old @ledger.fat[account], @ledger.fat[account])
  }

  day = Day { tick: @tick, weather: today, crowd: Crowd.of(@animals), routes: @routes.value }
  for account in 0..@animals.size {
    // Nobody's day adds to any cell's ferns.
    invariant every cell: Cell { @ledger.ferns[cell] <= old @ledger.ferns[cell] }
    invariant every other, before in old @animals {
      if other < account {
        after = @animals[other]
        after.outlook == before.outlook
          and after.leanest == before.leanest
          and after.carries_on_from(before, @tick)
          and is_one_step(before.at, after.at, @ground.terrain)
          and @ledger.fat[other] <= old @ledger.fat[other] + before.mouthful()
          and (old self).conditions_of(before, @tick, today)
            .is_paid(before, after, old @ledger.fat[other], @ledger.fat[other])
      } else {
        @animals[other] == before and @ledger.fat[other] == old @ledger.fat[other]
      }
    }

    herd.live(edit @animals[account], account, day, edit @ground, edit @ledger)
  }
}

fn World.bury_the_dead(edit self) {
  claim @ledger.grown == old @ledger.grown

  // Each survivor is as it was and has just the fat that it had, though its account may have moved.
  claim every now, after in @animals {
    any was, before in old @animals { after == before and @ledger.fat[now] == old @ledger.fat[was] }
  }

  claim every cell: Cell {
    @ledger.ferns[cell] == old @ledger.ferns[cell] or @has_death_at(cell)
  }

  // The starved and the very old are buried, and nobody else.
  claim every was, before in old @animals {
    @animals.has(before) != lifetime.is_dying(before, old @ledger.fat[was], @tick)
  }

  @count_the_starved()
  for account in reverse 0..@animals.size {
    // Going backward leaves the accounts that are still to come where they were.
    invariant @animals[..account] == (old @animals)[..account]
    invariant @ledger.fat[..account] == (old @ledger.fat)[..account]

    fat = @ledger.fat[account]
    if not lifetime.is_dying(@animals[account], fat, @tick) { continue }
    dead = @animals.remove(account)
    @ledger.bury(account, dead.at.cell())
    @bones.push(Bones { at: dead.at, size: dead.size, died: @tick })
  }

  now = @tick
  @bones.retain(bones => now - bones.died < lifetime.bones_last)
}

// Each of the starved counts once, against its last choice. Old age counts against nothing.
fn World.count_the_starved(edit self) {
  claim @starved_this_year == old @starved_this_year + @ledger.fat.count(fat => fat == 0)
  claim every year: Int {
    every plan: Plan {
      @starved_in(year, plan)
        == old @starved_in(year, plan) + @starving_after(year, plan, @animals.size)
    }
  }

  this_year = calendar.year_of(@tick)
  for account, animal in @animals {
    invariant every year: Int {
      every plan: Plan {
        @starved_in(year, plan)
          == old @starved_in(year, plan) + @starving_after(year, plan, account)
      }
    }

    if @ledger.fat[account] > 0 { continue }
    @starved_this_year += 1
    if animal.phase.plan is some(plan) {
      @tallies[this_year].of(plan).starved += 1
    } else if animal.last_winter is some(memory) {
      @tallies[this_year - 1].of(memory.plan).starved += 1
    }
  }
}

fn World.raise_the_young(edit self) {
  claim @ledger.grown == old @ledger.grown and @ledger.ferns == old @ledger.ferns
  claim @only_adds_to(old self)
  claim every account, fat in old @ledger.fat { @ledger.fat[account] <= fat }

  // Each pays for its own growing, and only one that's nesting pays for anything more.
  claim every account, before in old @animals {
    effort = (@animals[account].size - before.size) * lifetime.growing_effort
    (calendar.season_of(@tick) == :summer
        and lifetime.is_nesting(before, old @ledger.fat[account], @tick))
      or @ledger.fat[account] == old @ledger.fat[account] - effort
  }

  claim @animals.size == old @animals.size or calendar.season_of(@tick) == :summer
  claim every young in @animals[old @animals.size..] {
    any parent in old @animals { parent.at == young.at }
  }

  for account in 0..@animals.size {
    if lifetime.is_nesting(@animals[account], @ledger.fat[account], @tick) { @nest(account) }
    if lifetime.is_growing(@animals[account], @ledger.fat[account], @tick) {
      @animals[account].size += 1
      @ledger.burn(account, lifetime.growing_effort)
    }
  }
}

fn World.nest(edit self, parent: Size) {
  claim @ledger.grown == old @ledger.grown
  claim @only_adds_to(old self) and @animals[..old @animals.size] == old @animals

  claim every young in @animals[old @animals.size..] { young.at == old @animals[parent].at }

  // A hatchling's fat is all from its own parent, and nobody else's changes.
  claim every account, fat in old @ledger.fat {
    given = if account == parent { @ledger.fat[old @animals.size..].sum() } else { 0 }
    @ledger.fat[account] == fat - given
  }

  hatchling = lifetime.hatchling_of(@animals[parent], @next_id, @tick)
  if @count_of(hatchling.species) >= hatchling.species.nests { return }

  // A parent that hunger has kept small may be well fed for its size, and still have too little.
  yolk = lifetime.yolk_for(hatchling)
  if @ledger.fat[parent] <= yolk { return }
  @ledger.hatch(parent, yolk)
  @animals.push(hatchling)
  @next_id += 1
}

fn World.welcome_strays(edit self) {
  claim @ledger.grown == old @ledger.grown
  claim every cell: Cell { @ledger.ferns[cell] <= old @ledger.ferns[cell] }
  claim @only_adds_to(old self) and @animals[..old @animals.size] == old @animals
  claim @ledger.fat[..old @animals.size] == old @ledger.fat
  claim every stray in @animals[old @animals.size..] { @is_way_in(stray.at) }
  claim @animals.size == old @animals.size or calendar.season_of(@tick) == :summer

  if calendar.season_of(@tick) != :summer or @tick % 10 != 0 { return }
  for species in Species.all {
    if @count_of(species) >= lifetime.fewest_of_a_kind { continue }
    at = Spot.on_northern_edge(roll(grid.rows * cell_paces, @next_id, @tick))
    if @ground.terrain[at.cell()] == :open { @welcome(species, at) }
  }
}

// This comes last in a tick, since growing makes an animal leaner too.
fn World.note_the_leanest(edit self) {
  claim @animals.size == old @animals.size and every account, before in old @animals {
    leanest = min(before.leanest, before.fullness(@ledger.fat[account]))
    @animals[account] == Animal { ..before, leanest }
  }

  for account, edit animal in @animals {
    animal.leanest = min(animal.leanest, animal.fullness(@ledger.fat[account]))
  }
}

pub fn World.count_of(self, species: Species) -> Size {
  @animals.count(other => other.species == species)
}

pub fn World.has_way_in(self) -> Bool {
  claim result == any at: Spot { @is_way_in(at) }

  for row in 0..grid.rows {
    at = Spot.on_northern_edge(row * cell_paces)
    if @ground.terrain[at.cell()] == :open { return true }
  }

  false
}
