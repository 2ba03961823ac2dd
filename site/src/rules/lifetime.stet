// Hatching, growing up and dying.
import ./animal { Animal }
import ./calendar { ticks_per_year }
import ./chance { roll, roll_for_life }
import ./grid { Spot }
import ./land

// What's left where an animal died. `died` is a tick.
pub data Bones { at: Spot, size: Int, died: Int }

// A winter's bones are gone by the end of the next summer.
pub const bones_last = 280

// A kind with fewer members than this is joined in summer by strays from the north.
pub const fewest_of_a_kind = 6

// A well fed adult at home has one chance to nest in each summer.
pub fn is_nesting(parent: Animal, fat: Size, tick: Int) -> Bool {
  calendar.time_of_year(tick) == 50 + roll(80, parent.id, chance.nesting_in(calendar.year_of(tick)))
    and tick - parent.born > ticks_per_year * 3 / 2
    and parent.at.column() <= land.forest_edge + 4
    and parent.fullness(fat) >= 55
}

pub fn hatchling_of(parent: Animal, id: Int, tick: Int) -> Animal {
  adult = Animal.adult(id, parent.species, tick, parent.at)
  Animal { ..adult, size: max(adult.size / 4, 1) }
}

// The fat that a parent gives to a hatchling, which is half of what the hatchling could hold.
pub fn yolk_for(hatchling: Animal) -> Size { hatchling.most_fat() / 2 }

// The effort of growing by one step in size.
pub const growing_effort = 400

// A youngster with fat to spare reaches its full size in about a year and a half.
pub fn is_growing(young: Animal, fat: Size, tick: Int) -> Bool {
  (tick - young.born) % (1400 / young.species.adult_size) == 0
    and young.size < animal.full_size(young.id, young.species)
    and young.fullness(fat) > 60
}

pub fn is_dying(elder: Animal, fat: Size, tick: Int) -> Bool {
  lifespan = elder.species.lifespan_years * ticks_per_year
    + roll_for_life(3 * ticks_per_year, elder.id, :lifespan)
  fat == 0 or tick - elder.born > lifespan
}
