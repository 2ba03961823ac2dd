import ../rules/weather { Weather }
import ./lens { Lens }

test "every animal is drawn, and nearer things come after farther ones" {
  world = World.new(1)
  all = standing_in(world, Air.new(0, 1, Weather { cold: 0, snow: 0 }, 0, Lens.new(), 0.1))
  expect all.count(figure => figure is :dinosaur(_)) == world.animals.size
  solid = all.filter(figure => figure is :dinosaur(_) | :crag(_)).map(figure => figure.foot().y)
  for k in 1..solid.size { expect solid[k - 1] <= solid[k] }
}
