import test_tabs { css }
import ./helpers/tabs { open_at }
import ./helpers/worlds { second_year, world_at }
import ./rules/choice { Plan }

with test_tabs

test "the headcount is the world's own, and the energy on the page adds up" {
  set_time_limit(480s)
  (tab, world) = (open_at(240), world_at(second_year + 240))
  counts = [Plan.stay, Plan.walk].map(plan => world.animals.count(one => one.phase.plan == plan))
  expect tab.texts(css(".headcount dd"))
    == ["{counts[0]}", "{counts[1]}", "{world.animals.size - counts.sum()}"]
  expect tab.is_visible("The light is failing. One by one, they choose whether to walk or stay.")
  energy = tab.texts(css(".energy dd")).filter_map(text => text.replace(",", "").to_int())
  expect energy[..3] == [world.ledger.ferns.sum(), world.ledger.fat.sum(), world.ledger.spent]
  expect energy[..3].sum() == energy[3]
}
