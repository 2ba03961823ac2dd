import test_tabs { wait }
import ./helpers/tabs { open_at }
import ./helpers/worlds { second_year, world_at }

with test_tabs

test "the film can be played, paused and sped up" {
  set_time_limit(480s)
  tab = open_at(280)
  expect tab.is_visible("Autumn, year 2")
  tab.click("Play")
  wait(5s)
  tab.click("Pause")
  paused_at = tab.value("Time of year").to_int() else 0
  expect 319 <= paused_at <= 321
  wait(2s)
  expect tab.value("Time of year") == "{paused_at}"
  tab.click("10×")
  tab.click("Play")
  wait(1s)
  expect tab.is_visible("Winter, year 2")
}

test "the chart tells how each year went, and jumps to the same day of another" {
  set_time_limit(480s)
  tab = open_at(450)
  first = world_at(second_year + 450).tallies[0]
  expect tab.attribute("Year 1", "data-tip")
    == "{first.stayers.chose} stayed, and {first.stayers.starved} of them starved. "
      + "{first.walkers.chose} walked, and {first.walkers.starved} starved."
  expect tab.attribute("Year 3", "data-tip") == "Go on to this year"
  tab.click("Year 3")
  wait(2s)
  expect tab.is_visible("Winter, year 3") and tab.value("Time of year") == "450"
  expect tab.attribute("Year 3", "data-tip")?.contains("stayed") == true
  tab.click("Year 12")
  expect tab.is_visible("Year 15") and not tab.is_visible("Year 3")
}
