import test_tabs { css }
import ./helpers/pixels { brightness, color_on, look }
import ./helpers/tabs { open_at, paint }
import ./helpers/worlds { loners, second_year, world_at }
import ./rules/grid { Spot }

with test_tabs

test "picking an animal rings it, and shows the reasons for its choice" {
  set_time_limit(480s)
  (tab, world) = (open_at(330), world_at(second_year + 330))
  walker = loners(world, :muttaburrasaurus, :walk)[0]
  outlook = walker.outlook else panic("it has chosen")
  body = Spot.near(walker.at.x, walker.at.y - 60)
  paint(tab, "Watch", body, body)
  expect tab.texts(css(".watched h2")) == ["Muttaburrasaurus"]
    and tab.is_visible("Why it chose to walk")
  expect tab.texts(css(".reason"))[..2]
    == ["Fat {outlook.fullness}% full", "Size {outlook.size} of 100"]

  // So large an animal's size argues for walking, and its bar is on that side.
  expect tab.count(css(".reason:nth-of-type(2) i.walk")) == 1

  below = Spot.near(walker.at.x, walker.at.y + 60)
  look(tab)
  ringed = brightness(color_on(tab, below))
  tab.click("Stop watching")
  look(tab)
  expect tab.count(css(".watched")) == 0 and brightness(color_on(tab, below)) < ringed - 15
}
