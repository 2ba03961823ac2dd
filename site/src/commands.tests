import test_tabs { css, open_tab }
import ./helpers/tabs { open_at }

with test_tabs

test "the keys skip seasons, change tools and open the help" {
  set_time_limit(480s)
  tab = open_at(100)
  for _ in 0..6 { tab.press("[") }
  tab.press("]")
  expect tab.is_visible("Autumn, year 1") and tab.value("Time of year") == "180"
  tab.press("3")
  expect tab.attribute("Crags", "aria-pressed") == "true"
  expect tab.is_visible("Drag across a road to wall it off")
  tab.press("?")
  expect tab.is_visible("A long walk, or a lean winter")
  tab.click("Back to the forest")
  expect not tab.is_visible("A long walk, or a lean winter")
}

test "the help tells of the journal, and lists its keys" {
  set_time_limit(120s)
  tab = open_tab("/")
  tab.click("Help")
  for words in ["switch it off", "Start over", "kept in this browser", "share a row", "Show all"] {
    expect tab.has_text(css(".help"), words)
  }

  expect ["Undo", "Redo", "Journal"].all(label => tab.has_text(css(".help .shortcuts"), label))
}
