import test_tabs { css, open_tab, wait }
import ./helpers/tabs { open_at, rows }

with test_tabs

test "choosing a mild winter lives the year again, and more of the stayers survive it" {
  set_time_limit(480s)
  tab = open_at(700)
  expect tab.attribute("bitter", "aria-pressed") == "true"
  before = tab.texts(css(".headcount dd"))[0].to_int() else 0
  tab.click("mild")
  wait(2s)
  expect tab.attribute("mild", "aria-pressed") == "true" and tab.value("Time of year") == "700"
  expect (tab.texts(css(".headcount dd"))[0].to_int() else 0) > before + 20
}

test "the winter's buttons follow the switches" {
  set_time_limit(120s)
  tab = open_tab("/")
  tab.click("Journal")
  for winter in ["bitter", "mild", "ordinary"] { tab.click(winter) }
  expect rows(tab) == ["Ordinary winter, year 2", "Mild winter, year 2"]
  for (switch, winter) in [("Ordinary", "mild"), ("Mild", "bitter"), ("Ordinary", "ordinary")] {
    tab.click("Include {switch} winter, year 2")
    expect tab.texts(css(`.winter [aria-pressed="true"]`)) == [winter]
  }
}
