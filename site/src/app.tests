// The page as a whole. Each of its parts is tested beside its own module, and where they all go in
// layout.tests.
import test_tabs { BrowserTab, css, open_blank_tab, wait }
import ./helpers/tabs { canvas, open_playing }

with test_tabs

// The slider's seasons are numbered from summer.
fn click_season(tab: BrowserTab, season: Int) {
  slider = tab.bounding_box("Time of year")
  tab.point_at("Time of year", slider.width * (F64(season) + 0.5) / 4.0, slider.height / 2.0)
  tab.pointer_down()
  tab.pointer_up()
  wait(2s)
}

fn expect_caption(tab: BrowserTab, reached: Str) {
  expect tab.texts(css(".caption"))
    == ["102 huddle under the southern lights, and {reached} reached the sunlit pasture."]
}

test "the example in README.md runs as shown" {
  set_time_limit(480s)
  tab = open_playing(is_large: true)
  for control in ["Pause", "Year 2"] { tab.click(control) }
  click_season(tab, 2)
  expect_caption(tab, "93 have")

  click_season(tab, 0)
  tab.click("Crags")
  picture = tab.bounding_box(canvas)
  tab.point_at(canvas, picture.width / 2.0, 100.0)
  tab.pointer_down()
  tab.point_at(canvas, picture.width / 2.0, picture.height + 5.0)
  tab.pointer_up()

  click_season(tab, 2)
  expect_caption(tab, "nobody has")

  tab.click("Undo")
  wait(2s)
  expect_caption(tab, "93 have")
}

test "whatever has a tooltip can take the focus" {
  tab = open_blank_tab()
  tab.visit("/")
  expect tab.count(css("[data-tip]")) > 5
  expect tab.count(css(`[data-tip]:not(button, [tabindex="0"])`)) == 0
}
