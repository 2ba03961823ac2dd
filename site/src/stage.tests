import test_tabs { open_blank_tab, wait }
import ./helpers/pixels { color_on, is_water, look }
import ./helpers/tabs { open_at, paint }
import ./rules/grid { Spot }

with test_tabs

test "it opens playing, unless the viewer has asked for less motion" {
  is_reduced = each(false, true)
  tab = open_blank_tab()
  tab.set_reduced_motion(is_reduced)
  tab.visit("/")
  expect tab.is_visible("Autumn, year 2")
    and tab.is_visible(if is_reduced { "Play" } else { "Pause" })
}

test "without a GPU, the page says so" {
  tab = open_blank_tab()
  tab.visit("/")
  wait(100ms)
  expect tab.is_visible("This page needs a browser with WebGPU.")
}

test "the world and its paint survive the loss of the GPU" {
  set_time_limit(480s)
  (tab, lake) = (open_at(100), Spot { x: 7200, y: 2100 })
  paint(tab, "Water", lake, lake)
  tab.lose_gpu(missing_for: 1s)
  wait(5s)
  look(tab)
  expect is_water(color_on(tab, lake)) and tab.value("Time of year") == "100"
}
