// The page as a whole. Each of its parts is tested beside its own module, and where they all go in
// layout.tests.
import test_tabs { css, open_blank_tab }

with test_tabs

test "whatever has a tooltip can take the focus" {
  tab = open_blank_tab()
  tab.visit("/")
  expect tab.count(css("[data-tip]")) > 5
  expect tab.count(css(`[data-tip]:not(button, [tabindex="0"])`)) == 0
}
