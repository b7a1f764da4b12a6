import test_tabs { css, open_tab, wait }

with test_tabs

test "the film opens with Mrs. Acorn at the front of a pale floor" {
  tab = open_tab("/")
  wait(50ms)
  scale = tab.bounding_box(css("canvas")).height / 900.0
  expect tab.color_at(css("canvas"), 600.0 * scale, 806.0 * scale).r < 110
  expect tab.color_at(css("canvas"), 800.0 * scale, 830.0 * scale).r > 140
}
