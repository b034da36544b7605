import test_tabs { css, open_tab }

with test_tabs

test "the landscape is painted with a yellow sun" {
  tab = open_tab("/")
  scale = tab.bounding_box(css("canvas")).width / 600.0
  sun = tab.color_at(css("canvas"), 350.0 * scale, 168.0 * scale)
  expect sun.r > 240 and sun.g > 210 and sun.b < 130
}
