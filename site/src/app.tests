import test_tabs { css, open_tab, wait }

with test_tabs

test "the storm is drawn in red, where the charter puts it" {
  tab = open_tab("/")
  wait(100ms)
  box = tab.bounding_box(css("canvas"))
  color = tab.color_at(css("canvas"), box.width * 0.53, box.height * 0.79)
  expect color.r > 150 and color.r > color.g + 60
}
