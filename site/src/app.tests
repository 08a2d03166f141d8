import test_tabs { TestColor, css, open_tab, wait }

with test_tabs

test "the barge's yellow stripe is in the middle of the picture" {
  tab = open_tab("/")
  wait(100ms)
  box = tab.bounding_box(css("canvas"))
  color = tab.color_at(css("canvas"), box.width / 2.0, box.height - 102.0)
  expect color == TestColor { r: 255, g: 210, b: 63, a: 255 }
}
