import test_tabs { TestColor, css, open_tab }

with test_tabs

test "the page opens on a turquoise sky" {
  tab = open_tab("/")
  expect tab.color_at(css("canvas"), 5.0, 5.0) == TestColor { r: 0x3c, g: 0xc8, b: 0xc0, a: 255 }
}
