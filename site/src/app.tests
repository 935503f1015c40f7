import test_tabs { css, open_tab }

with test_tabs

test "the page opens on red sand under a night sky" {
  tab = open_tab("/")
  sky = tab.color_at(css("#scene"), 400.0, 20.0)
  sand = tab.color_at(css("#scene"), 400.0, 640.0)
  expect sky.b > sky.r and sand.r > sand.b
}
