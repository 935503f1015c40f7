import test_tabs { css, open_tab, wait }

with test_tabs

test "the page opens on red sand under a night sky" {
  tab = open_tab("/")
  sky = tab.color_at(css("#scene"), 400.0, 20.0)
  sand = tab.color_at(css("#scene"), 400.0, 660.0)
  expect sky.b > sky.r and sand.r > sand.b
}

test "a bank of fog whitens the sky as it arrives" {
  tab = open_tab("/")
  tab.set_frame_rate(4)
  clear = tab.color_at(css("#scene"), 60.0, 380.0)
  wait(8s)
  expect tab.color_at(css("#scene"), 60.0, 380.0).g > clear.g + 25
}
