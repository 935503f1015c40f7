import test_tabs { BrowserTab, css, open_tab, wait }

with test_tabs

fn figures(tab: BrowserTab) -> List<Int> {
  tab.texts(css("aside dd")).map(text => text.to_int() else panic("{text} isn't a number"))
}

test "the account starts empty, and what it shows always adds up" {
  tab = open_tab("/")
  tab.set_frame_rate(4)
  expect figures(tab) == [0, 0, 0, 0, 0] and tab.is_visible("Nothing rolls to the mouth")
  for _ in 0..4 {
    wait(2s)
    shown = figures(tab)
    expect shown[0] == shown[1..].sum() > 0
  }
}
