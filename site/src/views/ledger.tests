import test_tabs { BrowserTab, css, open_tab }

with test_tabs

fn expect_siding(tab: BrowserTab, count: Int) {
  expect tab.texts(css(".siding output")) == ["{count.with_noun("spacer", "spacers")} on hand"]
  expect tab.is_disabled("One spacer fewer") == (count == 0)
  expect tab.is_disabled("One spacer more") == (count == 4)
}

test "the siding holds from 0 to 4 spacers, and a button is disabled only at its own end" {
  tab = open_tab("/")
  expect_siding(tab, 2)
  for count in [3, 4] {
    tab.click("One spacer more")
    expect_siding(tab, count)
  }

  for count in [3, 2, 1, 0] {
    tab.click("One spacer fewer")
    expect_siding(tab, count)
  }

  tab.reload()
  expect_siding(tab, 0)
}
