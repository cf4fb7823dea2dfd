import test_tabs { css, open_tab }
import ../helpers { answer, fuel, prompt }

with test_tabs

test "every rejected gap is listed with a rule that it breaks" {
  tab = open_tab("/")
  answer(tab, fuel)
  expect tab.texts(css(".gap-list h2")) == ["6 of 11 gaps permitted"]
  expect tab.texts(css(".gap-list .rule-code")) == ["S1", "S3", "S3", "S5", "S3"]
  expect tab.texts(css(".gap-list .outcome span:last-child"))[..2] == [
    "From the start, tank 901 (flammable) would be next to the engine.",
    "Permitted with no spacer.",
  ]
  tab.click("Gap 7")
  expect prompt(tab) == "It can't go in gap 7."
}

test "sorting by the shunting puts the quickest gaps first" {
  tab = open_tab("/")
  answer(tab, fuel + ["Shunting"])
  expect tab.texts(css(".gap-list .link"))[..6]
    == ["Gap 11", "Gap 10", "Gap 9", "Gap 2", "Gap 3", "Gap 4"]
  expect tab.texts(css(".gap-list td:last-child"))[..2] == ["5 min", "7 min"]
}
