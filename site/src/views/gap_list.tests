import test_tabs { css, open_tab }
import ../helpers { answer, fuel, poison, prompt }

with test_tabs

test "every rejected gap is listed with a rule that it breaks" {
  tab = open_tab("/")
  answer(tab, fuel)
  expect tab.texts(css(".gap-list h2")) == ["6 of 11 gaps permitted"]
  expect tab.texts(css(".gap-list .rule-code")) == ["S1", "S3", "S3", "S5", "S3"]
  expect tab.texts(css(".gap-list .outcome span:last-child"))[..2] == [
    "From the start, tank 901 (flammable) would be next to the engine.",
    "Permitted with no spacer.",
  ]
  tab.click("Gap 7")
  expect prompt(tab) == "It can't go in gap 7."
}

test "sorting by the shunting puts the quickest gaps first" {
  tab = open_tab("/")
  answer(tab, fuel + ["Shunting"])
  expect tab.texts(css(".gap-list .link"))[..6]
    == ["Gap 11", "Gap 10", "Gap 9", "Gap 2", "Gap 3", "Gap 4"]
  expect tab.texts(css(".gap-list td:last-child"))[..2] == ["5 min", "7 min"]
}

test "each row says where its gap is, and which spacers it takes" {
  tab = open_tab("/")
  answer(tab, ["19:20 Night Market"] + poison)
  expect tab.texts(css(".gap-list td:nth-child(2)")) == [
    "Between the engine and chilled van 625",
    "Between chilled van 625 and chilled van 631",
    "Between chilled van 631 and tank 508",
    "Between tank 508 and stock wagon 141",
    "Between stock wagon 141 and stock wagon 147",
    "Between stock wagon 147 and van 207",
    "Between van 207 and empty tank 853",
    "At the tail, behind empty tank 853",
  ]
  expect tab.texts(css(".gap-list .outcome"))
    == List<Text>.filled(6, "Permitted with 1 spacer ahead and 1 behind.")
      + List<Text>.filled(2, "Permitted with 1 spacer ahead.")
}
