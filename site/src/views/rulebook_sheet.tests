import test_tabs { css, open_tab }

with test_tabs

test "the rulebook states every rule and each leg's limits" {
  tab = open_tab("/")
  tab.click("Rulebook")
  expect tab.texts(css(".rules .rule-code")).join(" ") == "L1 W1 W2 B1 B2 B3 S1 S2 S3 S4 S5"
  expect tab.texts(css(".rules li span:last-child"))[6..8] == [
    "Wagons needed between the engine and a load: 2 if it's explosive, 1 if it's flammable and 1 if it's toxic.",
    "A load marked “explosive” has at least 2 wagons between it and any marked “flammable”, “toxic” or “live flame”.",
  ]
  expect tab.texts(css(".rulebook td"))[12..]
    == ["The steep descent, to Saltmarsh", "150 m", "360 t", "80%"]

  tab.press("escape")
  expect tab.count(css(".rules")) == 0
}

test "the rulebook gives the figures and marks that the wagons are judged by" {
  tab = open_tab("/")
  tab.click("Rulebook")
  rules = tab.texts(css(".rules li span:last-child"))
  expect rules[..6] == [
    "The train, with its 18 m engine, is no longer than the leg allows.",
    "The wagons weigh no more than the leg allows.",
    "A wagon under 20 t has at most 250 t behind it.",
    "The brakes hold the leg's share of the wagons' weight. Weak brakes hold half of their wagon, rounded down to a whole tonne.",
    "The last wagon's brakes aren't cut out.",
    "No two wagons with their brakes cut out are side by side.",
  ]
  expect rules[8..] == [
    "A load marked “flammable” has at least 1 wagon between it and any marked “live flame”.",
    "A load marked “toxic” has at least 1 wagon between it and any marked “food” or “animals”.",
    "A load marked “may shift” has at least 1 wagon between it and any marked “explosive”, “flammable”, “toxic” or “animals”.",
  ]
  for figures in [
    "a ballasted flat of 11 m and 20 t",
    "Coupling takes 5 minutes, and each spacer 4.",
    "at 2 minutes for each wagon that's drawn aside, and 3 more at the front",
    "each cut that the late wagon adds costs 6 minutes",
  ] {
    expect tab.has_text(css(".rulebook"), figures)
  }
}
