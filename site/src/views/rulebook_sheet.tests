import test_tabs { css, open_tab }

with test_tabs

test "the rulebook states every rule and each leg's limits" {
  tab = open_tab("/")
  tab.click("Rulebook")
  expect tab.texts(css(".rules .rule-code")).join(" ") == "L1 W1 W2 B1 B2 B3 S1 S2 S3 S4 S5"
  expect tab.texts(css(".rules li span:last-child"))[6..8] == [
    "Wagons needed between the engine and a load: 2 if it's explosive, 1 if it's flammable and 1 if it's toxic.",
    "A load marked “explosive” has at least 2 wagons between it and any marked “flammable”, “toxic” or “live flame”.",
  ]
  expect tab.texts(css(".rulebook td"))[12..]
    == ["The steep descent, to Saltmarsh", "150 m", "360 t", "80%"]

  tab.press("escape")
  expect tab.count(css(".rules")) == 0
}
