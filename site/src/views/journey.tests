import test_tabs { css, open_tab }
import ../helpers { answer, fuel, ore, pick_gap, poison }

with test_tabs

test "each leg's figures count the late wagon and its spacer" {
  tab = open_tab("/")
  answer(tab, poison)
  expect tab.texts(css(".journey h2")) == ["The trip, with wagon 901 in gap 11"]

  // Van 266 has no brakes for its 34 t, and hopper 391 has none for 29 t of its 58.
  expect tab.texts(css(".leg-millbrook dd")) == ["186 of 240 m", "542 of 720 t", "88%, needs 60%"]
  expect tab.texts(css(".leg-cinder_cross dd"))
    == ["172 of 175 m", "526 of 620 t", "88%, needs 65%"]
  expect tab.texts(css(".leg-high_tor dd")) == ["127 of 175 m", "356 of 360 t", "91%, needs 65%"]
  expect tab.texts(css(".leg-saltmarsh dd")) == ["87 of 150 m", "184 of 360 t", "100%, needs 80%"]
  expect tab.texts(css(".leg-saltmarsh .wagon")) == ["214 S", "618 S", "133 S", "", "901 S"]
  expect tab.count(css(".leg.broken")) == 0
}

test "every wagon is counted off at its stop" {
  tab = open_tab("/")
  answer(tab, poison)
  expect tab.texts(css(".halt > span:last-child")) == [
    "Harrow Yard. 12 wagons leave.",
    "Millbrook. 1 comes off (820), and 11 go on.",
    "Cinder Cross. 3 come off (387, 705, 266), and 8 go on.",
    "High Tor. 3 come off (542, 231, 391), and 5 go on.",
    "Saltmarsh. 5 come off (214, 618, 133, spacer, 901). All 12 are accounted for.",
  ]
  tab.click("Start over")
  tab.click("19:20 Night Market")
  expect tab.texts(css(".halt > span:last-child"))[2]
    == "Cinder Cross. None comes off, and 5 go on."
}

test "a rule that's only broken after a stop is shown on that leg, at the wagons that break it" {
  tab = open_tab("/")
  answer(tab, fuel)
  pick_gap(tab, 8)
  expect tab.texts(css(".leg.broken h3")) == ["The long climb"]
  expect tab.texts(css(".journey .culprit")) == ["618 S", "901 H"]
  expect tab.texts(css(".fault span"))
    == ["S3", "Tank 901 (flammable) would be next to chilled van 618 (live flame)."]
}

test "a gauge that's past its limit is marked, and its bar runs past the notch" {
  tab = open_tab("/")
  answer(tab, ore)
  expect tab.texts(css(".journey h2")) == ["The trip, as the train stands"]
  pick_gap(tab, 11)
  expect tab.texts(css(".gauge.over dd")) == ["376 of 360 t"]
  style = tab.attribute(css(".gauge.over"), "style") else ""
  expect style.contains("--filled: 94%") and style.contains("--limit: 90%")
}

test "the length and the brakes are marked when they're the limits that are passed" {
  tab = open_tab("/")
  answer(tab, ["Long load", "No", "40", "Cut out", "Saltmarsh"])
  pick_gap(tab, 2)
  expect tab.texts(css(".gauge.over dd")) == ["75%, needs 80%"]
  expect tab.texts(css(".journey .late")) == List.filled(4, "901 S")

  answer(tab, ["Start over", "Weedkiller", "Couple it in gap 11", "Tools, no brakes"])
  pick_gap(tab, 2)
  expect tab.texts(css(".gauge.over dd")) == ["186 of 175 m"]
}

test "the wagon behind the engine is marked on each leg where it's at fault" {
  tab = open_tab("/")
  answer(tab, fuel)
  pick_gap(tab, 1)
  expect tab.texts(css(".journey .culprit")) == List.filled(3, "901 H")
  expect tab.count(css(".leg-saltmarsh.broken")) == 0
}
