import test_tabs { css, open_tab, role, wait }

with test_tabs

test "each train is drawn in its order, with its wagons' numbers and stops" {
  tab = open_tab("/")
  expect tab.texts(css(".scene text"))
    == ["214 S", "387 C", "542 H", "231 H", "618 S", "705 C", "266 C", "133 S", "391 H", "820 M"]
  expect tab.is_visible(role(:img, "Chilled van 618: 48 t for Saltmarsh, food, live flame"))
  expect tab.is_visible(role(:img, "Van 266: 34 t for Cinder Cross, brakes cut out"))

  tab.click("19:20 Night Market")
  expect tab.texts(css(".scene text"))
    == ["625 S", "631 S", "508 S", "141 H", "147 H", "207 M", "853 M"]
}

test "the page fits a phone, and the train scrolls to the chosen gap" {
  tab = open_tab("/")
  tab.resize(360, 740)
  expect not tab.overflows_horizontally(css("html"))
  tab.click("Weedkiller")
  wait(2s)
  expect not tab.overflows_horizontally(css("html"))
  signal = tab.bounding_box(css(".signal[aria-pressed=true]"))
  expect 0.0 <= signal.x and signal.x + signal.width <= 360.0
}

test "nothing that a person presses or types makes the page panic" {
  set_time_limit(120s)
  tab = open_tab("/")
  tab.click("Petrol")
  tab.run_random_steps(80)
}
