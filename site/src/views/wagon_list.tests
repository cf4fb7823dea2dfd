import test_tabs { css, open_tab }
import ../helpers { answer, numbers_in, wagon_rows }

with test_tabs

test "the list gives each wagon that's coupled, from the engine back" {
  tab = open_tab("/")
  expect tab.count(css(".wagon-list")) == 0
  answer(tab, ["Weedkiller", "Weight: 38 t. Change", "38.125", "Wagon list"])
  expect wagon_rows(tab, ".wagon-list").size == 10

  tab.click("Couple it in gap 11")
  expect wagon_rows(tab, ".wagon-list") == [
    "214 | Van | food | 42 t | Working | Saltmarsh",
    "387 | Hopper | none | 74 t | Working | Cinder Cross",
    "542 | Tank | flammable | 68 t | Working | High Tor",
    "231 | Van | none | 46 t | Working | High Tor",
    "618 | Chilled van | food, live flame | 48 t | Working | Saltmarsh",
    "705 | Flat | may shift | 62 t | Working | Cinder Cross",
    "266 | Van | none | 34 t | Cut out | Cinder Cross",
    "133 | Stock wagon | animals | 36 t | Working | Saltmarsh",
    "391 | Hopper | none | 58 t | Weak | High Tor",
    "820 | Empty van | none | 16 t | Working | Millbrook",
    "901 | Spacer | none | 20 t | Working | Saltmarsh",
    "901 | Tank | toxic | 38.125 t | Working | Saltmarsh",
  ]

  tab.click("19:20 Night Market")
  expect numbers_in(tab, ".wagon-list") == "625 631 508 141 147 207 853"
}
