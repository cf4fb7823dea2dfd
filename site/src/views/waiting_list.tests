import test_tabs { BrowserTab, css, open_tab }
import ../helpers { answer, pick_gap, prompt, wagon_rows, waiting }

with test_tabs

fn room(tab: BrowserTab) -> List<Text> { tab.texts(css(".waiting-list .room")) }

test "any verdict can leave its wagon waiting, and the list outlasts a reload, oldest first" {
  tab = open_tab("/")
  expect tab.is_visible("No wagon is waiting")
  answer(tab, ["Iron ore", "Leave it waiting", "Petrol", "Leave it waiting", "Weedkiller"])
  pick_gap(tab, 1)
  tab.click("Leave it waiting")
  expect prompt(tab) == "A wagon has come in late. What's it carrying?"

  tab.reload()
  expect tab.is_visible("3 wagons are waiting") and tab.is_visible("10 wagons coupled")
  expect wagon_rows(tab, ".waiting-list") == [
    "901 | Hopper | none | 78 t | Working | High Tor",
    "902 | Tank | flammable | 55 t | Working | High Tor",
    "903 | Tank | toxic | 38 t | Working | Saltmarsh",
  ]
}

test "an entry's trains follow the yard and the spacers on hand" {
  tab = open_tab("/")
  answer(tab, ["Iron ore", "Leave it waiting", "Weedkiller", "Leave it waiting"])
  expect room(tab) == ["The 11:45 and the 19:20", "The 06:10, the 11:45 and the 19:20"]
  answer(tab, ["Petrol", "Couple it in gap 11"])
  expect room(tab) == ["The 11:45 and the 19:20", "The 11:45 and the 19:20"]
  answer(tab, ["One spacer fewer", "One spacer fewer"])
  expect room(tab) == ["The 11:45 and the 19:20", "No train"]
}

test "one entry or several are struck off, after a confirmation that names them" {
  tab = open_tab("/")
  for arrival in ["Iron ore", "Petrol", "Weedkiller", "Blasting charges"] {
    answer(tab, [arrival, "Leave it waiting"])
  }

  tab.click("Strike off tank 902")
  expect tab.is_visible("The yard will keep no record of tank 902.")
  tab.press("escape")
  expect waiting(tab) == "901 902 903 904" and tab.is_disabled("Strike off those ticked")
  answer(tab, ["Strike off tank 902", "Strike it off"])
  expect waiting(tab) == "901 903 904" and tab.is_focused(css("#waiting"))

  answer(tab, ["Select 904", "Select 901", "Strike off those ticked"])
  expect tab.is_visible("The yard will keep no record of hopper 901 and van 904.")
  tab.click("Strike them off")
  expect waiting(tab) == "903" and tab.is_disabled("Strike off those ticked")
}

test "a confirmation doesn't strike off a wagon that has taken the number of the one that it named" {
  (first, second) = (open_tab("/"), open_tab("/"))
  answer(first, ["Petrol", "Leave it waiting", "Strike off tank 901"])
  answer(second, ["Strike off tank 901", "Strike it off", "Weedkiller", "Leave it waiting"])
  first.click("Strike it off")
  expect wagon_rows(first, ".waiting-list") == ["901 | Tank | toxic | 38 t | Working | Saltmarsh"]
}

test "a new shift empties the list, and says that it will" {
  tab = open_tab("/")
  answer(tab, ["Iron ore", "Leave it waiting", "New shift"])
  expect tab.has_text(css("dialog"), "the waiting list is emptied") and waiting(tab) == "901"
  tab.click("Start it")
  expect tab.is_visible("No wagon is waiting") and tab.is_disabled("New shift")
}
