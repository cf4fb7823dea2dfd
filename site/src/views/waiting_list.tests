import test_tabs { BrowserTab, css, open_tab }
import ../helpers {
  answer, booked, drawn_train, give_number, hindered, offer, pick_gap, prompt, wagon_rows, waiting,
  waybill_lines,
}

with test_tabs

fn room(tab: BrowserTab) -> List<Text> { tab.texts(css(".waiting-list .room")) }

// Gives the late wagon a number by hand.
fn renumber(tab: BrowserTab, number: Int) {
  tab.click(css(".waybill button[aria-label^='Number:']"))
  give_number(tab, number)
}

fn leave_as(tab: BrowserTab, arrival: Str, number: Int) {
  tab.click(arrival)
  renumber(tab, number)
  tab.click("Leave it waiting")
}

test "any verdict can leave its wagon waiting, and the list outlasts a reload, oldest first" {
  tab = open_tab("/")
  expect tab.is_visible("No wagon is waiting")
  answer(tab, ["Iron ore", "Leave it waiting", "Petrol", "Leave it waiting", "Weedkiller"])
  pick_gap(tab, 1)
  tab.click("Leave it waiting")
  expect prompt(tab) == "A wagon has come in late. What's it carrying?"

  tab.reload()
  expect tab.is_visible("3 wagons are waiting") and tab.is_visible("10 wagons coupled")
  expect wagon_rows(tab, ".waiting-list") == [
    "901 | Hopper | none | 78 t | Working | High Tor",
    "902 | Tank | flammable | 55 t | Working | High Tor",
    "903 | Tank | toxic | 38 t | Working | Saltmarsh",
  ]
}

test "an entry's trains follow the yard and the spacers on hand" {
  tab = open_tab("/")
  answer(tab, ["Iron ore", "Leave it waiting", "Weedkiller", "Leave it waiting"])
  expect room(tab) == ["The 11:45 and the 19:20", "The 06:10, the 11:45 and the 19:20"]
  answer(tab, ["Petrol", "Couple it in gap 11"])
  expect room(tab) == ["The 11:45 and the 19:20", "The 11:45 and the 19:20"]
  answer(tab, ["One spacer fewer", "One spacer fewer"])
  expect room(tab) == ["The 11:45 and the 19:20", "No train"]
}

const will_leave =
  "will leave the waiting list, and can be put back until the next strike-off or a new shift."

test "one entry or several are struck off, after a confirmation that names them" {
  tab = open_tab("/")
  for arrival in ["Iron ore", "Petrol", "Weedkiller", "Blasting charges"] {
    answer(tab, [arrival, "Leave it waiting"])
  }

  tab.click("Strike off tank 902")
  expect tab.is_visible("Tank 902 {will_leave}")
  tab.press("escape")
  expect waiting(tab) == "901 902 903 904" and tab.is_disabled("Strike off those ticked")
  answer(tab, ["Strike off tank 902", "Strike it off"])
  expect waiting(tab) == "901 903 904" and tab.is_focused(css("#waiting"))

  answer(tab, ["Select 904", "Select 901", "Strike off those ticked"])
  expect tab.is_visible("Hopper 901 and van 904 {will_leave}")
  tab.click("Strike them off")
  expect waiting(tab) == "903" and tab.is_disabled("Strike off those ticked")
}

test "a confirmation doesn't strike off a wagon that has taken the number of the one that it named" {
  (first, second) = (open_tab("/"), open_tab("/"))
  answer(first, ["Petrol", "Leave it waiting", "Strike off tank 901"])
  answer(second, ["Strike off tank 901", "Strike it off"])
  leave_as(second, "Weedkiller", 901)
  first.click("Strike it off")
  expect wagon_rows(first, ".waiting-list") == ["901 | Tank | toxic | 38 t | Working | Saltmarsh"]
}

test "a new shift empties the list, and says that it will" {
  tab = open_tab("/")
  answer(tab, ["Iron ore", "Leave it waiting", "New shift"])
  expect tab.has_text(css("dialog"), "the waiting list is emptied") and waiting(tab) == "901"
  tab.click("Start it")
  expect tab.is_visible("No wagon is waiting") and tab.is_disabled("New shift")
}

const has_left = "This wagon has left the waiting list since it was placed: it was coupled or struck off, or a new shift began."

test "a placed wagon has its number and its marks, and only one tab can couple it" {
  tab = open_tab("/")
  answer(tab, [
    "11:45 Quarry Goods", "Liquid", "No", "No", "Not sure", "Yes", "30", "Working", "Millbrook",
  ])
  answer(tab, ["Leave it waiting", "Liquid"])
  expect tab.texts(css(".waybill h2")) == ["Waybill · wagon 902"]
  tab.reload()
  answer(tab, ["Place it: tank 901", "Replace it"])
  expect tab.texts(css(".waybill h2")) == ["Waybill · wagon 901"] and waiting(tab) == "901"
  expect tab.count(css(".waybill .placard")) == 2
  expect tab.name_of(css(".scene .late")) == "Tank 901: 30 t for Millbrook, toxic, food"
  expect tab.is_visible("Gap 6: permitted with 1 spacer behind, 27 minutes")

  second = open_tab("/")
  answer(second, ["Place it: tank 901", "19:20 Night Market"])
  second.click(css(".verdict .primary"))
  expect prompt(tab) == hindered and tab.is_visible(has_left) and waiting(tab) == ""
  expect tab.count(css(".verdict button, button.signal")) == 0

  // Undo puts it back, and then the first tab can use its waybill again.
  second.click("Undo")
  expect waiting(tab) == "901" and tab.is_visible("Leave it waiting")
}

test "leaving a placed wagon waiting again updates its entry, which keeps its turn" {
  tab = open_tab("/")
  answer(tab, [
    "Iron ore",
    "Leave it waiting",
    "Petrol",
    "Leave it waiting",
    "Place it: hopper 901",
  ])
  answer(tab, ["Weight: 78 t. Change", "61.5", "Number: 901. Change"])
  expect tab.is_enabled("Next")
  give_number(tab, 12)
  expect waiting(tab) == "901 902"
  tab.reload()
  tab.click("Leave it waiting")
  expect wagon_rows(tab, ".waiting-list") == [
    "12 | Hopper | none | 61.5 t | Working | High Tor",
    "902 | Tank | flammable | 55 t | Working | High Tor",
  ]
}

test "a wagon that's renumbered on its waybill still leaves the list when it's coupled" {
  tab = open_tab("/")
  answer(tab, ["Petrol", "Leave it waiting", "Place it: tank 901", "Number: 901. Change"])
  give_number(tab, 12)
  tab.click("Couple it in gap 11")
  expect waiting(tab) == "" and tab.is_visible("11 wagons coupled")
  tab.click("Undo")
  expect waiting(tab) == "901" and tab.texts(css(".waybill h2")) == ["Waybill · wagon 12"]
}

test "a waybill whose wagon has left the list isn't revived by another wagon with its number" {
  (first, second) = (open_tab("/"), open_tab("/"))
  answer(first, ["Petrol", "Leave it waiting", "Place it: tank 901"])
  ways: List<List<Text>> = [["Strike off tank 901", "Strike it off"], ["New shift", "Start it"]]
  answer(second, ways[each(0..ways.size)])
  leave_as(second, "Petrol", 901)
  expect waiting(first) == "901" and prompt(first) == hindered and first.is_visible(has_left)
}

test "Place it asks before it replaces a waybill, and doesn't place a wagon that has gone meanwhile" {
  tab = open_tab("/")
  answer(tab, ["Petrol", "Leave it waiting", "Crates", "Place it: tank 901", "Cancel"])
  expect waybill_lines(tab) == ["Crates"]
  tab.click("Place it: tank 901")
  answer(open_tab("/"), ["Strike off tank 901", "Strike it off"])
  tab.click("Replace it")
  expect tab.is_visible("That wagon has just left the waiting list.")
  expect waybill_lines(tab) == ["Crates"]
}

test "a waybill warns when another tab has updated its entry" {
  (first, second) = (open_tab("/"), open_tab("/"))
  answer(first, ["Petrol", "Leave it waiting", "Place it: tank 901"])
  expect first.count(css(".alert.warning")) == 0
  answer(second, ["Place it: tank 901", "Brakes: Working. Change", "Weak", "Leave it waiting"])
  expect first.has_text(css(".alert.warning"), "has been updated in another tab")
  answer(first, ["Place it: tank 901", "Replace it"])
  expect first.count(css(".alert.warning")) == 0 and first.is_visible("Brakes: Weak. Change")
}

const place_plain_van: List<Text> = [
  "Crates", "No", "No", "No", "No", "30", "Working", "Saltmarsh", "Leave it waiting",
  "Place it: van 901",
]

test "a waybill has no verdict once another tab has marked its wagon, until it's placed again" {
  set_time_limit(120s)  // Two tabs redraw at each step, and one reloads twice.
  (first, second) = (open_tab("/"), open_tab("/"))
  answer(first, place_plain_van)
  answer(second, ["Place it: van 901", "Explosive: No. Change", "Yes", "Leave it waiting"])
  for _ in 0..2 {
    expect prompt(first) == hindered and first.has_text(css(".remedy"), "Place the wagon again")
    expect first.count(css(".verdict button, button.signal, .gap-list")) == 0
    expect wagon_rows(first, ".waiting-list")
      == ["901 | Van | explosive | 30 t | Working | Saltmarsh"]
    first.reload()
  }

  answer(first, ["Place it: van 901", "Replace it"])
  expect prompt(first) == "Put it in gap 11, with 1 spacer ahead."
  expect first.is_visible("9 minutes of shunting")
}

test "an update that leaves the entry as it was stops nothing" {
  (first, second) = (open_tab("/"), open_tab("/"))
  answer(first, place_plain_van)
  answer(second, ["Place it: van 901", "Leave it waiting"])
  expect prompt(first) == "Put it in gap 11." and first.is_visible("5 minutes of shunting")
  first.click("Couple it in gap 11")
  expect waiting(first) == "" and first.is_visible("11 wagons coupled")
}

// Fresh replies give this wagon its marks in another order than it was booked with.
test "a reply that another tab changes, and then changes back, stops nothing" {
  (first, second) = (open_tab("/"), open_tab("/"))
  answer(first, empty_the_evening + ["Place it: chilled van 625"])
  verdict = prompt(first)
  answer(second, ["Place it: chilled van 625", "Diesel motor: Yes. Change", "No"])
  answer(second, ["Diesel motor: No. Change", "Yes", "Leave it waiting"])
  expect prompt(first) == verdict and first.count(css(".alert.warning")) == 0
}

fn leave_waiting(tab: BrowserTab, arrivals: [Text]) {
  for arrival in arrivals { answer(tab, [arrival, "Leave it waiting"]) }
}

const empty_the_evening: List<Text> = [
  "19:20 Night Market", "Correct this train", "Take out all", "Save",
]

const strike_off_820: List<Text> = [
  "Correct this train",
  "Take out empty van 820",
  "Save",
  "Strike off empty van 820",
  "Strike it off",
]

test "a wagon that was struck off is put back as it was, in its turn, even after a reload" {
  tab = open_tab("/")
  leave_waiting(tab, ["Iron ore", "Petrol", "Weedkiller"])
  expect offer(tab) == []
  answer(tab, ["Strike off tank 902", "Strike it off"])
  for _ in 0..2 {
    expect waiting(tab) == "901 903" and offer(tab) == ["Tank 902 was struck off.", "Put it back"]
    tab.reload()
  }

  tab.click("Put it back")
  expect waiting(tab) == "901 902 903" and offer(tab) == [] and tab.is_focused(css("#waiting"))
  expect wagon_rows(tab, ".waiting-list")[1] == "902 | Tank | flammable | 55 t | Working | High Tor"
}

test "several wagons are put back among those that have been listed and coupled since" {
  tab = open_tab("/")
  answer(tab, empty_the_evening)
  answer(tab, ["Select 631", "Select 207", "Strike off those ticked", "Strike them off"])
  answer(tab, ["Petrol", "Leave it waiting", "Place it: chilled van 625", "Couple it in gap 1"])
  expect offer(tab) == ["Chilled van 631 and van 207 were struck off.", "Put them back"]
  tab.click("Put them back")
  expect waiting(tab) == "631 508 141 147 207 853 901"
  expect drawn_train(tab) == "625 S" and tab.is_visible("2 spacers on hand")

  // The wrong ticks don't come back with them.
  expect not tab.is_checked("Select 631") and tab.is_disabled("Strike off those ticked")
}

test "the offer shows when nothing is waiting, and using it keeps a later coupling" {
  tab = open_tab("/")
  answer(tab, strike_off_820)
  expect tab.is_visible("No wagon is waiting")
  expect offer(tab) == ["Empty van 820 was struck off.", "Put it back"]
  answer(tab, ["Petrol", "Couple it in gap 10", "Put it back"])
  expect wagon_rows(tab, ".waiting-list") == ["820 | Empty van | none | 16 t | Working | Millbrook"]
  expect room(tab) == ["The 06:10, the 11:45 and the 19:20"]
  expect drawn_train(tab) == booked.replace("820 M", "901 H")
}

test "the next strike-off replaces the offer, and one that's canceled doesn't" {
  tab = open_tab("/")
  answer(tab, empty_the_evening + ["Strike off chilled van 625", "Strike it off"])
  answer(tab, ["Strike off tank 508", "Strike it off", "Strike off stock wagon 141", "Cancel"])
  expect offer(tab) == ["Tank 508 was struck off.", "Put it back"]
  tab.click("Put it back")
  expect waiting(tab) == "631 508 141 147 207 853" and offer(tab) == []
}

test "every tab has the offer, and a placed wagon's waybill is good again once it's back" {
  (first, second) = (open_tab("/"), open_tab("/"))
  answer(first, ["Petrol", "Leave it waiting", "Place it: tank 901"])
  answer(second, ["Strike off tank 901", "Strike it off"])
  expect prompt(first) == hindered
  for tab in [first, second] {
    expect offer(tab) == ["Tank 901 was struck off.", "Put it back"]
  }

  second.click("Put it back")
  for tab in [first, second] { expect offer(tab) == [] and waiting(tab) == "901" }
  expect prompt(first) == "Put it in gap 11." and first.count(css(".alert.warning")) == 0
  first.click("Couple it in gap 11")
  expect waiting(first) == "" and first.is_visible("11 wagons coupled")
}

test "a new shift ends the offer" {
  tab = open_tab("/")
  answer(tab, strike_off_820 + ["New shift", "Start it"])
  expect offer(tab) == [] and tab.is_visible("No wagon is waiting")
  expect drawn_train(tab) == booked
}

test "the offer stands when a second tab confirms a strike-off of the same wagon" {
  (first, second) = (open_tab("/"), open_tab("/"))
  answer(first, ["Petrol", "Leave it waiting", "Strike off tank 901"])
  answer(second, ["Strike off tank 901", "Strike it off"])
  answer(first, ["Strike it off", "Put it back"])
  expect waiting(first) == "901"
}

test "a wagon comes back unticked in another tab too, where the other ticks stay" {
  (first, second) = (open_tab("/"), open_tab("/"))
  leave_waiting(first, ["Iron ore", "Petrol"])
  answer(first, ["Select 901", "Select 902"])
  answer(second, ["Strike off tank 902", "Strike it off", "Put it back"])
  expect first.is_checked("Select 901") and not first.is_checked("Select 902")
}

test "the next late wagons don't get the number of one that can be put back" {
  tab = open_tab("/")
  answer(tab, ["Iron ore", "Leave it waiting", "Strike off hopper 901", "Strike it off"])
  answer(tab, ["Petrol", "Couple it in gap 11", "Weedkiller", "Leave it waiting", "Put it back"])
  expect waiting(tab) == "901 903" and drawn_train(tab).ends_with("820 M|902 H")

  // The number is free again once its offer has been replaced.
  answer(tab, ["Strike off hopper 901", "Strike it off", "Strike off tank 903", "Strike it off"])
  leave_waiting(tab, ["Petrol"])
  expect waiting(tab) == "901"
}

test "a wagon whose number was given to another stays on offer, says why, and comes back later" {
  tab = open_tab("/")
  leave_waiting(tab, ["Iron ore", "Petrol", "Weedkiller"])
  answer(tab, ["Select 901", "Select 902", "Strike off those ticked", "Strike them off"])
  leave_as(tab, "Blasting charges", 901)
  why = "Hopper 901 can't be put back yet. Number 901 is taken, by a wagon that's on the waiting list. If that's a different wagon, give it another number first."
  expect offer(tab) == ["Hopper 901 and tank 902 were struck off.", why, "Put them back"]
  tab.click("Put them back")
  expect tab.is_visible("A number that's taken has kept hopper 901 off the list.")
  expect waiting(tab) == "902 903 901"
  expect offer(tab) == ["Hopper 901 was struck off.", why, "Put it back"]

  tab.click("Place it: van 901")
  renumber(tab, 12)
  answer(tab, ["Leave it waiting", "Put it back"])
  expect waiting(tab) == "901 902 903 12" and offer(tab) == []
}

test "a draft that has a struck wagon's number is refused once it's back, or else keeps it out" {
  tab = open_tab("/")
  answer(tab, strike_off_820 + ["Correct this train", "Add a wagon"])
  give_number(tab, 820)
  answer(tab, ["Empty van", "16", "Working", "Millbrook", "Add it"])
  if each(false, true) {
    answer(tab, ["Put it back", "Save"])
    expect tab.has_text(
      css(".draft .alert"),
      "Number 820 is taken, by a wagon that's on the waiting",
    )
    expect waiting(tab) == "820" and tab.is_visible("9 wagons coupled")
  } else {
    answer(tab, ["Save", "Put it back"])
    expect offer(tab)[1].contains("Number 820 is taken, by a wagon that's on the 06:10.")
    expect waiting(tab) == "" and tab.is_visible("10 wagons coupled")
  }
}

test "a wagon is put back ahead of those that a draft has listed since, even one that waited before" {
  tab = open_tab("/")
  leave_waiting(tab, ["Petrol", "Iron ore", "Weedkiller"])
  answer(tab, ["Strike off hopper 902", "Strike it off"])
  answer(tab, ["Place it: tank 901", "Couple it in gap 11", "Correct this train"])
  answer(tab, ["Take out tank 901", "Take out empty van 820", "Save"])
  expect waiting(tab) == "903 820 901"
  tab.reload()
  tab.click("Put it back")
  expect waiting(tab) == "902 903 820 901" and tab.is_visible("9 wagons coupled")
}
