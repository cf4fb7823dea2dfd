import test_tabs { open_tab }
import ./helpers { answer, booked, drawn_train, fuel, pick_gap, poison, prompt }

with test_tabs

test "a new shift asks before it puts the trains back" {
  tab = open_tab("/")
  expect tab.is_disabled("New shift")
  answer(tab, fuel + ["Couple it in gap 11", "New shift"])
  tab.press("escape")
  expect drawn_train(tab) == "{booked}|901 H"
  answer(tab, ["New shift", "Start it"])
  expect drawn_train(tab) == booked
}

test "a new shift can be started from any train, and puts the spacers back too" {
  tab = open_tab("/")
  answer(tab, poison + ["Couple it in gap 11", "19:20 Night Market", "New shift", "Start it"])
  expect tab.is_visible("2 spacers on hand") and tab.is_disabled("New shift")
  tab.click("06:10 Early Mixed")
  expect drawn_train(tab) == booked
}

test "a new shift forgets a picked gap, which the booked train may not have" {
  tab = open_tab("/")
  answer(tab, fuel + ["Couple it in gap 11", "Empty van", "16", "Working", "Millbrook"])
  pick_gap(tab, 12)
  answer(tab, ["New shift", "Start it"])
  expect prompt(tab) == "Put it in gap 11."
}

test "a picked gap outlasts changes that leave the train alone, but not the saving of a draft" {
  tab = open_tab("/")
  answer(tab, ["Iron ore", "Leave it waiting", "Petrol"])
  pick_gap(tab, 3)
  changes: List<List<Text>> = [
    [],
    ["Strike off hopper 901", "Strike it off"],
    ["Put it back"],
    ["One spacer more"],
    ["Correct this train", "Cancel"],
  ]
  for change in changes {
    answer(tab, change)
    expect prompt(tab) == "Gap 3 works too." and tab.is_visible("12 minutes of shunting")
  }

  answer(tab, ["Correct this train", "Save"])
  expect tab.is_visible("The 06:10 is saved.") and prompt(tab) == "Put it in gap 11."
}
