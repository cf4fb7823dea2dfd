import test_tabs { BrowserTab, css, open_tab }
import ./helpers {
  answer, booked, counts, draft_first, drawn_train, fuel, give_number, hindered, pick_gap, poison,
  prompt, waiting, waybill_lines,
}

with test_tabs

test "a coupled wagon and its spacer join the count, and are still there after a reload" {
  tab = open_tab("/")
  answer(tab, poison)
  expect counts(tab)[0] == "10 wagons coupled"
  tab.double_click("Couple it in gap 11")
  expect prompt(tab) == "A wagon has come in late. What's it carrying?"

  tab.reload()
  expect drawn_train(tab) == "{booked}||901 S"
  expect counts(tab) == [
    "12 wagons coupled", "1 for Millbrook", "3 for Cinder Cross", "3 for High Tor",
    "5 for Saltmarsh", "1 spacer on hand",
  ]
}

test "the next wagon is planned for the train as it now stands" {
  tab = open_tab("/")
  answer(tab, fuel)
  pick_gap(tab, 3)
  tab.click("Couple it in gap 3")
  expect drawn_train(tab) == booked.replace("387 C", "387 C|901 H")

  answer(tab, fuel)
  expect tab.texts(css(".waybill h2")) == ["Waybill · wagon 902"]
  expect prompt(tab) == "It must wait. The 06:10 can't take it."
}

test "a wagon waits for a spacer, and goes once the siding has one" {
  tab = open_tab("/")
  answer(tab, ["One spacer fewer", "One spacer fewer"] + poison)
  expect tab.is_disabled("One spacer fewer")
  expect tab.has_text(css(".remedy"), "It could go with 1 spacer, but the yard has 0 on hand.")
  expect tab.has_text(css(".remedy"), "The 19:20 could take it with 1 spacer.")
  tab.click("One spacer more")
  expect prompt(tab) == "Put it in gap 11, with 1 spacer ahead."
}

test "after a reload, the verdict is still about the same train" {
  tab = open_tab("/")
  answer(tab, ["19:20 Night Market"] + fuel)
  tab.reload()
  expect prompt(tab) == "Put it in gap 8, with 1 spacer ahead."
}

test "pressing a signal leaves a question that was reopened, and keeps its answer" {
  tab = open_tab("/")
  answer(tab, fuel + ["Weight: 55 t. Change"])
  pick_gap(tab, 3)
  expect prompt(tab) == "Gap 3 works too." and tab.is_visible("Weight: 55 t. Change")
}

// Each of these is about the yard or the view, and not about the wagon that's being described.
const errands: List<List<Text>> = [
  ["Undo"],
  ["19:20 Night Market"],
  ["One spacer more"],
  ["One spacer more", "Undo"],
  ["New shift", "Start it"],
  ["Rulebook", "Close"],
]

test "nothing that's done to the yard costs an answer, unless the foreman agrees" {
  tab = open_tab("/")
  answer(tab, ["Petrol", "Couple it in gap 11"] + poison[..each(1, 4, poison.size)])
  begun = waybill_lines(tab)
  answer(tab, errands[each(0..errands.size)])
  tab.press("escape")
  expect waybill_lines(tab) == begun
  tab.reload()
  expect waybill_lines(tab) == begun and not begun.is_empty()
}

fn warnings(tab: BrowserTab) -> List<Text> { tab.texts(css(".alert.warning")) }

test "an out-of-date waybill is told of before a draft, and is warned of under a question too" {
  set_time_limit(120s)  // It works through a draft and a waybill, in two tabs.
  updated: List<Text> = [
    "This wagon's entry on the waiting list has been updated in another tab. Place it again to use the new details.",
  ]
  tab = open_tab("/")
  answer(tab, ["Petrol", "Leave it waiting", "Place it: tank 901"])
  answer(tab, ["Correct this train", "Take out empty van 820"])
  expect prompt(tab) == draft_first

  answer(open_tab("/"), ["Place it: tank 901", "Weight: 55 t. Change", "50", "Leave it waiting"])
  expect prompt(tab) == hindered and warnings(tab) == updated
  tab.click("Weight: 55 t. Change")
  expect prompt(tab) == "What does it weigh, with its load?" and warnings(tab) == updated
  answer(tab, ["50"])
  expect prompt(tab) == hindered and warnings(tab) == updated

  // The warning doesn't wait for the interview to be finished, either.
  answer(tab, ["Load: Liquid. Change", "Crates"])
  expect prompt(tab) == "Could any of it explode?" and warnings(tab) == updated

  answer(tab, ["Place it: tank 901", "Replace it"])
  expect prompt(tab) == draft_first and warnings(tab) == []
  tab.click("Save")
  expect prompt(tab) == "Put it in gap 10." and tab.is_visible("5 minutes of shunting")
  expect waiting(tab) == "901 820"
}

test "a number that a draft has brought in holds the verdict back on every train" {
  tab = open_tab("/")
  answer(tab, ["Petrol", "Number: 901. Change"])
  give_number(tab, 7)
  answer(tab, ["19:20 Night Market", "Correct this train", "Add a wagon"])
  give_number(tab, 7)
  answer(tab, ["Empty van", "16", "Working", "Millbrook", "Add it"])
  for train in ["19:20 Night Market", "06:10 Early Mixed"] {
    tab.click(train)
    expect prompt(tab) == hindered and tab.is_visible("Change its number")
    expect tab.is_visible("Number 7 is taken, by a wagon that's in the draft.")
  }

  answer(tab, ["Back to the draft", "Take out empty van 7"])
  expect prompt(tab) == "Put it in gap 8, with 1 spacer ahead."
  expect tab.is_visible("9 minutes of shunting")
}
