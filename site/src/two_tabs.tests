// Two tabs share the yard, and one may act before it has heard of the other's change.
import test_tabs { BrowserTab, css, open_tab }
import ./helpers {
  answer, booked, counts, drawn_train, fuel, hindered, offer, pick_gap, poison, prompt, saved_text,
  waiting,
}

with test_tabs

test "each tab keeps its own train and its own interview" {
  (first, second) = (open_tab("/"), open_tab("/"))
  answer(second, ["19:20 Night Market", "Liquid"])
  first.reload()
  expect drawn_train(first) == booked
  expect prompt(first) == "A wagon has come in late. What's it carrying?"
}

test "a picked gap is forgotten when another tab changes the train, since the numbers have moved" {
  (first, second) = (open_tab("/"), open_tab("/"))
  second.click("Petrol")
  pick_gap(second, 3)
  answer(first, ["Tools, no brakes", "Couple it in gap 2"])
  expect prompt(second) == "Put it in gap 12."
}

test "Undo doesn't erase a wagon that another tab has coupled since" {
  (first, second) = (open_tab("/"), open_tab("/"))
  answer(second, ["Empty van", "16", "Working", "Millbrook"])
  answer(first, fuel + ["Couple it in gap 11"])
  second.click("Couple it in gap 11")
  first.click("Undo")
  expect first.is_visible("That can't be undone, since the yard has changed.")
  for tab in [first, second] { expect drawn_train(tab) == "{booked}|902 M|901 H" }
}

// Takes the steps in another browser, and saves the yard that they leave before `tab` has heard of
// it, as happens when two tabs act at the same moment.
fn change_unheard(tab: BrowserTab, steps: [Text]) {
  other = open_tab("/", browser: "other")
  answer(other, steps)
  saved = saved_text(other)
  tab.store(:unsent, "yard", saved, is_heard: false)
}

test "a wagon isn't coupled into a gap that another tab has just moved" {
  tab = open_tab("/")
  answer(tab, fuel)
  pick_gap(tab, 3)
  expect tab.is_visible("Couple tank 901 between hopper 387 and tank 542.")

  // Gap 3 is still permitted after this, but it's on the other side of hopper 387.
  change_unheard(tab, ["Tools, no brakes", "Couple it in gap 2"])
  tab.click("Couple it in gap 3")
  expect tab.is_visible("The yard has just changed. Look at the gaps again.")
  expect counts(tab)[0] == "11 wagons coupled" and prompt(tab) == "Put it in gap 12."

  pick_gap(tab, 4)
  tab.click("Couple it in gap 4")
  expect drawn_train(tab) == booked.replace("387 C", "901 C|387 C|902 H")
}

test "a wagon doesn't take the number that another tab has just used on another train" {
  tab = open_tab("/")
  answer(tab, fuel)
  change_unheard(tab, ["11:45 Quarry Goods", "Iron ore", "Couple it in gap 11"])
  tab.click("Couple it in gap 11")
  expect counts(tab)[0] == "10 wagons coupled"
  tab.click("Couple it in gap 11")
  expect drawn_train(tab) == "{booked}|902 H"
}

test "a wagon isn't left waiting under the number that another tab has just used" {
  tab = open_tab("/")
  answer(tab, fuel)
  change_unheard(tab, ["Iron ore", "Leave it waiting"])
  tab.click("Leave it waiting")
  expect tab.is_visible("The yard has just changed. Look at the waybill again.")
  tab.click("Leave it waiting")
  expect waiting(tab) == "901 902"
}

test "a waybill doesn't wipe out a mark that this tab hasn't heard of yet" {
  tab = open_tab("/")
  answer(tab, ["Petrol", "Leave it waiting", "Place it: tank 901"])
  marked = saved_text(tab).replace(`["flammable"]}}`, `["explosive","flammable"]}}`)
  tab.store(:unsent, "yard", marked, is_heard: false)
  tab.click(each("Couple it in gap 11", "Leave it waiting"))
  expect saved_text(tab) == marked
  expect prompt(tab) == hindered
  expect tab.texts(css(".waiting-list td[data-label=Marks]")) == ["explosive, flammable"]
}

test "a draft isn't saved over a coupling that this tab hasn't heard of yet" {
  tab = open_tab("/")
  answer(tab, ["Correct this train", "Take out empty van 820"])
  change_unheard(tab, ["Petrol", "Couple it in gap 11"])
  tab.click("Save")
  expect tab.has_text(css(".toast"), "The 06:10 has changed since it was opened")
  expect drawn_train(tab) == "{booked}|901 H" and waiting(tab) == ""
}

test "only the wagons that the offer named are put back, if another tab has just replaced it" {
  tab = open_tab("/")
  steps: List<Text> = ["Petrol", "Leave it waiting", "Iron ore", "Leave it waiting"]
  answer(tab, steps + ["Strike off tank 901", "Strike it off"])
  change_unheard(tab, steps + ["Strike off hopper 902", "Strike it off"])
  tab.click("Put it back")
  expect tab.is_visible("The yard has just changed. Look at the waiting list again.")
  expect waiting(tab) == "901" and offer(tab) == ["Hopper 902 was struck off.", "Put it back"]
}

test "Undo doesn't erase a change that this tab hasn't heard of yet" {
  tab = open_tab("/")
  answer(tab, fuel + ["Couple it in gap 11"])
  change_unheard(tab, fuel + ["Couple it in gap 11", "One spacer more"])
  tab.click("Undo")
  expect tab.is_visible("That can't be undone, since the yard has changed.")
  expect drawn_train(tab) == "{booked}|901 H" and tab.is_visible("3 spacers on hand")
}

test "one spacer more doesn't bring back the one that another tab has just used" {
  tab = open_tab("/")
  change_unheard(tab, poison + ["Couple it in gap 11"])
  tab.click("One spacer more")
  expect counts(tab)[0] == "12 wagons coupled" and tab.is_visible("2 spacers on hand")
}
