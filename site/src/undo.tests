// Undoing a coupling. What another tab can do to it meanwhile is in two_tabs.tests.
import json
import test_tabs { BrowserTab, css, open_tab, wait }
import ./helpers {
  answer, booked, counts, coupled_train, drawn_train, fuel, poison, prompt, waiting, waybill_lines,
}
import ./rules/yard { Yard }

with test_tabs

test "Undo takes the wagon out again, and brings back its waybill and its spacer" {
  tab = open_tab("/")
  answer(tab, poison + ["Couple it in gap 11", "19:20 Night Market", "Undo"])
  expect prompt(tab) == "Put it in gap 11, with 1 spacer ahead."
  expect counts(tab)[0] == "10 wagons coupled" and tab.is_visible("2 spacers on hand")
}

test "Undo takes out only the last coupling" {
  tab = open_tab("/")
  answer(tab, ["Petrol", "Couple it in gap 11"])
  wait(11s)
  answer(tab, ["Tools, no brakes", "Couple it in gap 2", "Undo"])
  expect counts(tab)[0] == "11 wagons coupled"
  expect coupled_train(tab) == "{booked}|901 H"
  expect tab.texts(css(".waybill h2")) == ["Waybill · wagon 902"]
  expect prompt(tab) == "Put it in gap 2."
}

test "the wagon stays coupled when the offer of Undo runs out" {
  tab = open_tab("/")
  answer(tab, fuel + ["Couple it in gap 11"])
  expect tab.is_visible("Undo") and tab.is_visible("Tank 901 is coupled into the 06:10.")
  wait(11s)
  expect not tab.is_visible("Undo") and drawn_train(tab) == "{booked}|901 H"
}

fn stored_yard(tab: BrowserTab) -> Yard {
  saved = tab.stored(:unsent, "yard") else return Yard()
  json.try_decode<Yard>(saved) else panic("the saved yard can't be read")
}

// In any order, these use every train, one of them twice, and both take spacers and bring them.
const jobs: List<List<Text>> = [
  ["06:10 Early Mixed", "Petrol"],
  ["19:20 Night Market", "Weedkiller"],
  ["11:45 Quarry Goods", "One spacer more", "Iron ore"],
  ["06:10 Early Mixed", "Tools, no brakes"],
]

test "whatever the shift has seen, Undo leaves the yard as it was before that one coupling" {
  set_time_limit(120s)  // Each run has eight couplings and four Undos.
  first = each(0..jobs.size)
  tab = open_tab("/")
  for job in jobs[first..] + jobs[..first] {
    answer(tab, job)
    (before, verdict) = (stored_yard(tab), prompt(tab))
    tab.click(css(".verdict .primary"))
    expect stored_yard(tab) != before
    tab.click("Undo")
    expect stored_yard(tab) == before and prompt(tab) == verdict

    // This time it stays, for the later ones to be undone around it.
    tab.click(css(".verdict .primary"))
    tab.click("Dismiss")
  }
}

test "Undo keeps the offer and its wagon's turn, and doesn't erase a putting back" {
  tab = open_tab("/")
  answer(tab, ["Petrol", "Leave it waiting", "Iron ore", "Leave it waiting"])
  answer(tab, [
    "Strike off hopper 902",
    "Strike it off",
    "Place it: tank 901",
    "Couple it in gap 11",
  ])
  if each(false, true) {
    answer(tab, ["Undo", "Put it back"])
    expect waiting(tab) == "901 902"
    expect coupled_train(tab) == booked
  } else {
    answer(tab, ["Put it back", "Undo"])
    expect tab.is_visible("That can't be undone, since the yard has changed.")
    expect waiting(tab) == "902" and drawn_train(tab) == "{booked}|901 H"
  }
}

test "Undo asks before it replaces the next wagon's waybill" {
  tab = open_tab("/")
  answer(tab, fuel + ["Couple it in gap 11", "Crates", "Yes", "Undo"])
  expect waybill_lines(tab) == ["Crates", "Yes"] and tab.is_visible("Take tank 901 out again?")
  tab.click("Take it out")
  expect tab.is_focused(css("#prompt"))
  expect prompt(tab) == "Put it in gap 11." and counts(tab)[0] == "10 wagons coupled"
  expect waybill_lines(tab) == ["Liquid", "No", "Yes", "No", "No", "55 t", "Working", "High Tor"]
}

test "an Undo that's declined, or overtaken while it asks, leaves the wagon and the waybill alone" {
  tab = open_tab("/")
  answer(tab, fuel + ["Couple it in gap 11", "Crates", "Undo"])
  if each(false, true) {
    open_tab("/").click("One spacer more")
    tab.click("Take it out")
    expect tab.is_visible("That can't be undone, since the yard has changed.")
  } else {
    tab.click("Cancel")
  }

  expect drawn_train(tab) == "{booked}|901 H" and waybill_lines(tab) == ["Crates"]
}
