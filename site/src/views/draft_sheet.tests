import test_tabs { BrowserTab, css, open_tab }
import ../helpers {
  answer, booked, draft_first, drafted, drawn_train, findings, give_number, pick_gap, poison,
  prompt, waiting, waybill_lines,
}

with test_tabs

test "a draft that breaks a rule says which and can't be saved, outlasts a reload, and is canceled" {
  tab = open_tab("/")
  answer(tab, ["Crates", "Yes", "Correct this train", "Take out van 231"])
  for _ in 0..2 {
    expect drafted(tab) == "214 387 542 618 705 266 133 391 820" and drawn_train(tab) == booked
    expect findings(tab) == [
      "S3",
      "Flammable load by a flame. From the start, tank 542 (flammable) would be next to chilled van 618 (live flame).",
      "Only the removal of tank 542 would make it fit.",
    ]
    expect tab.is_disabled("Save") and waiting(tab) == ""
    tab.reload()
  }

  tab.click("Cancel")
  tab.reload()
  expect tab.count(css(".draft")) == 0 and drawn_train(tab) == booked and waiting(tab) == ""
  expect waybill_lines(tab) == ["Crates", "Yes"]
}

test "Save is refused once another tab has changed the train" {
  tab = open_tab("/")
  answer(tab, ["Correct this train", "Take out empty van 820"])
  answer(open_tab("/"), ["Petrol", "Couple it in gap 11"])
  tab.click("Save")
  expect tab.texts(css(".draft .alert")) == [
    "The draft can't be saved. The 06:10 has changed since it was opened, so cancel it and begin again.",
  ]
  expect tab.has_text(css(".toast"), "The 06:10 has changed since it was opened")
  expect tab.is_visible("11 wagons coupled") and waiting(tab) == ""
}

test "Save keeps what another tab has done to the rest of the yard" {
  tab = open_tab("/")
  answer(tab, ["Correct this train", "Take out empty van 820"])
  answer(open_tab("/"), ["Petrol", "Leave it waiting", "One spacer more"])
  tab.click("Save")
  expect tab.is_visible("The 06:10 is saved. 1 wagon joins the waiting list.")
  expect tab.is_visible("9 wagons coupled") and waiting(tab) == "901 820"
  expect tab.is_visible("3 spacers on hand") and tab.count(css(".draft")) == 0
}

test "a bare engine is saved, and the waybill is then planned for it" {
  tab = open_tab("/")
  answer(tab, ["19:20 Night Market", "Petrol"])
  pick_gap(tab, 8)
  answer(tab, ["Correct this train", "Take out all"])
  expect findings(tab) == ["It keeps every rule on every leg."]
  tab.click("Save")
  expect tab.is_visible("0 wagons coupled") and waiting(tab) == "625 631 508 141 147 207 853"
  expect prompt(tab) == "Put it in gap 1, with 1 spacer ahead."
  expect tab.is_visible("Couple them at the tail, behind the engine.")
  tab.click("Start over")
  expect tab.texts(css(".halt > span:last-child"))[..2]
    == ["Harrow Yard. 0 wagons leave.", "Millbrook. None comes off."]
}

test "a draft waits while another train is chosen, and is only replaced with consent" {
  tab = open_tab("/")
  answer(tab, ["Correct this train", "Take out empty van 820", "19:20 Night Market"])
  expect tab.is_visible("A draft of the 06:10 is open.") and drafted(tab) == ""
  tab.click("Correct this train")
  tab.press("escape")
  answer(tab, ["Back to the draft", "Correct this train"])
  expect drafted(tab) == "214 387 542 231 618 705 266 133 391"

  answer(tab, ["19:20 Night Market", "Correct this train", "Discard it"])
  expect drafted(tab) == "625 631 508 141 147 207 853"

  // This one has no changes to lose.
  answer(tab, ["06:10 Early Mixed", "Correct this train"])
  expect drafted(tab) == "214 387 542 231 618 705 266 133 391 820"
}

fn expect_no_verdict(tab: BrowserTab) {
  expect prompt(tab) == draft_first and tab.texts(css(".verdict button")) == ["Leave it waiting"]
  expect tab.count(css("button.signal, .scene .late, .gap-list")) == 0
}

test "the late wagon has no verdict for a train that's being corrected, but has for the others" {
  tab = open_tab("/")
  answer(tab, ["Petrol", "Correct this train"])
  expect prompt(tab) == "Put it in gap 11."
  answer(tab, ["Correct van 214", "Weight: 42 t. Change", "50", "Done"])
  for _ in 0..2 {
    expect findings(tab) == ["It keeps every rule on every leg."]
    expect_no_verdict(tab)
    tab.reload()
  }

  tab.click("19:20 Night Market")
  expect prompt(tab) == "Put it in gap 8, with 1 spacer ahead."
  expect tab.is_visible("9 minutes of shunting")
  answer(tab, ["Back to the draft", "Save"])
  expect prompt(tab) == "It must wait. The 06:10 can't take it."
  expect tab.texts(css(".signal small"))[10] == "W1"
}

test "Cancel brings the verdict back, and the wagon can be left waiting while there's none" {
  tab = open_tab("/")
  answer(tab, ["Petrol", "Correct this train", "Take out empty van 820"])
  expect_no_verdict(tab)
  tab.click("Cancel")
  expect prompt(tab) == "Put it in gap 11."
  answer(tab, ["Correct this train", "Take out empty van 820", "Leave it waiting", "Save"])
  expect tab.is_visible("9 wagons coupled") and waiting(tab) == "901 820"
}

test "a draft doesn't stop Undo, another train's coupling, another tab or the list of trains" {
  tab = open_tab("/")
  answer(tab, ["Petrol", "Leave it waiting", "Correct this train", "Take out all"])
  answer(tab, ["19:20 Night Market", "Weedkiller"])
  tab.click(css(".verdict .primary"))
  expect tab.is_visible("Tank 902 is coupled into the 19:20.")
  answer(tab, ["Back to the draft", "Undo"])
  expect tab.is_visible("7 wagons coupled")
  expect tab.texts(css(".room")) == ["The 06:10, the 11:45 and the 19:20"]

  other = open_tab("/")
  answer(other, ["Place it: tank 901", "Couple it in gap 11"])
  expect drawn_train(other) == "{booked}|901 H"
}

test "any kind of change to a draft holds the verdict back, until it's reversed" {
  set_time_limit(120s)  // It fills in the form nine times.
  tab = open_tab("/")
  answer(tab, ["Petrol", "Correct this train"])
  pick_gap(tab, 3)

  // The first of these gives the van its marks in another order than it was booked with.
  changes: List<(Text, Text, Text)> = [
    ("Diesel motor", "Yes", "No"),
    ("Weight", "48", "48.001"),
    ("Brakes", "Working", "Weak"),
    ("Going to", "Saltmarsh", "High Tor"),
  ]
  for (topic, was, now) in changes {
    for given in [now, was] {
      tab.click("Correct chilled van 618")
      tab.click(css("dialog button[aria-label^='{topic}:']"))
      answer(tab, [given, "Done"])
      if given == now { expect_no_verdict(tab) } else { expect prompt(tab) == "Gap 3 works too." }
    }
  }

  tab.click("Add a wagon")
  give_number(tab, 7)
  answer(tab, ["Empty van", "16", "Working", "Millbrook", "Add it"])
  expect_no_verdict(tab)
  tab.click("Take out empty van 7")
  expect prompt(tab) == "Gap 3 works too."
  tab.click("Take out all")
  expect_no_verdict(tab)
}

test "a rejected gap names the first place where a rule is broken, and a draft names them all" {
  tab = open_tab("/")
  answer(tab, ["19:20 Night Market", "One spacer fewer", "One spacer fewer", "Weedkiller"])
  pick_gap(tab, 2)
  expect tab.texts(css(".reasons li > span")) == [
    "S4",
    "Poison by food or animals. From the start, tank 901 (toxic) would be next to chilled van 625 (food).",
  ]

  answer(tab, ["Correct this train", "Add a wagon"])
  give_number(tab, 7)
  answer(tab, poison)
  tab.type("Where it stands", "Gap 2, between chilled van 625 and chilled van 631")
  tab.click("Add it")
  expect findings(tab)[..2] == [
    "S4",
    "Poison by food or animals. From the start, tank 7 (toxic) would be next to chilled van 625 (food), and tank 7 (toxic) would be next to chilled van 631 (food).",
  ]
}

test "a draft that breaks several rules gives them leg by leg, with every wagon at fault" {
  tab = open_tab("/")
  answer(tab, ["Correct this train", "Correct van 214", "Weight: 42 t. Change", "19.999", "Done"])
  answer(tab, ["Correct hopper 387", "Weight: 74 t. Change", "19", "Done"])
  for name in ["flat 705", "stock wagon 133"] {
    answer(tab, ["Correct {name}", "Brakes: Working. Change", "Cut out", "Done"])
  }

  expect findings(tab) == [
    "W2",
    "Light wagon too far forward. From the start, van 214 would have 387 t behind it, and at 19.999 t it may only have 250 t, and hopper 387 would have 368 t behind it, and at 19 t it may only have 250 t.",
    "B3",
    "Two unbraked wagons together. From the start, flat 705 and van 266 would be side by side, both with their brakes cut out, and van 266 and stock wagon 133 would be side by side, both with their brakes cut out.",
    "B1",
    "Too little braking. After Millbrook, the brakes would hold 58% of the weight, and the least for the short loop is 65%.",
    "B2",
    "No brakes on the last wagon. After High Tor, stock wagon 133 would be last, with its brakes cut out.",
    "No one wagon's removal would make it fit.",
  ]
}
