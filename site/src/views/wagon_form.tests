import test_tabs { BrowserTab, css, open_tab, wait }
import ../helpers {
  answer, booked, drafted, drawn_train, findings, give_number, prompt, wagon_rows, waiting,
  waybill_lines,
}

with test_tabs

fn form_prompt(tab: BrowserTab) -> Text { tab.texts(css("#form-prompt")).join("") }

test "a wagon whose brakes have failed is taken out, waits, and is placed on another train" {
  tab = open_tab("/")
  answer(tab, ["11:45 Quarry Goods", "Correct this train", "Correct van 275"])
  answer(tab, ["Brakes: Working. Change", "Cut out", "Done"])
  expect tab.is_disabled("Save")
    and findings(tab) == [
      "B2",
      "No brakes on the last wagon. From the start, van 275 would be last, with its brakes cut out.",
      "B1",
      "Too little braking. After High Tor, the brakes would hold 0% of the weight, and the least for the steep descent is 80%.",
      "Only the removal of van 275 would make it fit.",
    ]

  answer(tab, ["Take out van 275", "Save"])
  listed: List<Text> = ["275 | Van | none | 40 t | Cut out | Saltmarsh"]
  expect tab.is_visible("10 wagons coupled") and wagon_rows(tab, ".waiting-list") == listed
  expect tab.texts(css(".room")) == ["The 19:20"]

  answer(tab, ["Place it: van 275", "Try the 19:20 Night Market"])
  expect prompt(tab) == "Put it in gap 8, with 1 spacer behind."
    and tab.is_visible("9 minutes of shunting")
  tab.click("Couple it in gap 8")
  expect tab.is_visible("9 wagons coupled")
    and tab.is_visible("1 spacer on hand")
    and waiting(tab) == ""
  tab.click("Undo")
  expect tab.is_visible("7 wagons coupled") and tab.is_visible("2 spacers on hand")
  expect wagon_rows(tab, ".waiting-list") == listed
}

test "a draft is too heavy by a kilogram, and a wagon that's reweighed keeps its marks" {
  tab = open_tab("/")
  answer(tab, ["Correct this train", "Correct van 214", "Weight: 42 t. Change", "90", "Done"])
  answer(tab, ["Correct van 231", "Weight: 46 t. Change", "60.001", "Done"])
  expect findings(tab) == [
    "W1",
    "Train too heavy. After Cinder Cross, the wagons would weigh 360.001 t, and the limit for the long climb is 360 t.",
    "Removing any one of tank 542, chilled van 618, stock wagon 133 and hopper 391 would make it fit.",
  ]

  answer(tab, ["Correct van 231", "Weight: 60.001 t. Change", "60", "Done", "Save", "Wagon list"])
  expect tab.texts(css(".leg-high_tor dd"))[1] == "360 of 360 t"
  expect wagon_rows(tab, ".wagon-list")[0] == "214 | Van | food | 90 t | Working | Saltmarsh"
}

test "a spacer follows its wagon's destination, and is sent away if the siding is full" {
  tab = open_tab("/")
  answer(tab, ["Weedkiller", "Number: 901. Change"])
  give_number(tab, 5150)
  answer(tab, ["Couple it in gap 11", "Correct this train", "Correct tank 5150"])
  answer(tab, ["Going to: Saltmarsh. Change", "High Tor", "Done", "Save"])
  expect tab.texts(css(".halt > span:last-child"))[3]
    == "High Tor. 5 come off (542, 231, 391, spacer, 5150), and 3 go on."

  answer(
    tab,
    List<Text>.filled(3, "One spacer more") + ["Correct this train", "Take out tank 5150", "Save"],
  )
  expect drawn_train(tab) == booked
    and waiting(tab) == "5150"
    and tab.is_visible("4 spacers on hand")
  wait(11s)
  expect tab.is_visible(
    "The 06:10 is saved. 1 wagon joins the waiting list. The siding is full, so 1 spacer was sent away."
  )
}

test "a different load is asked about afresh, and the draft only changes when the form is done" {
  tab = open_tab("/")
  answer(tab, ["Correct this train", "Correct van 214", "Load: Crates. Change", "Long load"])
  tab.reload()
  expect form_prompt(tab) == "Could the load slide off the end?" and not tab.is_visible("Done")
  tab.click("Yes")
  expect tab.value("Weight in tonnes") == ""
  answer(tab, ["50"])
  expect form_prompt(tab) == "Flat 214: 50 t for Saltmarsh, may shift."

  is_done = each(false, true)
  if is_done { tab.click("Done") } else { tab.press("escape") }
  expect wagon_rows(tab, ".draft")[0]
    == if is_done {
      "214 | Flat | may shift | 50 t | Working | Saltmarsh"
    } else {
      "214 | Van | food | 42 t | Working | Saltmarsh"
    }
}

test "a number is refused wherever another wagon has it, and the late wagon avoids the draft's" {
  set_time_limit(120s)  // It works through a draft and two late wagons, in two tabs.
  tab = open_tab("/")
  answer(tab, ["Petrol", "Leave it waiting", "Correct this train", "Take out empty van 820"])
  answer(tab, ["Correct van 214", "Number: 214. Change"])
  expect tab.is_enabled("Next")
  refusals: List<(Text, Text)> = [
    ("853", "on the 19:20"),
    ("901", "on the waiting list"),
    ("387", "in the draft"),
    ("820", "been taken out in the draft, and will join the waiting list"),
  ]
  for (typed, place) in refusals {
    tab.type("Wagon number", typed)
    expect tab.is_disabled("Next")
      and tab.is_visible("Number {typed} is taken, by a wagon that's {place}.")
  }

  give_number(tab, 902)
  answer(tab, ["Done", "Iron ore", "Number: 903. Change"])
  tab.type("Wagon number", "902")
  expect tab.is_disabled("Next")
    and tab.is_visible("Number 902 is taken, by a wagon that's in the draft.")

  // Another tab knows nothing of this draft.
  answer(open_tab("/"), ["Iron ore", "Leave it waiting"])
  tab.click("Save")
  expect tab.texts(css(".draft .alert"))
    == ["The draft can't be saved. Number 902 is taken, by a wagon that's on the waiting list."]
  expect drafted(tab).starts_with("902 387") and drawn_train(tab).starts_with("214 S")
}

fn describe(tab: BrowserTab, number: Int, replies: [Text]) {
  tab.click("Add a wagon")
  give_number(tab, number)
  answer(tab, replies)
}

test "a foreman enters his own train, and strikes off the one that was booked" {
  set_time_limit(120s)  // It answers four whole interviews.
  heavy_poison: List<Text> = ["Liquid", "No", "No", "Yes", "50", "Working", "Saltmarsh"]
  tab = open_tab("/")
  answer(tab, ["19:20 Night Market", "Correct this train", "Take out all"])
  describe(tab, 4410, ["Chilled food", "Yes", "40", "Working", "Saltmarsh", "Add it"])
  describe(tab, 77, ["Loose bulk", "No", "No", "No", "No", "61.5", "Weak", "Millbrook", "Add it"])
  describe(tab, 1203, heavy_poison + ["Add it"])
  expect findings(tab) == [
    "S4",
    "Poison by food or animals. After Millbrook, tank 1203 (toxic) would be next to chilled van 4410 (food).",
    "Only the removal of tank 1203 would make it fit.",
  ]

  tab.click("Take out tank 1203")
  describe(tab, 1203, heavy_poison)
  tab.type("Spacers ahead", "1")
  answer(tab, ["Add it", "Save"])
  expect drawn_train(tab) == "4410 S|77 M||1203 S" and tab.is_visible("4 wagons leave.")
  expect tab.texts(css(".leg-millbrook dd"))[..2] == ["71 of 240 m", "171.5 of 720 t"]
  expect tab.is_visible("2 spacers on hand") and waiting(tab) == "625 631 508 141 147 207 853"

  tab.click("Petrol")
  expect prompt(tab) == "Put it in gap 5." and tab.is_visible("11 minutes of shunting")
  answer(tab, ["Select all rows shown", "Strike off those ticked"])
  expect tab.is_visible(
    "Chilled van 625, chilled van 631, tank 508, stock wagon 141, stock wagon 147, van 207 and empty tank 853 will leave the waiting list, and can be put back until the next strike-off or a new shift."
  )
  tab.click("Strike them off")
  expect tab.is_visible("No wagon is waiting")
}

test "a wagon is added where it stands, with four spacers at most, and the waybill isn't touched" {
  tab = open_tab("/")
  answer(tab, ["19:20 Night Market", "Long load", "Correct this train", "Add a wagon"])
  expect tab.is_disabled("Next") and tab.count(css(".numbering .danger")) == 0
  give_number(tab, 5)
  answer(tab, ["Empty van", "20", "Working", "Millbrook"])
  tab.type("Where it stands", "Gap 2, between chilled van 625 and chilled van 631")
  tab.type("Spacers ahead", "3")
  expect tab.texts(css(".spacers label:last-child option")) == ["0", "1"]
  tab.type("Spacers behind", "1")
  answer(tab, ["Brakes: Working. Change", "Weak", "Add it"])
  expect drafted(tab) == "625 5 5 5 5 5 631 508 141 147 207 853"
  expect wagon_rows(tab, ".draft")[3..6] == [
    "5 | Spacer | none | 20 t | Working | Millbrook",
    "5 | Empty van | none | 20 t | Weak | Millbrook",
    "5 | Spacer | none | 20 t | Working | Millbrook",
  ]
  expect waybill_lines(tab) == ["Long load"]
}

test "the form and the late wagon each have their own weight field, hint and slider" {
  (late_field, form_field) =
    (css("[aria-describedby=weight-hint]"), css("[aria-describedby=weight-form-hint]"))
  tab = open_tab("/")
  tab.click("Empty van")
  tab.type(late_field, "9")
  answer(tab, ["Correct this train", "Correct van 214", "Weight: 42 t. Change"])
  expect tab.value(form_field) == "42"
  expect tab.texts(css("#weight-form-hint")) == ["Part of a tonne counts, to the kilogram."]
  tab.type(form_field, "19.5")
  tab.press_in(css("dialog input[type=range]"), "right")
  expect tab.value(form_field) == "21"

  tab.click("Close without saving")
  expect wagon_rows(tab, ".draft")[0] == "214 | Van | food | 42 t | Working | Saltmarsh"
  expect tab.value(late_field) == "9"
  expect tab.texts(css("#weight-hint.danger"))
    == ["Enter a weight from 10 to 90 t, with at most three decimal places."]
}
