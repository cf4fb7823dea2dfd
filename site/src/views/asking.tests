import test_tabs { BrowserTab, css, open_tab }
import ../helpers { answer, prompt, waybill_lines }
import ../rules/questions { Load }

with test_tabs

test "the follow-ups suit the load, and the waybill keeps the answers" {
  tab = open_tab("/")
  tab.click("Empty tank")
  expect prompt(tab) == "Is there residue from its last load?"
  expect tab.is_focused(css("#prompt"))
  tab.click("Not sure")
  expect prompt(tab) == "Was its last load explosive?"
  tab.click("No")
  expect prompt(tab) == "Was its last load flammable?"
  answer(tab, ["No", "Yes", "18.2", "Weak"])
  expect prompt(tab) == "Where is it going?"
  expect waybill_lines(tab) == ["Empty tank", "Not sure", "No", "No", "Yes", "18.2 t", "Weak"]
  expect tab.count(css(".waybill .placard")) == 2 and tab.count(css(".waybill .is-toxic")) == 1
}

test "a weight that no wagon has is refused, with a reason" {
  tab = open_tab("/")
  tab.click("Empty van")

  // An empty field is only a mistake once it has had a weight.
  was_given = each(false, true)
  if was_given { answer(tab, ["16", "Back"]) }
  for typed in ["", "9", "91", "16.0005", "lots"].filter(typed => was_given or typed != "") {
    tab.type("Weight in tonnes", typed)
    tab.press("enter")
    expect tab.is_disabled("Next")
      and tab.is_visible("Enter a weight from 10 to 90 t, with at most three decimal places.")
    expect tab.attribute("Weight in tonnes", "aria-invalid") == "true"
    expect tab.count(css(".weighbridge .danger")) == 1
  }

  tab.type("Weight slider", "23")
  tab.click("Next")
  expect waybill_lines(tab) == ["Empty van", "23 t"]
}

test "a weight can be given to the kilogram, as a weighbridge prints it" {
  tab = open_tab("/")
  tab.click("Empty van")
  tab.type("Weight in tonnes", "16.125")
  expect tab.is_enabled("Next")
  tab.click("Next")
  expect waybill_lines(tab) == ["Empty van", "16.125 t"]
}

test "going back changes one answer, and then carries on from where the interview was" {
  tab = open_tab("/")
  answer(tab, ["Long load", "Yes", "50", "Back"])
  expect tab.value("Weight in tonnes") == "50"
  answer(tab, ["Back", "No"])
  expect prompt(tab) == "How did its brakes do in the test?"

  answer(tab, ["Load: Long load. Change", "Chilled food"])
  expect prompt(tab) == "Does the cooling run on a diesel motor?"
  expect waybill_lines(tab) == ["Chilled food"]
}

test "a double click doesn't answer a question that nobody has read" {
  tab = open_tab("/")
  tab.click("Crates")
  tab.double_click("No")
  expect prompt(tab) == "Does any of it catch fire easily?"
}

test "a half-filled interview outlasts a reload, until it's started over" {
  tab = open_tab("/")
  answer(tab, ["Liquid", "No", "Yes"])
  tab.reload()
  expect prompt(tab) == "Is any of it poisonous?"
  tab.click("Start over")
  expect prompt(tab) == "A wagon has come in late. What's it carrying?"
}

// The proofs know a follow-up by its name, so only this ties its words to the danger that it adds.
test "a yes to a question puts up the placard that its words ask about" {
  cases: List<(Text, List<(Text, Text)>)> = [
    (
      "Crates",
      [
        ("Could any of it explode?", "explosive"),
        ("Does any of it catch fire easily?", "flammable"),
        ("Is any of it poisonous?", "toxic"),
        ("Is any of it food or drink?", "food"),
      ],
    ),
    ("Chilled food", [("Does the cooling run on a diesel motor?", "flame")]),
    ("Livestock", [("Is there a heater burning for the animals?", "flame")]),
    ("Long load", [("Could the load slide off the end?", "shifting")]),
  ]
  tab = open_tab("/")
  for (load, asked) in cases {
    tab.click(load)
    for (words, mark) in asked {
      expect prompt(tab) == words and tab.count(css(".waybill .is-{mark}")) == 0
      tab.click("Yes")
      expect tab.count(css(".waybill .is-{mark}")) == 1
    }

    expect prompt(tab) == "What does it weigh, with its load?"
    tab.click("Start over")
  }
}

test "an unwashed petrol tank is kept from the engine and from a flame" {
  tab = open_tab("/")
  answer(tab, ["Empty tank", "Yes", "No"])
  expect prompt(tab) == "Was its last load flammable?"
  tab.click("Yes")
  expect prompt(tab) == "Was its last load poisonous?"
  answer(tab, ["No", "55", "Working", "High Tor"])
  expect tab.texts(css(".gap-list .rule-code")) == ["S1", "S3", "S3", "S5", "S3"]
}

test "each reply and each state of the brakes says what it will be taken to mean" {
  tab = open_tab("/")
  tab.click("Long load")
  expect tab.texts(css(".choice :is(b, small)"))
    == ["Yes", "Take precautions", "No", "I've checked", "Not sure", "Counts as yes"]
  answer(tab, ["No", "50"])
  expect tab.texts(css(".choice :is(b, small)")) == [
    "Working",
    "They hold all its weight",
    "Weak",
    "They hold half of it",
    "Cut out",
    "They hold nothing",
  ]
}

test "a hopper of explosive fertilizer is kept two wagons from a flame" {
  tab = open_tab("/")
  tab.click("Loose bulk")
  expect prompt(tab) == "Could any of it explode?"
  answer(tab, ["Yes", "No", "No", "No", "30", "Working", "Saltmarsh"])
  expect prompt(tab) == "Put it in gap 11, with 1 spacer ahead."
  expect tab.is_visible("9 minutes of shunting")

  answer(tab, ["Explosive: Yes. Change", "No"])
  expect prompt(tab) == "Put it in gap 11." and tab.is_visible("5 minutes of shunting")
}

test "a liquid that might explode is placed as one that would" {
  tab = open_tab("/")
  answer(tab, ["19:20 Night Market", "Liquid"])
  expect prompt(tab) == "Could any of it explode?"
  answer(tab, ["Not sure", "No", "No", "No", "30", "Working", "Saltmarsh"])
  expect prompt(tab) == "Put it in gap 8, with 2 spacers ahead."
  expect tab.is_visible("13 minutes of shunting")
  signals = tab.texts(css(".signal small"))
  expect signals[..2] == ["S1", "S1"] and signals[4..7] == ["S2", "S2", "S2"]
}

test "a drained tank is as explosive as its last load, unless it has no residue" {
  tab = open_tab("/")
  answer(tab, ["19:20 Night Market", "Empty tank", "Yes"])
  expect prompt(tab) == "Was its last load explosive?"
  answer(tab, ["Yes", "No", "No", "18", "Working", "Saltmarsh"])
  expect prompt(tab) == "Put it in gap 8, with 2 spacers ahead."
  expect tab.is_visible("13 minutes of shunting")

  answer(tab, ["Residue: Yes. Change", "No"])
  expect tab.texts(css(".waybill .follow-up > span")) == ["Residue"]
  expect prompt(tab) == "Put it in gap 8." and tab.is_visible("5 minutes of shunting")
}

test "a petrol tank that's changed to an empty van has no verdict until the van is weighed" {
  tab = open_tab("/")
  answer(tab, ["Petrol", "Load: Liquid. Change", "Empty van"])
  expect prompt(tab) == "What does it weigh, with its load?"
  expect tab.count(css("button.signal")) == 0
  expect tab.value("Weight in tonnes") == "" and tab.is_disabled("Next")
  expect waybill_lines(tab) == ["Empty van", "Working", "High Tor"]

  answer(tab, ["16"])
  expect tab.texts(css(".signal small"))[..5] == List.filled(5, "W2")
  expect prompt(tab) == "Put it in gap 11." and tab.is_visible("5 minutes of shunting")
}

test "choosing the same load again clears nothing" {
  tab = open_tab("/")
  answer(tab, ["Petrol", "Load: Liquid. Change", "Liquid"])
  expect prompt(tab) == "Put it in gap 11."
  expect waybill_lines(tab) == ["Liquid", "No", "Yes", "No", "No", "55 t", "Working", "High Tor"]
}

test "the weight begins empty and with no error, and Next waits for the field or the slider" {
  tab = open_tab("/")
  tab.click("Empty van")
  expect tab.value("Weight in tonnes") == "" and tab.is_disabled("Next")
  expect tab.attribute("Weight in tonnes", "aria-invalid") != "true"
  expect tab.count(css(".weighbridge .danger")) == 0
  expect tab.texts(css("#weight-hint")) == ["A wagon like this usually weighs about 16 t."]

  tab.type(each("Weight in tonnes", "Weight slider"), "23")
  tab.click("Next")
  expect waybill_lines(tab) == ["Empty van", "23 t"]
}

fn expect_no_weight(tab: BrowserTab) {
  while tab.is_visible("Not sure") { tab.click("Yes") }
  expect prompt(tab) == "What does it weigh, with its load?"
  expect tab.value("Weight in tonnes") == "" and tab.is_disabled("Next")
  tab.press_in("Weight in tonnes", "enter")
  expect tab.count(css(".waybill button[aria-label^=Weight]")) == 0
}

test "whichever load follows another, the page has no weight for it until one is given" {
  set_time_limit(120s)  // One run goes through seven pairs of loads, both ways.
  first = each(Load.all)
  tab = open_tab("/")
  tab.click(first.title)
  expect_no_weight(tab)

  for other in Load.all[Int(first) + 1..] {
    for (from, to) in [(first, other), (other, first)] {
      answer(tab, ["33", "Load: {from.title}. Change", to.title])
      expect_no_weight(tab)
    }
  }
}
