import test_tabs { css, open_tab }
import ../helpers { answer, prompt }

with test_tabs

test "the follow-ups suit the load, and the waybill keeps the answers" {
  tab = open_tab("/")
  tab.click("Empty tank")
  expect prompt(tab) == "Is there residue from its last load?"
  expect tab.is_focused(css("#prompt"))
  tab.click("Not sure")
  expect prompt(tab) == "Was its last load flammable?"
  answer(tab, ["No", "Yes", "18.2", "Weak"])
  expect prompt(tab) == "Where is it going?"
  expect tab.texts(css(".waybill li button"))
    == ["Empty tank", "Not sure", "No", "Yes", "19 t", "Weak"]
  expect tab.count(css(".waybill .placard")) == 2 and tab.count(css(".waybill .is-toxic")) == 1
}

test "a weight that no wagon has is refused, with a reason" {
  tab = open_tab("/")
  tab.click("Empty van")
  expect tab.value("Weight in tonnes") == "16"
  for typed in ["", "9", "91", "lots"] {
    tab.type("Weight in tonnes", typed)
    tab.press("enter")
    expect tab.is_disabled("Next") and tab.is_visible("Enter a weight from 10 to 90 t.")
  }

  tab.type("Weight slider", "23")
  tab.click("Next")
  expect tab.texts(css(".waybill li button")) == ["Empty van", "23 t"]
}

test "going back changes one answer, and then carries on from where the interview was" {
  tab = open_tab("/")
  answer(tab, ["Long load", "Yes", "50", "Back"])
  expect tab.value("Weight in tonnes") == "50"
  answer(tab, ["Back", "No"])
  expect prompt(tab) == "How did its brakes do in the test?"

  answer(tab, ["Load: Long load. Change", "Chilled food"])
  expect prompt(tab) == "Does the cooling run on a diesel motor?"
  expect tab.texts(css(".waybill li button")) == ["Chilled food", "50 t"]
}

test "a double click doesn't answer a question that nobody has read" {
  tab = open_tab("/")
  tab.click("Crates")
  tab.double_click("No")
  expect prompt(tab) == "Does any of it catch fire easily?"
}

test "a half-filled interview outlasts a reload, until it's started over" {
  tab = open_tab("/")
  answer(tab, ["Liquid", "Yes"])
  tab.reload()
  expect prompt(tab) == "Is any of it poisonous?"
  tab.click("Start over")
  expect prompt(tab) == "A wagon has come in late. What's it carrying?"
}
