import test_tabs { css, open_tab }
import ./helpers {
  answer, booked, counts, drawn_train, fuel, pick_gap, poison, prompt, waybill_lines,
}

with test_tabs

test "a coupled wagon and its spacer join the count, and are still there after a reload" {
  tab = open_tab("/")
  answer(tab, poison)
  expect counts(tab)[0] == "10 wagons coupled"
  tab.double_click("Couple it in gap 11")
  expect prompt(tab) == "A wagon has come in late. What's it carrying?"

  tab.reload()
  expect drawn_train(tab) == "{booked}||901 S"
  expect counts(tab) == [
    "12 wagons coupled", "1 for Millbrook", "3 for Cinder Cross", "3 for High Tor",
    "5 for Saltmarsh", "1 spacer on hand",
  ]
}

test "the next wagon is planned for the train as it now stands" {
  tab = open_tab("/")
  answer(tab, fuel)
  pick_gap(tab, 3)
  tab.click("Couple it in gap 3")
  expect drawn_train(tab) == booked.replace("387 C", "387 C|901 H")

  answer(tab, fuel)
  expect tab.texts(css(".waybill h2")) == ["Waybill · wagon 902"]
  expect prompt(tab) == "It must wait. The 06:10 can't take it."
}

test "a wagon waits for a spacer, and goes once the siding has one" {
  tab = open_tab("/")
  answer(tab, ["One spacer fewer", "One spacer fewer"] + poison)
  expect tab.is_disabled("One spacer fewer")
  expect tab.has_text(css(".remedy"), "It could go with 1 spacer, but the yard has 0 on hand.")
  expect tab.has_text(css(".remedy"), "The 19:20 could take it with 1 spacer.")
  tab.click("One spacer more")
  expect prompt(tab) == "Put it in gap 11, with 1 spacer ahead."
}

test "after a reload, the verdict is still about the same train" {
  tab = open_tab("/")
  answer(tab, ["19:20 Night Market"] + fuel)
  tab.reload()
  expect prompt(tab) == "Put it in gap 8, with 1 spacer ahead."
}

test "pressing a signal leaves a question that was reopened, and keeps its answer" {
  tab = open_tab("/")
  answer(tab, fuel + ["Weight: 55 t. Change"])
  pick_gap(tab, 3)
  expect prompt(tab) == "Gap 3 works too." and tab.is_visible("Weight: 55 t. Change")
}

// Each of these is about the yard or the view, and not about the wagon that's being described.
const errands: List<List<Text>> = [
  ["Undo"],
  ["19:20 Night Market"],
  ["One spacer more"],
  ["One spacer more", "Undo"],
  ["New shift", "Start it"],
  ["Rulebook", "Close"],
]

test "nothing that's done to the yard costs an answer, unless the foreman agrees" {
  set_time_limit(120s)
  tab = open_tab("/")
  answer(tab, ["Petrol", "Couple it in gap 11"] + poison[..each(1, 4, poison.size)])
  begun = waybill_lines(tab)
  answer(tab, errands[each(0..errands.size)])
  tab.press("escape")
  expect waybill_lines(tab) == begun
  tab.reload()
  expect waybill_lines(tab) == begun and not begun.is_empty()
}
