import test_tabs { BrowserTab, css, open_blank_tab, open_tab, wait }
import ../helpers { answer, give_number, prompt, waybill_lines }
import ../rules/questions { Load }

with test_tabs

test "the follow-ups suit the load, and the waybill keeps the answers" {
  tab = open_tab("/")
  tab.click("Empty tank")
  expect prompt(tab) == "Is there residue from its last load?"
  expect tab.is_focused(css("#prompt"))
  tab.click("Not sure")
  expect prompt(tab) == "Was its last load explosive?"
  tab.click("No")
  expect prompt(tab) == "Was its last load flammable?"
  answer(tab, ["No", "Yes", "18.2", "Weak"])
  expect prompt(tab) == "Where is it going?"
  expect waybill_lines(tab) == ["Empty tank", "Not sure", "No", "No", "Yes", "18.2 t", "Weak"]
  expect tab.count(css(".waybill .placard")) == 2 and tab.count(css(".waybill .is-toxic")) == 1
}

test "a weight that no wagon has is refused, with a reason" {
  tab = open_tab("/")
  tab.click("Empty van")

  // An empty field is only a mistake once it has had a weight.
  was_given = each(false, true)
  if was_given { answer(tab, ["16", "Back"]) }
  for typed in ["", "9", "91", "16.0005", "lots"].filter(typed => was_given or typed != "") {
    tab.type("Weight in tonnes", typed)
    tab.press("enter")
    expect tab.is_disabled("Next")
      and tab.is_visible("Enter a weight from 10 to 90 t, with at most three decimal places.")
    expect tab.attribute("Weight in tonnes", "aria-invalid") == "true"
    expect tab.count(css(".weighbridge .danger")) == 1
  }

  tab.type("Weight slider", "23")
  tab.click("Next")
  expect waybill_lines(tab) == ["Empty van", "23 t"]
}

test "a weight can be given to the kilogram, as a weighbridge prints it" {
  tab = open_tab("/")
  tab.click("Empty van")
  tab.type("Weight in tonnes", "16.125")
  expect tab.is_enabled("Next")
  tab.click("Next")
  expect waybill_lines(tab) == ["Empty van", "16.125 t"]
}

test "going back changes one answer, and then carries on from where the interview was" {
  tab = open_tab("/")
  answer(tab, ["Long load", "Yes", "50", "Back"])
  expect tab.value("Weight in tonnes") == "50"
  answer(tab, ["Back", "No"])
  expect prompt(tab) == "How did its brakes do in the test?"

  answer(tab, ["Load: Long load. Change", "Chilled food"])
  expect prompt(tab) == "Does the cooling run on a diesel motor?"
  expect waybill_lines(tab) == ["Chilled food"]
}

test "a double click doesn't answer a question that nobody has read" {
  tab = open_tab("/")
  tab.click("Crates")
  tab.double_click("No")
  expect prompt(tab) == "Does any of it catch fire easily?"
}

test "a half-filled interview outlasts a reload, until it's started over" {
  tab = open_tab("/")
  answer(tab, ["Liquid", "No", "Yes"])
  tab.reload()
  expect prompt(tab) == "Is any of it poisonous?"
  tab.click("Start over")
  expect prompt(tab) == "A wagon has come in late. What's it carrying?"
}

// The proofs know a follow-up by its name, so only this ties its words to the danger that it adds.
test "a yes to a question puts up the placard that its words ask about" {
  cases: List<(Text, List<(Text, Text)>)> = [
    (
      "Crates",
      [
        ("Could any of it explode?", "explosive"),
        ("Does any of it catch fire easily?", "flammable"),
        ("Is any of it poisonous?", "toxic"),
        ("Is any of it food or drink?", "food"),
      ],
    ),
    ("Chilled food", [("Does the cooling run on a diesel motor?", "flame")]),
    ("Livestock", [("Is there a heater burning for the animals?", "flame")]),
    ("Long load", [("Could the load slide off the end?", "shifting")]),
  ]
  tab = open_tab("/")
  for (load, asked) in cases {
    tab.click(load)
    for (words, mark) in asked {
      expect prompt(tab) == words and tab.count(css(".waybill .is-{mark}")) == 0
      tab.click("Yes")
      expect tab.count(css(".waybill .is-{mark}")) == 1
    }

    expect prompt(tab) == "What does it weigh, with its load?"
    tab.click("Start over")
  }
}

test "an unwashed petrol tank is kept from the engine and from a flame" {
  tab = open_tab("/")
  answer(tab, ["Empty tank", "Yes", "No"])
  expect prompt(tab) == "Was its last load flammable?"
  tab.click("Yes")
  expect prompt(tab) == "Was its last load poisonous?"
  answer(tab, ["No", "55", "Working", "High Tor"])
  expect tab.texts(css(".gap-list .rule-code")) == ["S1", "S3", "S3", "S5", "S3"]
}

test "each reply and each state of the brakes says what it will be taken to mean" {
  tab = open_tab("/")
  tab.click("Long load")
  expect tab.texts(css(".choice :is(b, small)"))
    == ["Yes", "Take precautions", "No", "I've checked", "Not sure", "Counts as yes"]
  answer(tab, ["No", "50"])
  expect tab.texts(css(".choice :is(b, small)")) == [
    "Working",
    "They hold all its weight",
    "Weak",
    "They hold half of it",
    "Cut out",
    "They hold nothing",
  ]
}

test "a hopper of explosive fertilizer is kept two wagons from a flame" {
  tab = open_tab("/")
  tab.click("Loose bulk")
  expect prompt(tab) == "Could any of it explode?"
  answer(tab, ["Yes", "No", "No", "No", "30", "Working", "Saltmarsh"])
  expect prompt(tab) == "Put it in gap 11, with 1 spacer ahead."
  expect tab.is_visible("9 minutes of shunting")

  answer(tab, ["Explosive: Yes. Change", "No"])
  expect prompt(tab) == "Put it in gap 11." and tab.is_visible("5 minutes of shunting")
}

test "a liquid that might explode is placed as one that would" {
  tab = open_tab("/")
  answer(tab, ["19:20 Night Market", "Liquid"])
  expect prompt(tab) == "Could any of it explode?"
  answer(tab, ["Not sure", "No", "No", "No", "30", "Working", "Saltmarsh"])
  expect prompt(tab) == "Put it in gap 8, with 2 spacers ahead."
  expect tab.is_visible("13 minutes of shunting")
  signals = tab.texts(css(".signal small"))
  expect signals[..2] == ["S1", "S1"] and signals[4..7] == ["S2", "S2", "S2"]
}

test "a drained tank is as explosive as its last load, unless it has no residue" {
  tab = open_tab("/")
  answer(tab, ["19:20 Night Market", "Empty tank", "Yes"])
  expect prompt(tab) == "Was its last load explosive?"
  answer(tab, ["Yes", "No", "No", "18", "Working", "Saltmarsh"])
  expect prompt(tab) == "Put it in gap 8, with 2 spacers ahead."
  expect tab.is_visible("13 minutes of shunting")

  answer(tab, ["Residue: Yes. Change", "No"])
  expect tab.texts(css(".waybill .follow-up > span")) == ["Residue"]
  expect prompt(tab) == "Put it in gap 8." and tab.is_visible("5 minutes of shunting")
}

test "a petrol tank that's changed to an empty van has no verdict until the van is weighed" {
  tab = open_tab("/")
  answer(tab, ["Petrol", "Load: Liquid. Change", "Empty van"])
  expect prompt(tab) == "What does it weigh, with its load?"
  expect tab.count(css("button.signal")) == 0
  expect tab.value("Weight in tonnes") == "" and tab.is_disabled("Next")
  expect waybill_lines(tab) == ["Empty van", "Working", "High Tor"]

  answer(tab, ["16"])
  expect tab.texts(css(".signal small"))[..5] == List.filled(5, "W2")
  expect prompt(tab) == "Put it in gap 11." and tab.is_visible("5 minutes of shunting")
}

test "choosing the same load again clears nothing" {
  tab = open_tab("/")
  answer(tab, ["Petrol", "Load: Liquid. Change", "Liquid"])
  expect prompt(tab) == "Put it in gap 11."
  expect waybill_lines(tab) == ["Liquid", "No", "Yes", "No", "No", "55 t", "Working", "High Tor"]
}

test "the weight begins empty and with no error, and Next waits for the field or the slider" {
  tab = open_tab("/")
  tab.click("Empty van")
  expect tab.value("Weight in tonnes") == "" and tab.is_disabled("Next")
  expect tab.attribute("Weight in tonnes", "aria-invalid") != "true"
  expect tab.count(css(".weighbridge .danger")) == 0
  expect tab.texts(css("#weight-hint")) == ["A wagon like this usually weighs about 16 t."]

  tab.type(each("Weight in tonnes", "Weight slider"), "23")
  tab.click("Next")
  expect waybill_lines(tab) == ["Empty van", "23 t"]
}

fn expect_no_weight(tab: BrowserTab) {
  while tab.is_visible("Not sure") { tab.click("Yes") }
  expect prompt(tab) == "What does it weigh, with its load?"
  expect tab.value("Weight in tonnes") == "" and tab.is_disabled("Next")
  tab.press_in("Weight in tonnes", "enter")
  expect tab.count(css(".waybill button[aria-label^=Weight]")) == 0
}

test "whichever load follows another, the page has no weight for it until one is given" {
  set_time_limit(120s)
  first = each(Load.all)
  tab = open_tab("/")
  tab.click(first.title)
  expect_no_weight(tab)

  for other in Load.all[Int(first) + 1..] {
    for (from, to) in [(first, other), (other, first)] {
      answer(tab, ["33", "Load: {from.title}. Change", to.title])
      expect_no_weight(tab)
    }
  }
}

// The slider appears where the last follow-up's replies were.
test "a double click on a reply doesn't give a weight, but a click on the slider does" {
  tab = open_tab("/")
  tab.click("Long load")
  wait(1s)
  tab.double_click(each("Yes", "No", "Not sure"))
  wait(1s)
  expect tab.value("Weight in tonnes") == "" and tab.is_disabled("Next")
  tab.click("Weight slider")
  expect tab.value("Weight in tonnes") == "50"
}

// Presses the middle of the slider, which is 50 t. A finger has to slide there.
fn press_slider(tab: BrowserTab, is_touch: Bool) {
  track = tab.bounding_box("Weight slider")
  form = tab.bounding_box(css(".weighbridge"))
  (x, y) = (track.x - form.x + track.width / 2.0, track.y - form.y + track.height / 2.0)
  if is_touch {
    tab.finger_down(css(".weighbridge"), x - 40.0, y)
    tab.finger_move(css(".weighbridge"), x, y)
    tab.finger_up()
  } else {
    tab.point_at(css(".weighbridge"), x, y)
    tab.pointer_down()
    tab.pointer_up()
  }
}

test "however the weight's question is reached, a press that was meant for the last one gives none" {
  set_time_limit(120s)
  ways: List<List<Text>> = [["Empty van"], ["Long load", "No"], ["Empty van", "19.5", "Back"]]
  is_touch = each(false, true)
  tab = open_tab("/")
  for way in ways {
    answer(tab, way)
    given = tab.value("Weight in tonnes")
    press_slider(tab, is_touch)
    expect tab.value("Weight in tonnes") == given

    wait(1s)
    press_slider(tab, is_touch)
    expect tab.value("Weight in tonnes") == "50"
    tab.click("Start over")
  }
}

fn open_touch_screen(width: Int, height: Int) -> BrowserTab {
  tab = open_blank_tab()
  tab.add_touch_screen()
  tab.resize(width, height)
  tab.visit("/")
  tab
}

// Puts a finger on the slider, at this share of its width, and moves it by each step in turn.
// Returns whether the page scrolled.
fn swipe(tab: BrowserTab, from: F64, steps: [(F64, F64)]) -> Bool {
  // This leaves the finger room on the screen, above and below.
  tab.hover("Weight slider")
  tab.scroll_by("Weight slider", 0.0, min(tab.bounding_box("Weight slider").y - 250.0, 0.0))

  before = tab.bounding_box("Weight slider")
  var x = before.width * from, y = before.height / 2.0
  tab.finger_down("Weight slider", x, y)
  for (right, down) in steps {
    (x, y) = (x + right, y + down)
    tab.finger_move("Weight slider", x, y + before.y - tab.bounding_box("Weight slider").y)
  }

  tab.finger_up()
  tab.bounding_box("Weight slider").y != before.y
}

test "a swipe that scrolls from the slider leaves the weight alone, and a drag sets it" {
  set_time_limit(120s)
  (width, height) = each((360, 640), (820, 1100), (1024, 700))
  tab = open_touch_screen(width, height)
  tab.click("Empty van")
  wait(1s)
  expect swipe(tab, 0.5, [(0.0, -150.0)])
  expect tab.value("Weight in tonnes") == "" and tab.is_disabled("Next")

  tab.type("Weight in tonnes", "16")
  _ = swipe(tab, 0.5, [(0.0, -150.0)])
  expect tab.value("Weight in tonnes") == "16" and tab.value("Weight slider") == "16"
  answer(tab, ["Next", "Working", "Cinder Cross"])
  expect tab.texts(css(".signal small"))[..5] == List.filled(5, "W2")
  expect prompt(tab) == "Put it in gap 11." and tab.is_visible("11 minutes of shunting")

  tab.click("Weight: 16 t. Change")
  wait(1s)
  _ = swipe(tab, 0.1, [(tab.bounding_box("Weight slider").width * 0.9, 0.0)])
  expect tab.value("Weight in tonnes") == "90"
}

// Straight, slanting either side of the diagonal and along it, and turning one way or the other.
const strokes: List<List<(F64, F64)>> = [
  [(0.0, -120.0)],
  [(0.0, 120.0)],
  [(50.0, -120.0)],
  [(-80.0, -80.0)],
  [(80.0, -80.0)],
  [(80.0, -70.0)],
  [(8.0, 0.0), (0.0, -120.0)],
  [(0.0, -60.0), (90.0, 0.0)],
  [(40.0, 0.0), (0.0, -120.0)],
]

test "wherever a finger lands and however it moves, it never both scrolls and changes a weight" {
  set_time_limit(5m)
  tab = open_touch_screen(360, 480)
  if each(false, true) {
    answer(tab, ["Correct this train", "Add a wagon"])
    give_number(tab, 7)
  }

  tab.click("Empty van")
  wait(1s)
  given = each("", "16.125")
  var scrolls = 0

  // The handle is at the left, so the first of these lands on it.
  for from in [0.08, 0.6] {
    for steps in strokes {
      tab.type("Weight in tonnes", given)
      if not swipe(tab, from, steps) { continue }
      expect tab.value("Weight in tonnes") == given
      scrolls += 1
    }
  }

  expect scrolls >= 8

  // None of that keeps the keys or the mouse from setting it.
  _ = swipe(tab, 0.5, strokes[0])
  tab.press_in("Weight slider", "end")
  expect tab.value("Weight in tonnes") == "90"
  tab.click("Weight slider")
  expect tab.value("Weight in tonnes") == "50"
  tab.pointer_down()
  tab.point_at("Weight slider", 0.0, 10.0)
  tab.pointer_up()
  expect tab.value("Weight in tonnes") == "10"
}
