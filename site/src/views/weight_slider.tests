import test_tabs { BrowserTab, css, open_blank_tab, open_tab, wait }
import ../helpers { answer, give_number, prompt }

with test_tabs

// The slider appears where the last follow-up's replies were.
test "a double click on a reply doesn't give a weight, but a click on the slider does" {
  tab = open_tab("/")
  tab.click("Long load")
  wait(1s)
  tab.double_click(each("Yes", "No", "Not sure"))
  wait(1s)
  expect tab.value("Weight in tonnes") == "" and tab.is_disabled("Next")
  tab.click("Weight slider")
  expect tab.value("Weight in tonnes") == "50"
}

// Presses the middle of the slider, which is 50 t. A finger has to slide there.
fn press_slider(tab: BrowserTab, is_touch: Bool) {
  track = tab.bounding_box("Weight slider")
  form = tab.bounding_box(css(".weighbridge"))
  (x, y) = (track.x - form.x + track.width / 2.0, track.y - form.y + track.height / 2.0)
  if is_touch {
    tab.finger_down(css(".weighbridge"), x - 40.0, y)
    tab.finger_move(css(".weighbridge"), x, y)
    tab.finger_up()
  } else {
    tab.point_at(css(".weighbridge"), x, y)
    tab.pointer_down()
    tab.pointer_up()
  }
}

test "however the weight's question is reached, a press that was meant for the last one gives none" {
  ways: List<List<Text>> = [["Empty van"], ["Long load", "No"], ["Empty van", "19.5", "Back"]]
  is_touch = each(false, true)
  tab = open_tab("/")
  for way in ways {
    answer(tab, way)
    given = tab.value("Weight in tonnes")
    press_slider(tab, is_touch)
    expect tab.value("Weight in tonnes") == given

    wait(1s)
    press_slider(tab, is_touch)
    expect tab.value("Weight in tonnes") == "50"
    tab.click("Start over")
  }
}

fn open_touch_screen(width: Int, height: Int) -> BrowserTab {
  tab = open_blank_tab()
  tab.add_touch_screen()
  tab.resize(width, height)
  tab.visit("/")
  tab
}

// Puts a finger on the slider, at this share of its width, and moves it by each step in turn.
// Returns whether the page scrolled.
fn swipe(tab: BrowserTab, from: F64, steps: [(F64, F64)]) -> Bool {
  // This leaves the finger room on the screen, above and below.
  tab.hover("Weight slider")
  tab.scroll_by("Weight slider", 0.0, min(tab.bounding_box("Weight slider").y - 250.0, 0.0))

  before = tab.bounding_box("Weight slider")
  var x = before.width * from, y = before.height / 2.0
  tab.finger_down("Weight slider", x, y)
  for (right, down) in steps {
    (x, y) = (x + right, y + down)
    tab.finger_move("Weight slider", x, y + before.y - tab.bounding_box("Weight slider").y)
  }

  tab.finger_up()
  tab.bounding_box("Weight slider").y != before.y
}

test "a swipe that scrolls from the slider leaves the weight alone, and a drag sets it" {
  (width, height) = each((360, 640), (820, 1100), (1024, 700))
  tab = open_touch_screen(width, height)
  tab.click("Empty van")
  wait(1s)
  expect swipe(tab, 0.5, [(0.0, -150.0)])
  expect tab.value("Weight in tonnes") == "" and tab.is_disabled("Next")

  tab.type("Weight in tonnes", "16")
  _ = swipe(tab, 0.5, [(0.0, -150.0)])
  expect tab.value("Weight in tonnes") == "16" and tab.value("Weight slider") == "16"
  answer(tab, ["Next", "Working", "Cinder Cross"])
  expect tab.texts(css(".signal small"))[..5] == List.filled(5, "W2")
  expect prompt(tab) == "Put it in gap 11." and tab.is_visible("11 minutes of shunting")

  tab.click("Weight: 16 t. Change")
  wait(1s)
  _ = swipe(tab, 0.1, [(tab.bounding_box("Weight slider").width * 0.9, 0.0)])
  expect tab.value("Weight in tonnes") == "90"
}

// Straight, slanting either side of the diagonal and along it, and turning one way or the other.
const strokes: List<List<(F64, F64)>> = [
  [(0.0, -120.0)],
  [(0.0, 120.0)],
  [(50.0, -120.0)],
  [(-80.0, -80.0)],
  [(80.0, -80.0)],
  [(80.0, -70.0)],
  [(8.0, 0.0), (0.0, -120.0)],
  [(0.0, -60.0), (90.0, 0.0)],
  [(40.0, 0.0), (0.0, -120.0)],
]

test "wherever a finger lands and however it moves, it never both scrolls and changes a weight" {
  set_time_limit(5m)  // Each run makes eighteen strokes, in Chromium.
  tab = open_touch_screen(360, 480)
  if each(false, true) {
    answer(tab, ["Correct this train", "Add a wagon"])
    give_number(tab, 7)
  }

  tab.click("Empty van")
  wait(1s)
  given = each("", "16.125")
  var scrolls = 0

  // The handle is at the left, so the first of these lands on it.
  for from in [0.08, 0.6] {
    for steps in strokes {
      tab.type("Weight in tonnes", given)
      if not swipe(tab, from, steps) { continue }
      expect tab.value("Weight in tonnes") == given
      scrolls += 1
    }
  }

  expect scrolls >= 8

  // None of that keeps the keys or the mouse from setting it.
  _ = swipe(tab, 0.5, strokes[0])
  tab.press_in("Weight slider", "end")
  expect tab.value("Weight in tonnes") == "90"
  tab.click("Weight slider")
  expect tab.value("Weight in tonnes") == "50"
  tab.pointer_down()
  tab.point_at("Weight slider", 0.0, 10.0)
  tab.pointer_up()
  expect tab.value("Weight in tonnes") == "10"
}
