import test_tabs { BrowserTab, css, open_blank_tab, open_tab, role, wait }
import ./helpers { answer, booked, drafted, give_number, prompt, waiting }
import ./rules/timetable
import ./wording

with test_tabs

test "each train is drawn in its order, with its wagons' numbers and stops" {
  tab = open_tab("/")
  expect tab.texts(css(".scene text")).join("|") == booked
  expect tab.is_visible(role(:img, "Chilled van 618: 48 t for Saltmarsh, food, live flame"))
  expect tab.is_visible(role(:img, "Van 266: 34 t for Cinder Cross, brakes cut out"))

  tab.click("19:20 Night Market")
  expect tab.texts(css(".scene text"))
    == ["625 S", "631 S", "508 S", "141 H", "147 H", "207 M", "853 M"]
}

test "the example in README.md runs as it's shown" {
  tab = open_tab("/")
  expect tab.is_visible("10 wagons coupled")
  interview: List<(Text, Text)> = [
    ("A wagon has come in late. What's it carrying?", "Liquid"),
    ("Could any of it explode?", "No"),
    ("Does any of it catch fire easily?", "Yes"),
    ("Is any of it poisonous?", "No"),
    ("Is any of it food or drink?", "No"),
    ("What does it weigh, with its load?", "55"),
    ("How did its brakes do in the test?", "Working"),
    ("Where is it going?", "High Tor"),
  ]
  for (asked, given) in interview {
    expect prompt(tab) == asked
    answer(tab, [given])
  }

  expect tab.texts(css(".verdict :is(h2, .muted, .steps span:first-child, .total)")) == [
    "Put it in gap 11.",
    "It needs no spacer, and the train keeps every rule on every leg.",
    "Couple tank 901 at the tail, behind empty van 820.",
    "5 minutes of shunting",
  ]
  tab.click("Couple it in gap 11")
  expect tab.is_visible("11 wagons coupled")
}

test "the page fits a phone, and the train scrolls to the chosen gap" {
  tab = open_tab("/")
  tab.resize(360, 740)
  expect not tab.overflows_horizontally(css("html"))
  tab.click("Weedkiller")
  wait(2s)
  expect not tab.overflows_horizontally(css("html"))
  signal = tab.bounding_box(css(".signal[aria-pressed=true]"))
  expect 0.0 <= signal.x and signal.x + signal.width <= 360.0
}

test "nothing that a person presses or types makes the page panic" {
  set_time_limit(120s)  // It takes 80 random steps, in Chromium.
  tab = open_tab("/")
  tab.click("Petrol")
  tab.run_random_steps(80)
}

fn expect_in_sight(tab: BrowserTab, controls: [Text], width: Int = 360) {
  expect not tab.overflows_horizontally(css("html"))
  for control in controls {
    box = tab.bounding_box(control)
    expect 0.0 <= box.x and box.x + box.width <= F64(width)
  }
}

const listed_widths: Str = embed "../test/support/widths.txt"

// In pixels, with the usual 16 px font. fonts.mjs tries the other fonts.
fn widths() -> Set<Int> {
  var found = Set<Int>()
  for line in listed_widths.lines() {
    for word in line.cut('#').0.words() {
      if word.strip_suffix("rem")?.to_int() is some(rems) {
        for side in -1..=1 { found.add(16 * rems + side) }
      } else {
        found.add(word.strip_suffix("px")?.to_int() else panic("{word} isn't a width"))
      }
    }
  }

  found
}

test "the buttons of the waiting list and the draft are in sight at any width" {
  set_time_limit(8m)  // Chromium measures every button at every width.
  tab = open_blank_tab()
  if each(false, true) { tab.add_touch_screen() }
  tab.visit("/")
  answer(tab, ["Iron ore", "Leave it waiting", "Weedkiller", "Leave it waiting"])

  // This one has the longest word that each column can hold.
  answer(tab, ["Liquid", "Yes", "Yes", "Not sure", "Yes", "88.888", "Working", "Saltmarsh"])
  answer(tab, ["Leave it waiting", "Strike off hopper 901", "Strike it off", "Correct this train"])
  names = timetable.booked_wagons(:morning).map(wording.name)
  controls = names.flat_map(name => ["Correct {name}", "Take out {name}"])
    + ["Put it back", "Place it: tank 902", "Strike off tank 902", "Strike off those ticked"]
  for width in widths() {
    tab.resize(width, 900)
    for sheet in [".draft", ".waiting-list"] {
      expect not tab.overflows_horizontally(css("{sheet} .data-table"))
    }

    expect_in_sight(tab, controls, width: width)
  }
}

test "the lists, the draft and its form fit a phone, with every button in sight" {
  tab = open_tab("/")
  tab.resize(360, 740)
  answer(tab, ["Weedkiller", "Leave it waiting", "Wagon list", "Correct this train"])
  expect_in_sight(tab, [
    "Place it: tank 901",
    "Strike off tank 901",
    "Take out chilled van 618",
    "Save",
  ])
  for sheet in [".wagon-list", ".draft", ".waiting-list"] {
    expect not tab.overflows_horizontally(css("{sheet} .data-table"))
  }

  tab.click("Add a wagon")
  give_number(tab, 9999)
  expect_in_sight(tab, ["Close without saving"])
  expect not tab.overflows_horizontally(css("dialog"))
  answer(tab, ["Empty van", "16", "Working", "Millbrook"])
  expect_in_sight(tab, ["Where it stands", "Spacers behind", "Add it"])
  expect not tab.overflows_horizontally(css("dialog"))
}

// Tabs on from wherever the page has left the focus.
fn tab_to(tab: BrowserTab, control: Str) {
  for _ in 0..60 {
    if tab.is_focused(control) { return }
    tab.press("tab")
  }

  panic("the Tab key doesn't reach {control}")
}

fn key_in(tab: BrowserTab, controls: [Text]) {
  for control in controls {
    tab_to(tab, control)
    tab.press("enter")
  }
}

test "a train is corrected, and its wagons placed, struck off and put back, by keyboard alone" {
  set_time_limit(120s)  // Each control takes many presses of Tab to reach.
  tab = open_tab("/")
  key_in(tab, ["Correct this train", "Correct van 214"])
  expect tab.is_focused(css("#form-prompt"))
  key_in(tab, ["Brakes: Working. Change", "Weak", "Done"])
  expect tab.is_focused(css("#draft"))
  key_in(tab, ["Take out van 214", "Take out empty van 820", "Add a wagon"])
  tab.press("escape")
  expect tab.is_focused("Add a wagon") and drafted(tab) == "387 542 231 618 705 266 133 391"
  key_in(tab, ["Take out all", "Save"])
  expect tab.is_focused("Correct this train")

  key_in(tab, ["Place it: van 214"])
  expect tab.is_focused(css("#prompt")) and prompt(tab) == "It must wait. The 06:10 can't take it."
  key_in(tab, ["Leave it waiting"])
  tab_to(tab, "Select 387")
  tab.press("space")
  key_in(tab, ["Strike off those ticked", "Strike it off"])
  expect waiting(tab) == "214 542 231 618 705 266 133 391 820"
  key_in(tab, ["Put it back"])
  expect waiting(tab) == "214 387 542 231 618 705 266 133 391 820"
}

test "nothing that a person presses or types in a draft makes the page panic" {
  set_time_limit(120s)  // It takes 40 random steps, in Chromium.
  tab = open_tab("/")
  answer(tab, ["Petrol", "Leave it waiting", "Correct this train"])
  if each(false, true) { tab.click("Correct van 214") }
  tab.run_random_steps(40)
}
