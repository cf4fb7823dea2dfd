import test_tabs { BrowserTab, css, open_tab, role, wait }
import ../helpers { answer, booked, drawn_train, fuel, pick_gap, poison }
import ../rules/timetable { Departure }
import ../rules/wagon { Wagon }

with test_tabs

test "each gap's signal gives its minutes, or a rule that it breaks" {
  tab = open_tab("/")
  expect tab.count(css("button.signal")) == 0
  answer(tab, fuel)

  // Gap 8 is safe in the yard, but the tank meets the chilled van's motor after Cinder Cross.
  expect tab.texts(css(".signal small"))
    == ["S1", "10 min", "12 min", "14 min", "S3", "S3", "S5", "S3", "9 min", "7 min", "5 min"]
  expect tab.texts(css(".signal.clear .lamp")) == ["2", "3", "4", "9", "10", "11"]
  expect tab.texts(css(".signal.stop .lamp")) == ["1", "5", "6", "7", "8"]
  expect tab.texts(css(".signal:has(svg) .lamp")) == ["11"]
}

test "the wagon is drawn in the best gap with its spacer, and then in whichever is picked" {
  tab = open_tab("/")
  answer(tab, poison)
  expect tab.texts(css(".signal.caution .lamp")) == ["9", "10", "11"]
  expect drawn_train(tab) == "{booked}||901 S"
  expect tab.count(css(".scene .culprit")) == 0

  pick_gap(tab, 2)
  expect drawn_train(tab) == booked.replace("214 S", "214 S|901 S")
  expect tab.texts(css(".scene .culprit")) == ["901 S"]
}

test "a picked gap is forgotten on another train, which may not have it" {
  tab = open_tab("/")
  answer(tab, fuel)
  pick_gap(tab, 10)
  tab.click("19:20 Night Market")
  expect tab.texts(css(".signal[aria-pressed=true] .lamp")) == ["8"]
}

test "each wagon has its stop's paint, and a placard for each thing that restricts it" {
  tab = open_tab("/")
  expect tab.texts(css(".scene .to-high_tor")) == ["542 H", "231 H", "391 H"]
  expect tab.texts(css(".scene .wagon:has(.is-food)")) == ["214 S", "618 S"]
  expect tab.texts(css(".scene .wagon:has(.is-flame)")) == ["618 S"]
  expect tab.texts(css(".scene .wagon:has(.is-faulty)")) == ["266 C", "391 H"]
}

test "a signal is read out with the first rule that it breaks, or with its spacers" {
  tab = open_tab("/")
  answer(tab, poison)

  // Gap 1 breaks S4 too, which comes later in the rulebook.
  expect tab.is_visible("Gap 1: breaks S1, too near the engine")
  expect tab.is_visible("Gap 10: permitted with 1 spacer ahead, 11 minutes")
}

// The planner is proved, so this is about what the page passes to it and does with its answer.
test "on every train, the signals and the table give the planner's verdict on the wagon described" {
  set_time_limit(120s)  // It reads fifteen verdicts in full.
  arrivals: List<(Text, Wagon)> = [
    (
      "Petrol",
      Wagon { number: 901, kind: :tank, tonnes: 55, stop: :high_tor, marks: [:flammable] },
    ),
    (
      "Weedkiller",
      Wagon { number: 901, kind: :tank, tonnes: 38, stop: :saltmarsh, marks: [:toxic] },
    ),
    (
      "Tools, no brakes",
      Wagon { number: 901, kind: :van, tonnes: 40, stop: :cinder_cross, brakes: :cut_out },
    ),
    (
      "Blasting charges",
      Wagon { number: 901, kind: :van, tonnes: 30, stop: :saltmarsh, marks: [:explosive] },
    ),
    ("Iron ore", Wagon { number: 901, kind: :hopper, tonnes: 78, stop: :high_tor }),
  ]
  tab = open_tab("/")
  for (title, late) in arrivals {
    tab.click(title)
    for departure in Departure.all {
      tab.click("{departure.time} {departure.title}")
      plan = planner.plan(timetable.booked_wagons(departure), late, 2)
      codes =
        plan.gaps.filter_map(trial => trial.breaches.first().map(it => "{it.fault.rule.code}"))
      minutes = plan.gaps.filter(trial => trial.is_permitted()).map(trial => "{trial.minutes} min")
      expect tab.texts(css(".signal.stop small")) == codes
      expect tab.texts(css(".gap-list .rule-code")) == codes
      expect tab.texts(css(".signal:is(.clear, .caution) small")) == minutes
      expect tab.texts(css(".gap-list tr:has(.permitted) td:last-child")) == minutes
      expect tab.texts(css(".signal:has(svg) .lamp")).first()
        == plan.best.map(best => "{best.place.gap + 1}")
    }

    tab.click("Start over")
  }
}

// Presses Tab from the masthead on, and returns each tooltip that appears.
fn tips_by_keyboard(tab: BrowserTab, presses: Int) -> List<Text> {
  var tips = List<Text>()
  tab.focus("Rulebook")
  for _ in 0..presses {
    tab.press("tab")
    wait(400ms)
    tips.append(tab.texts(role(:tooltip)))
  }

  tips
}

test "a wagon's weight can be read with the keyboard" {
  expect tips_by_keyboard(open_tab("/"), 3).has("Van 214: 42 t for Saltmarsh, food")
}

test "every tooltip that the pointer can find, the keyboard can find too" {
  tab = open_tab("/")
  answer(tab, ["19:20 Night Market", "Weedkiller"])
  tips = tips_by_keyboard(tab, 30)
  others = tips.map(tip => ":not([data-tip='{tip}'])").join("")
  expect tab.count(css("[data-tip]")) > 0 and tab.count(css("[data-tip]{others}")) == 0
}
