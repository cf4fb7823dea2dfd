import test_tabs { BrowserTab, css, open_tab }
import ../helpers { answer, drawn_train, fuel, ore, pick_gap, poison, prompt }
import ../rules/timetable { Departure }

with test_tabs

fn steps(tab: BrowserTab) -> List<Text> { tab.texts(css(".steps li span")) }

fn reasons(tab: BrowserTab) -> List<Text> { tab.texts(css(".reasons li span:last-child")) }

test "the foreman is told where the wagon goes, and what shunting that takes" {
  tab = open_tab("/")
  answer(tab, ["Crates", "No", "No", "No", "No", "40", "Cut out", "Cinder Cross"])
  expect prompt(tab) == "Put it in gap 2." and tab.is_focused(css("#prompt"))
  expect steps(tab) == [
    "Take the engine off, and draw the first wagon forward.",
    "5 min",
    "Couple van 901 between van 214 and hopper 387.",
    "5 min",
  ]
  expect tab.is_visible("10 minutes of shunting")
}

test "a spacer comes with its reason, even one that only arises at the last stop" {
  tab = open_tab("/")
  answer(tab, poison)
  expect prompt(tab) == "Put it in gap 11, with 1 spacer ahead."
  expect reasons(tab) == [
    "Poison by food or animals. After High Tor, tank 901 (toxic) would be next to stock wagon 133 (animals).",
  ]
  expect steps(tab) == [
    "Make up tank 901 with 1 spacer ahead, all for Saltmarsh.",
    "4 min",
    "Couple them at the tail, behind empty van 820.",
    "5 min",
  ]
}

test "another permitted gap is compared with the best" {
  tab = open_tab("/")
  answer(tab, ["Long load", "No", "50", "Working", "Millbrook"])
  pick_gap(tab, 8)
  expect prompt(tab) == "Gap 8 works too." and tab.is_visible("12 minutes slower than gap 11")
  expect steps(tab) == [
    "Draw the last 3 wagons back.",
    "6 min",
    "Couple flat 901 between van 266 and stock wagon 133.",
    "5 min",
    "Warn the crew of 1 extra cut down the line, to get wagons out.",
    "6 min",
  ]
  tab.click("Back to gap 11")
  expect prompt(tab) == "Put it in gap 11."
}

test "a rejected gap names its rule, and says why spacers don't mend it" {
  tab = open_tab("/")
  answer(tab, fuel)
  pick_gap(tab, 8)
  expect prompt(tab) == "It can't go in gap 8."
  expect tab.is_visible("The spacers on hand don't mend it. The nearest miss is 1 spacer ahead:")
  expect reasons(tab) == [
    "Flammable load by a flame. After Cinder Cross, tank 901 (flammable) would be next to chilled van 618 (live flame).",
    "Train too heavy. After Cinder Cross, the wagons would weigh 373 t, and the limit for the long climb is 360 t.",
  ]
}

test "a wagon that must wait is told why, and offered the trains that can take it" {
  tab = open_tab("/")
  answer(tab, ore)
  expect prompt(tab) == "It must wait. The 06:10 can't take it."
  expect reasons(tab) == [
    "Train too heavy. That closes every gap. After Cinder Cross, the wagons would weigh 376 t, and the limit for the long climb is 360 t.",
  ]
  expect tab.texts(css(".remedy")) == [
    "Even 4 spacers wouldn't get it into this train: pick any signal to see why. There's a place for it on the 11:45 and the 19:20.",
  ]
  expect tab.count(css(".scene .late")) == 0

  tab.click("Try the 11:45 Quarry Goods")
  expect prompt(tab) == "Put it in gap 11." and tab.count(css(".scene .late")) == 1
}

test "changing an answer changes the verdict" {
  tab = open_tab("/")
  answer(tab, ore)
  pick_gap(tab, 3)
  answer(tab, ["Weight: 78 t. Change", "62"])
  expect prompt(tab) == "Put it in gap 11."
  answer(tab, ["Weight: 62 t. Change", "62.1"])
  expect prompt(tab) == "It must wait. The 06:10 can't take it."
}

test "when several rules stand in the way, each is given with the gaps that it closes" {
  tab = open_tab("/")
  answer(tab, poison + ["Weight: 38 t. Change", "58"])
  expect reasons(tab) == [
    "Poison by food or animals. That closes every gap. Take gap 1: from the start, tank 901 (toxic) would be next to van 214 (food).",
    "Loose load by danger or animals. That closes gaps 6 and 7. Take gap 6: from the start, flat 705 (may shift) would be next to tank 901 (toxic).",
    "Too near the engine. That closes gap 1. From the start, tank 901 (toxic) would be next to the engine.",
  ]
  pick_gap(tab, 11)
  tab.click("Back to why it must wait")
  expect prompt(tab) == "It must wait. The 06:10 can't take it."
}

test "spacers on both sides are described, drawn and coupled on both sides" {
  tab = open_tab("/")
  answer(tab, ["19:20 Night Market"] + poison)
  pick_gap(tab, 3)
  expect prompt(tab) == "Gap 3 works too, with 1 spacer ahead and 1 behind."
  expect tab.is_visible("20 minutes of shunting")
  expected = "625 S|631 S||901 S||508 S|141 H|147 H|207 M|853 M"
  expect drawn_train(tab) == expected
  tab.click("Couple it in gap 3")
  expect drawn_train(tab) == expected and tab.is_visible("0 spacers on hand")
}

test "an unbraked wagon at the tail is given a spacer behind it" {
  tab = open_tab("/")
  tab.click("Tools, no brakes")
  pick_gap(tab, 11)
  expect prompt(tab) == "Gap 11 works too, with 1 spacer behind."
}

test "a gap is only called as quick as the best if it is" {
  best = Trial { place: Placement { gap: 4 }, minutes: 9, breaches: [] }
  expect comparison(best, best) == "As quick as gap 5"
  expect comparison(Trial { ..best, minutes: 10 }, best) == "1 minute slower than gap 5"
}

test "a rejected gap says where it is, and tries only the spacers that the yard has" {
  tab = open_tab("/")
  answer(tab, ["19:20 Night Market", "One spacer fewer"] + poison)
  pick_gap(tab, 3)
  expect tab.texts(css(".verdict .muted")) == [
    "That's between chilled van 631 and tank 508.",
    "The spacers on hand don't mend it. The nearest miss is 1 spacer ahead:",
  ]
  tab.click("One spacer fewer")
  expect tab.texts(css(".verdict .muted"))[1] == "There's no spacer on hand to try."
}

test "a wagon of 19.5 t is a light one, and is kept from the front of the train" {
  tab = open_tab("/")
  answer(tab, ["19:20 Night Market", "Empty van", "19.5", "Cut out", "Saltmarsh"])
  expect prompt(tab) == "Put it in gap 8, with 1 spacer behind."
  pick_gap(tab, 1)
  expect reasons(tab)[0]
    == "Light wagon too far forward. From the start, empty van 901 would have 268 t behind it, and at 19.5 t it may only have 250 t."
}

test "a wagon of 19.5 t is still a light one after its weight has been reopened" {
  tab = open_tab("/")
  answer(tab, ["19:20 Night Market", "Empty van", "19.5", "Cut out", "Saltmarsh"])
  tab.click("Weight: 19.5 t. Change")
  expect tab.value("Weight in tonnes") == "19.5"
  tab.click("Next")
  expect tab.texts(css(".signal small"))[0] == "W2"
  expect prompt(tab) == "Put it in gap 8, with 1 spacer behind."
  expect tab.is_visible("9 minutes of shunting")
}

// Rounding either way, to a tonne or to any part of one, changes some of these.
const weights: List<Text> = ["10.001", "19.999", "20", "33.25", "47.5", "64.444", "89.999"]

test "however the foreman comes back to a weight, the field and the verdict have every kilogram" {
  set_time_limit(120s)  // Each run reloads the page three times.
  typed = weights[each(0..weights.size)]
  tab = open_tab("/")
  answer(tab, ["19:20 Night Market", "Empty van", typed, "Back"])
  expect tab.value("Weight in tonnes") == typed
  answer(tab, ["Next", "Working", "Millbrook"])

  detours: List<List<Text>> = [
    [],
    ["Load: Empty van. Change", "Empty van"],
    ["Couple it in gap 8", "Undo"],
  ]
  for detour in detours {
    answer(tab, detour)
    tab.click("Weight: {typed} t. Change")
    expect tab.value("Weight in tonnes") == typed
    tab.click("Next")
    expect tab.name_of(css(".scene .late")) == "Empty van 901: {typed} t for Millbrook"
    tab.reload()
  }
}

test "a wagon isn't left waiting when one spacer would get it onto another train" {
  tab = open_tab("/")
  answer(tab, ["One spacer fewer", "One spacer fewer"] + poison + ["Weight: 38 t. Change", "70"])
  expect tab.texts(css(".remedy")) == [
    "Even 4 spacers wouldn't get it into this train: pick any signal to see why. The 19:20 could take it with 1 spacer.",
  ]
  answer(tab, ["One spacer more", "Try the 19:20 Night Market"])
  expect prompt(tab) == "Put it in gap 8, with 1 spacer ahead."
}

const poison_for_high_tor: List<Text> = ["Liquid", "No", "No", "Yes", "40", "Working", "High Tor"]

test "a train that a spacer would open is named even when another has a place" {
  tab = open_tab("/")
  answer(tab, ["11:45 Quarry Goods", "One spacer fewer", "One spacer fewer"] + poison_for_high_tor)
  expect prompt(tab) == "It must wait. The 11:45 can't take it."
  expect tab.texts(css(".remedy")) == [
    "It could go with 1 spacer, but the yard has 0 on hand. There's a place for it on the 06:10. The 19:20 could take it with 1 spacer.",
  ]
}

// What the page says about one train, with so many spacers on the siding.
data Told { departure: Departure, on_hand: Int, must_wait: Bool, remedy: Text }

fn try_every_train_and_siding(tab: BrowserTab) -> List<Told> {
  var told = List<Told>()
  answer(tab, ["One spacer fewer", "One spacer fewer"])
  for on_hand in 0..=4 {
    if on_hand > 0 { tab.click("One spacer more") }
    for departure in Departure.all {
      tab.click("{departure.time} {departure.title}")
      must_wait = prompt(tab).starts_with("It must wait.")
      told.push(Told { departure, on_hand, must_wait, remedy: tab.texts(css(".remedy")).join("") })
    }
  }

  told
}

const hard_to_place: List<List<Text>> = [
  poison,
  poison_for_high_tor,
  ore,
  ["Liquid", "No", "No", "Yes", "70", "Working", "Saltmarsh"],
  ["Crates", "Yes", "No", "No", "No", "30", "Working", "Saltmarsh"],
  ["Crates", "No", "No", "No", "No", "48", "Cut out", "Saltmarsh"],
  ["Crates", "No", "No", "No", "No", "90", "Cut out", "Saltmarsh"],
]

test "a waiting wagon is told of just the trains and the spacers that turn out to work" {
  set_time_limit(120s)  // Each run tries every train with every count of spacers.
  tab = open_tab("/")
  answer(tab, hard_to_place[each(0..hard_to_place.size)])
  told = try_every_train_and_siding(tab)
  expect told.any(it => it.must_wait)

  for waiting in told.filter(it => it.must_wait) {
    expect waiting.remedy.contains("No other train")
      == told.all(it => it.departure == waiting.departure or it.must_wait)
    for train in Departure.all {
      is_this_train = train == waiting.departure
      opening = told.first_where(it => it.departure == train and not it.must_wait)
      mention: Text = if is_this_train { "It could go" } else { train.time }
      expect waiting.remedy.contains(mention) == (opening is not none)

      needed = opening?.on_hand else continue
      offer: Text = if is_this_train { mention } else { "The {train.time} could take it" }
      expect waiting.remedy.contains("{offer} with {needed} spacer") == (needed > waiting.on_hand)
    }
  }
}

test "a wagon that its spacer would make too heavy is told so, with no signal pressed" {
  tab = open_tab("/")
  answer(tab, ["Weedkiller", "Weight: 38 t. Change", "45"])
  expect prompt(tab) == "It must wait. The 06:10 can't take it."
  expect tab.texts(css(".reasons .rule-code")) == ["S4", "S5", "S1"]
  expect tab.texts(css(".hidden-limit")) == [
    "The spacers on hand would open a gap but for the train's weight. With 1 spacer it would break W1 after Cinder Cross, at 363 t of 360.",
  ]

  // It's only said of spacers that the yard has.
  answer(tab, ["One spacer fewer", "One spacer fewer"])
  expect tab.count(css(".hidden-limit")) == 0
}
