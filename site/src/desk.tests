import json
import test_tabs { BrowserTab, css, open_tab, role, wait }
import ./helpers {
  answer, booked, coupled_train, drawn_train, fuel, offer, pick_gap, poison, prompt, saved_text,
  waiting, waybill_lines,
}

with test_tabs

fn counts(tab: BrowserTab) -> List<Text> {
  tab.texts(css(".ledger .count, .ledger li span:last-child, .ledger output"))
}

// Takes the steps in another browser, and saves the yard that they leave before `tab` has heard of
// it, as happens when two tabs act at the same moment.
fn change_unheard(tab: BrowserTab, steps: [Text]) {
  other = open_tab("/", browser: "other")
  answer(other, steps)
  saved = saved_text(other)
  tab.store(:unsent, "yard", saved, is_heard: false)
}

test "a coupled wagon and its spacer join the count, and are still there after a reload" {
  tab = open_tab("/")
  answer(tab, poison)
  expect counts(tab)[0] == "10 wagons coupled"
  tab.double_click("Couple it in gap 11")
  expect prompt(tab) == "A wagon has come in late. What's it carrying?"

  tab.reload()
  expect drawn_train(tab) == "{booked}||901 S"
  expect counts(tab) == [
    "12 wagons coupled", "1 for Millbrook", "3 for Cinder Cross", "3 for High Tor",
    "5 for Saltmarsh", "1 spacer on hand",
  ]
}

test "the next wagon is planned for the train as it now stands" {
  tab = open_tab("/")
  answer(tab, fuel)
  pick_gap(tab, 3)
  tab.click("Couple it in gap 3")
  expect drawn_train(tab) == booked.replace("387 C", "387 C|901 H")

  answer(tab, fuel)
  expect tab.texts(css(".waybill h2")) == ["Waybill · wagon 902"]
  expect prompt(tab) == "It must wait. The 06:10 can't take it."
}

test "Undo takes the wagon out again, and brings back its waybill and its spacer" {
  tab = open_tab("/")
  answer(tab, poison + ["Couple it in gap 11", "19:20 Night Market", "Undo"])
  expect prompt(tab) == "Put it in gap 11, with 1 spacer ahead."
  expect counts(tab)[0] == "10 wagons coupled" and tab.is_visible("2 spacers on hand")
}

test "Undo takes out only the last coupling" {
  set_time_limit(120s)
  tab = open_tab("/")
  answer(tab, ["Petrol", "Couple it in gap 11"])
  wait(11s)
  answer(tab, ["Tools, no brakes", "Couple it in gap 2", "Undo"])
  expect counts(tab)[0] == "11 wagons coupled"
  expect coupled_train(tab) == "{booked}|901 H"
  expect tab.texts(css(".waybill h2")) == ["Waybill · wagon 902"]
  expect prompt(tab) == "Put it in gap 2."
}

fn stored_yard(tab: BrowserTab) -> Yard {
  saved = tab.stored(:unsent, "yard") else return Yard()
  json.try_decode<Yard>(saved) else panic("the saved yard can't be read")
}

// In any order, these use every train, one of them twice, and both take spacers and bring them.
const jobs: List<List<Text>> = [
  ["06:10 Early Mixed", "Petrol"],
  ["19:20 Night Market", "Weedkiller"],
  ["11:45 Quarry Goods", "One spacer more", "Iron ore"],
  ["06:10 Early Mixed", "Tools, no brakes"],
]

test "whatever the shift has seen, Undo leaves the yard as it was before that one coupling" {
  set_time_limit(120s)
  first = each(0..jobs.size)
  tab = open_tab("/")
  for job in jobs[first..] + jobs[..first] {
    answer(tab, job)
    (before, verdict) = (stored_yard(tab), prompt(tab))
    tab.click(css(".verdict .primary"))
    expect stored_yard(tab) != before
    tab.click("Undo")
    expect stored_yard(tab) == before and prompt(tab) == verdict

    // This time it stays, for the later ones to be undone around it.
    tab.click(css(".verdict .primary"))
    tab.click("Dismiss")
  }
}

test "Undo doesn't erase a wagon that another tab has coupled since" {
  (first, second) = (open_tab("/"), open_tab("/"))
  answer(second, ["Empty van", "16", "Working", "Millbrook"])
  answer(first, fuel + ["Couple it in gap 11"])
  second.click("Couple it in gap 11")
  first.click("Undo")
  expect first.is_visible("That can't be undone, since the yard has changed.")
  for tab in [first, second] { expect drawn_train(tab) == "{booked}|902 M|901 H" }
}

test "a wagon waits for a spacer, and goes once the siding has one" {
  tab = open_tab("/")
  answer(tab, ["One spacer fewer", "One spacer fewer"] + poison)
  expect tab.is_disabled("One spacer fewer")
  expect tab.has_text(css(".remedy"), "It could go with 1 spacer, but the yard has 0 on hand.")
  expect tab.has_text(css(".remedy"), "The 19:20 could take it with 1 spacer.")
  tab.click("One spacer more")
  expect prompt(tab) == "Put it in gap 11, with 1 spacer ahead."
}

test "after a reload, the verdict is still about the same train" {
  tab = open_tab("/")
  answer(tab, ["19:20 Night Market"] + fuel)
  tab.reload()
  expect prompt(tab) == "Put it in gap 8, with 1 spacer ahead."
}

test "a new shift asks before it puts the trains back" {
  tab = open_tab("/")
  expect tab.is_disabled("New shift")
  answer(tab, fuel + ["Couple it in gap 11", "New shift"])
  tab.press("escape")
  expect drawn_train(tab) == "{booked}|901 H"
  answer(tab, ["New shift", "Start it"])
  expect drawn_train(tab) == booked
}

test "a saved train that breaks a rule is never shown" {
  tab = open_tab("/")
  answer(tab, poison + ["Couple it in gap 11"])
  saved = saved_text(tab)
  tab.store(:unsent, "yard", saved.replace(`"toxic"`, `"toxic","explosive"`))
  tab.reload()
  expect drawn_train(tab) == booked
}

test "a wagon can still be coupled when the browser's storage is full" {
  tab = open_tab("/")
  tab.set_storage_full(true)
  answer(tab, fuel + ["Couple it in gap 11"])
  expect drawn_train(tab) == "{booked}|901 H"
}

test "a picked gap is forgotten when another tab changes the train, since the numbers have moved" {
  (first, second) = (open_tab("/"), open_tab("/"))
  second.click("Petrol")
  pick_gap(second, 3)
  answer(first, ["Tools, no brakes", "Couple it in gap 2"])
  expect prompt(second) == "Put it in gap 12."
}

test "a wagon isn't coupled into a gap that another tab has just moved" {
  tab = open_tab("/")
  answer(tab, fuel)
  pick_gap(tab, 3)
  expect tab.is_visible("Couple tank 901 between hopper 387 and tank 542.")

  // Gap 3 is still permitted after this, but it's on the other side of hopper 387.
  change_unheard(tab, ["Tools, no brakes", "Couple it in gap 2"])
  tab.click("Couple it in gap 3")
  expect tab.is_visible("The yard has just changed. Look at the gaps again.")
  expect counts(tab)[0] == "11 wagons coupled" and prompt(tab) == "Put it in gap 12."

  pick_gap(tab, 4)
  tab.click("Couple it in gap 4")
  expect drawn_train(tab) == booked.replace("387 C", "901 C|387 C|902 H")
}

test "a wagon doesn't take the number that another tab has just used on another train" {
  tab = open_tab("/")
  answer(tab, fuel)
  change_unheard(tab, ["11:45 Quarry Goods", "Iron ore", "Couple it in gap 11"])
  tab.click("Couple it in gap 11")
  expect counts(tab)[0] == "10 wagons coupled"
  tab.click("Couple it in gap 11")
  expect drawn_train(tab) == "{booked}|902 H"
}

test "a wagon isn't left waiting under the number that another tab has just used" {
  tab = open_tab("/")
  answer(tab, fuel)
  change_unheard(tab, ["Iron ore", "Leave it waiting"])
  tab.click("Leave it waiting")
  expect tab.is_visible("The yard has just changed. Look at the waybill again.")
  tab.click("Leave it waiting")
  expect waiting(tab) == "901 902"
}

test "a waybill doesn't wipe out a mark that this tab hasn't heard of yet" {
  set_time_limit(120s)
  tab = open_tab("/")
  answer(tab, ["Petrol", "Leave it waiting", "Place it: tank 901"])
  marked = saved_text(tab).replace(`["flammable"]}}`, `["explosive","flammable"]}}`)
  tab.store(:unsent, "yard", marked, is_heard: false)
  tab.click(each("Couple it in gap 11", "Leave it waiting"))
  expect saved_text(tab) == marked
  expect prompt(tab) == "It can't be coupled or left waiting."
  expect tab.texts(css(".waiting-list td[data-label=Marks]")) == ["explosive, flammable"]
}

test "a draft isn't saved over a coupling that this tab hasn't heard of yet" {
  tab = open_tab("/")
  answer(tab, ["Correct this train", "Take out empty van 820"])
  change_unheard(tab, ["Petrol", "Couple it in gap 11"])
  tab.click("Save")
  expect tab.has_text(css(".toast"), "The 06:10 has changed since it was opened")
  expect drawn_train(tab) == "{booked}|901 H" and waiting(tab) == ""
}

test "only the wagons that the offer named are put back, if another tab has just replaced it" {
  tab = open_tab("/")
  steps: List<Text> = ["Petrol", "Leave it waiting", "Iron ore", "Leave it waiting"]
  answer(tab, steps + ["Strike off tank 901", "Strike it off"])
  change_unheard(tab, steps + ["Strike off hopper 902", "Strike it off"])
  tab.click("Put it back")
  expect tab.is_visible("The yard has just changed. Look at the waiting list again.")
  expect waiting(tab) == "901" and offer(tab) == ["Hopper 902 was struck off.", "Put it back"]
}

test "Undo keeps the offer and its wagon's turn, and doesn't erase a putting back" {
  tab = open_tab("/")
  answer(tab, ["Petrol", "Leave it waiting", "Iron ore", "Leave it waiting"])
  answer(tab, [
    "Strike off hopper 902",
    "Strike it off",
    "Place it: tank 901",
    "Couple it in gap 11",
  ])
  if each(false, true) {
    answer(tab, ["Undo", "Put it back"])
    expect waiting(tab) == "901 902"
    expect coupled_train(tab) == booked
  } else {
    answer(tab, ["Put it back", "Undo"])
    expect tab.is_visible("That can't be undone, since the yard has changed.")
    expect waiting(tab) == "902" and drawn_train(tab) == "{booked}|901 H"
  }
}

test "a yard that was saved before wagons could be put back opens with no offer" {
  tab = open_tab("/")
  van = `{"stet_version":2,"number":N,"kind":"van","tonnes":42.000,"stop":"high_tor","brakes":"weak","marks":[]}`
  entries = [7, 5].map(number => "\{\"id\":\"{number}\",\"wagon\":{van.replace("N", "{number}")}\}")
  trains = `"morning":{"wagons":[]},"noon":{"wagons":[]},"evening":{"wagons":[]}`
  tab.store(:local, "yard", "\{{trains},\"spacers\":1,\"waiting\":[{entries.join(",")}]\}")
  tab.reload()
  expect waiting(tab) == "7 5" and offer(tab) == []
  answer(tab, ["Strike off van 7", "Strike it off", "Put it back"])
  expect waiting(tab) == "7 5"
}

test "Undo doesn't erase a change that this tab hasn't heard of yet" {
  tab = open_tab("/")
  answer(tab, fuel + ["Couple it in gap 11"])
  change_unheard(tab, fuel + ["Couple it in gap 11", "One spacer more"])
  tab.click("Undo")
  expect tab.is_visible("That can't be undone, since the yard has changed.")
  expect drawn_train(tab) == "{booked}|901 H" and tab.is_visible("3 spacers on hand")
}

test "the wagon stays coupled when the offer of Undo runs out" {
  tab = open_tab("/")
  answer(tab, fuel + ["Couple it in gap 11"])
  expect tab.is_visible("Undo") and tab.is_visible("Tank 901 is coupled into the 06:10.")
  wait(11s)
  expect not tab.is_visible("Undo") and drawn_train(tab) == "{booked}|901 H"
}

test "one spacer more doesn't bring back the one that another tab has just used" {
  tab = open_tab("/")
  change_unheard(tab, poison + ["Couple it in gap 11"])
  tab.click("One spacer more")
  expect counts(tab)[0] == "12 wagons coupled" and tab.is_visible("2 spacers on hand")
}

test "a new shift forgets a picked gap, which the booked train may not have" {
  tab = open_tab("/")
  answer(tab, fuel + ["Couple it in gap 11", "Empty van", "16", "Working", "Millbrook"])
  pick_gap(tab, 12)
  answer(tab, ["New shift", "Start it"])
  expect prompt(tab) == "Put it in gap 11."
}

test "a new shift can be started from any train, and puts the spacers back too" {
  tab = open_tab("/")
  answer(tab, poison + ["Couple it in gap 11", "19:20 Night Market", "New shift", "Start it"])
  expect tab.is_visible("2 spacers on hand") and tab.is_disabled("New shift")
  tab.click("06:10 Early Mixed")
  expect drawn_train(tab) == booked
}

test "each tab keeps its own train and its own interview" {
  (first, second) = (open_tab("/"), open_tab("/"))
  answer(second, ["19:20 Night Market", "Liquid"])
  first.reload()
  expect drawn_train(first) == booked
  expect prompt(first) == "A wagon has come in late. What's it carrying?"
}

test "pressing a signal leaves a question that was reopened, and keeps its answer" {
  tab = open_tab("/")
  answer(tab, fuel + ["Weight: 55 t. Change"])
  pick_gap(tab, 3)
  expect prompt(tab) == "Gap 3 works too." and tab.is_visible("Weight: 55 t. Change")
}

test "a second wagon joins the first when neither could be saved" {
  tab = open_tab("/")
  tab.set_storage_full(true)
  answer(tab, fuel + ["Couple it in gap 11", "Empty van", "16", "Working", "Millbrook"])
  tab.click("Couple it in gap 11")
  expect drawn_train(tab) == "{booked}|902 M|901 H"
}

test "a yard and a waybill that were saved in whole tonnes are still read" {
  tab = open_tab("/")
  van = `{"number":901,"kind":"van","tonnes":42,"stop":"high_tor","brakes":"weak","marks":["food"]}`
  hopper =
    `{"number":387,"kind":"hopper","tonnes":74,"stop":"saltmarsh","brakes":"working","marks":[]}`
  trains = `"morning":{"wagons":[VAN,HOPPER]},"noon":{"wagons":[]},"evening":{"wagons":[]}`
  tab.store(
    :local,
    "yard",
    "\{{trains.replace("VAN", van).replace("HOPPER", hopper)},\"spacers\":1\}",
  )
  tab.store(
    :session,
    "answers",
    `{"load":"long","replies":[["slides","yes"]],"tonnes":38,"brakes":"weak","stop":"millbrook"}`,
  )
  tab.reload()
  expect tab.is_visible(role(:img, "Van 901: 42 t for High Tor, food, brakes weak"))
  expect waybill_lines(tab) == ["Long load", "Yes", "38 t", "Weak", "Millbrook"]

  // Once it's saved again, the old wagons and a new one's kilograms are all kept.
  answer(tab, ["Weight: 38 t. Change", "38.25", "Couple it in gap 3"])
  tab.reload()
  expect drawn_train(tab) == "901 H|387 S|902 M"
  expect tab.texts(css(".leg-millbrook dd"))[1] == "154.25 of 720 t"
}

test "a saved waybill that doesn't say whether it could explode is asked, and no wagon is re-marked" {
  tab = open_tab("/")
  answer(tab, ["Petrol", "Couple it in gap 11", "19:20 Night Market"])
  saved: List<(Text, Text)> = [
    (
      `"load":"bulk","replies":[["burns","no"],["poisons","no"],["is_food","no"]]`,
      "Could any of it explode?",
    ),
    (`"load":"liquid","replies":[["burns","no"],["poisons","yes"]]`, "Could any of it explode?"),
    (
      `"load":"empty_tank","replies":[["unwashed","yes"],["burns","no"],["poisons","no"]]`,
      "Was its last load explosive?",
    ),
  ]
  for (load, question) in saved {
    rest = `"tonnes":30.000,"brakes":"working","stop":"saltmarsh"`
    tab.store(:session, "answers", "\{\"stet_version\":2,{load},{rest}\}")
    tab.reload()
    expect prompt(tab) == question and tab.count(css("button.signal")) == 0
    tab.click("Yes")
    expect prompt(tab) == "Put it in gap 8, with 2 spacers ahead."
  }

  expect tab.is_visible(role(:img, "Empty tank 853: 18 t for Millbrook, flammable"))
  tab.click("06:10 Early Mixed")
  expect tab.is_visible(role(:img, "Tank 901: 55 t for High Tor, flammable"))
}

test "Undo asks before it replaces the next wagon's waybill" {
  tab = open_tab("/")
  answer(tab, fuel + ["Couple it in gap 11", "Crates", "Yes", "Undo"])
  expect waybill_lines(tab) == ["Crates", "Yes"] and tab.is_visible("Take tank 901 out again?")
  tab.click("Take it out")
  expect tab.is_focused(css("#prompt"))
  expect prompt(tab) == "Put it in gap 11." and counts(tab)[0] == "10 wagons coupled"
  expect waybill_lines(tab) == ["Liquid", "No", "Yes", "No", "No", "55 t", "Working", "High Tor"]
}

test "an Undo that's declined, or overtaken while it asks, leaves the wagon and the waybill alone" {
  tab = open_tab("/")
  answer(tab, fuel + ["Couple it in gap 11", "Crates", "Undo"])
  if each(false, true) {
    open_tab("/").click("One spacer more")
    tab.click("Take it out")
    expect tab.is_visible("That can't be undone, since the yard has changed.")
  } else {
    tab.click("Cancel")
  }

  expect drawn_train(tab) == "{booked}|901 H" and waybill_lines(tab) == ["Crates"]
}

// Each of these is about the yard or the view, and not about the wagon that's being described.
const errands: List<List<Text>> = [
  ["Undo"],
  ["19:20 Night Market"],
  ["One spacer more"],
  ["One spacer more", "Undo"],
  ["New shift", "Start it"],
  ["Rulebook", "Close"],
]

test "nothing that's done to the yard costs an answer, unless the foreman agrees" {
  set_time_limit(120s)
  tab = open_tab("/")
  answer(tab, ["Petrol", "Couple it in gap 11"] + poison[..each(1, 4, poison.size)])
  begun = waybill_lines(tab)
  answer(tab, errands[each(0..errands.size)])
  tab.press("escape")
  expect waybill_lines(tab) == begun
  tab.reload()
  expect waybill_lines(tab) == begun and not begun.is_empty()
}

const warning = "The saved yard couldn't be read, so wagons may be missing from these trains."

test "the foreman is warned when the saved yard is cut short, until the yard is next saved" {
  tab = open_tab("/")
  answer(tab, fuel + ["Couple it in gap 11"])
  saved = saved_text(tab)
  tab.store(:unsent, "yard", saved[..200])
  tab.reload()
  expect drawn_train(tab) == booked and tab.has_text(css("main"), warning)

  answer(tab, fuel + ["Couple it in gap 11"])
  expect not tab.has_text(css("main"), warning)
  expect tab.stored(:unsent, "yard.unread") == saved[..200]
}

test "whatever has happened to the saved yard, its wagons are shown or the foreman is warned" {
  set_time_limit(120s)
  tab = open_tab("/")
  answer(tab, ["Weedkiller", "Couple it in gap 11"])
  saved = saved_text(tab)
  damaged: List<Text> = [
    "",
    "null",
    saved[..saved.size - 1],
    saved.replace(`"evening"`, `"night"`),
    saved.replace(`"hopper"`, `"gondola"`),
    saved.replace(`"toxic"`, `"toxic","explosive"`),
    saved.replace(`"tonnes":16`, `"tonnes":9`),
    saved.replace(`"spacers":1`, `"spacers":5`),
    saved.replace(`"stet_version":2`, `"stet_version":3`),
  ]
  sound: List<Text> = [saved.replace(`"spacers":1`, `"spacers":1,"foreman":"Ada"`), saved]

  // An open tab warns too, since the yard that it goes on showing may be out of date.
  for version in damaged + sound {
    tab.store(:unsent, "yard", version)
    expect tab.has_text(css("main"), warning) == damaged.has(version)
    tab.reload()
    expect tab.has_text(css("main"), warning) == damaged.has(version)
    expect drawn_train(tab) == if damaged.has(version) { booked } else { "{booked}||901 S" }
  }
}
