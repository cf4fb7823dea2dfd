// What a browser saved in an older format still opens.
import test_tabs { css, open_tab, role }
import ./helpers { answer, drawn_train, offer, prompt, waiting, waybill_lines }

with test_tabs

test "a yard and a waybill that were saved in whole tonnes are still read" {
  tab = open_tab("/")
  van = `{"number":901,"kind":"van","tonnes":42,"stop":"high_tor","brakes":"weak","marks":["food"]}`
  hopper =
    `{"number":387,"kind":"hopper","tonnes":74,"stop":"saltmarsh","brakes":"working","marks":[]}`
  trains = `"morning":{"wagons":[VAN,HOPPER]},"noon":{"wagons":[]},"evening":{"wagons":[]}`
  tab.store(
    :local,
    "yard",
    "\{{trains.replace("VAN", van).replace("HOPPER", hopper)},\"spacers\":1\}",
  )
  tab.store(
    :session,
    "answers",
    `{"load":"long","replies":[["slides","yes"]],"tonnes":38,"brakes":"weak","stop":"millbrook"}`,
  )
  tab.reload()
  expect tab.is_visible(role(:img, "Van 901: 42 t for High Tor, food, brakes weak"))
  expect waybill_lines(tab) == ["Long load", "Yes", "38 t", "Weak", "Millbrook"]

  // Once it's saved again, the old wagons and a new one's kilograms are all kept.
  answer(tab, ["Weight: 38 t. Change", "38.25", "Couple it in gap 3"])
  tab.reload()
  expect drawn_train(tab) == "901 H|387 S|902 M"
  expect tab.texts(css(".leg-millbrook dd"))[1] == "154.25 of 720 t"
}

test "a saved waybill that doesn't say whether it could explode is asked, and no wagon is re-marked" {
  tab = open_tab("/")
  answer(tab, ["Petrol", "Couple it in gap 11", "19:20 Night Market"])
  saved: List<(Text, Text)> = [
    (
      `"load":"bulk","replies":[["burns","no"],["poisons","no"],["is_food","no"]]`,
      "Could any of it explode?",
    ),
    (`"load":"liquid","replies":[["burns","no"],["poisons","yes"]]`, "Could any of it explode?"),
    (
      `"load":"empty_tank","replies":[["unwashed","yes"],["burns","no"],["poisons","no"]]`,
      "Was its last load explosive?",
    ),
  ]
  for (load, question) in saved {
    rest = `"tonnes":30.000,"brakes":"working","stop":"saltmarsh"`
    tab.store(:session, "answers", "\{\"stet_version\":2,{load},{rest}\}")
    tab.reload()
    expect prompt(tab) == question and tab.count(css("button.signal")) == 0
    tab.click("Yes")
    expect prompt(tab) == "Put it in gap 8, with 2 spacers ahead."
  }

  expect tab.is_visible(role(:img, "Empty tank 853: 18 t for Millbrook, flammable"))
  tab.click("06:10 Early Mixed")
  expect tab.is_visible(role(:img, "Tank 901: 55 t for High Tor, flammable"))
}

test "a yard that was saved before wagons could be put back opens with no offer" {
  tab = open_tab("/")
  van = `{"stet_version":2,"number":N,"kind":"van","tonnes":42.000,"stop":"high_tor","brakes":"weak","marks":[]}`
  entries = [7, 5].map(number => "\{\"id\":\"{number}\",\"wagon\":{van.replace("N", "{number}")}\}")
  trains = `"morning":{"wagons":[]},"noon":{"wagons":[]},"evening":{"wagons":[]}`
  tab.store(:local, "yard", "\{{trains},\"spacers\":1,\"waiting\":[{entries.join(",")}]\}")
  tab.reload()
  expect waiting(tab) == "7 5" and offer(tab) == []
  answer(tab, ["Strike off van 7", "Strike it off", "Put it back"])
  expect waiting(tab) == "7 5"
}

test "a saved waybill of a placed wagon still knows its entry, and takes it off the list" {
  tab = open_tab("/")
  van = `{"stet_version":2,"number":7,"kind":"empty_van","tonnes":20.000,"stop":"millbrook"}`
  entry = "\{\"id\":\"first\",\"wagon\":{van}\}"
  trains = `"morning":{"wagons":[]},"noon":{"wagons":[]},"evening":{"wagons":[]}`
  answers = `{"stet_version":2,"load":"empty_van","replies":[],"tonnes":20.000,"brakes":"working","stop":"millbrook","number":7}`
  tab.store(:unsent, "yard", "\{{trains},\"spacers\":1,\"waiting\":[{entry}]\}")
  tab.store(:session, "answers", "\{\"stet_version\":3,\"answers\":{answers},\"entry\":{entry}\}")
  tab.reload()
  expect waiting(tab) == "7"
  tab.click("Couple it in gap 1")
  expect waiting(tab) == "" and drawn_train(tab) == "7 M"
}
