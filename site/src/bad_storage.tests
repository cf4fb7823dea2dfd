// The browser's storage is full, or the yard that's in it is damaged.
import test_tabs { css, open_tab }
import ./helpers { answer, booked, drawn_train, fuel, poison, saved_text }

with test_tabs

test "a wagon can still be coupled when the browser's storage is full" {
  tab = open_tab("/")
  tab.set_storage_full(true)
  answer(tab, fuel + ["Couple it in gap 11"])
  expect drawn_train(tab) == "{booked}|901 H"
}

test "a second wagon joins the first when neither could be saved" {
  tab = open_tab("/")
  tab.set_storage_full(true)
  answer(tab, fuel + ["Couple it in gap 11", "Empty van", "16", "Working", "Millbrook"])
  tab.click("Couple it in gap 11")
  expect drawn_train(tab) == "{booked}|902 M|901 H"
}

test "a saved train that breaks a rule is never shown" {
  tab = open_tab("/")
  answer(tab, poison + ["Couple it in gap 11"])
  saved = saved_text(tab)
  tab.store(:unsent, "yard", saved.replace(`"toxic"`, `"toxic","explosive"`))
  tab.reload()
  expect drawn_train(tab) == booked
}

const warning = "The saved yard couldn't be read, so wagons may be missing from these trains."

test "the foreman is warned when the saved yard is cut short, until the yard is next saved" {
  tab = open_tab("/")
  answer(tab, fuel + ["Couple it in gap 11"])
  saved = saved_text(tab)
  tab.store(:unsent, "yard", saved[..200])
  tab.reload()
  expect drawn_train(tab) == booked and tab.has_text(css("main"), warning)

  answer(tab, fuel + ["Couple it in gap 11"])
  expect not tab.has_text(css("main"), warning)
  expect tab.stored(:unsent, "yard.unread") == saved[..200]
}

test "whatever has happened to the saved yard, its wagons are shown or the foreman is warned" {
  set_time_limit(120s)  // It reloads the page for each kind of damage.
  tab = open_tab("/")
  answer(tab, ["Weedkiller", "Couple it in gap 11"])
  saved = saved_text(tab)
  damaged: List<Text> = [
    "",
    "null",
    saved[..saved.size - 1],
    saved.replace(`"evening"`, `"night"`),
    saved.replace(`"hopper"`, `"gondola"`),
    saved.replace(`"toxic"`, `"toxic","explosive"`),
    saved.replace(`"tonnes":16`, `"tonnes":9`),
    saved.replace(`"spacers":1`, `"spacers":5`),
    saved.replace(`"stet_version":2`, `"stet_version":3`),
  ]
  sound: List<Text> = [saved.replace(`"spacers":1`, `"spacers":1,"foreman":"Ada"`), saved]

  // An open tab warns too, since the yard that it goes on showing may be out of date.
  for version in damaged + sound {
    tab.store(:unsent, "yard", version)
    expect tab.has_text(css("main"), warning) == damaged.has(version)
    tab.reload()
    expect tab.has_text(css("main"), warning) == damaged.has(version)
    expect drawn_train(tab) == if damaged.has(version) { booked } else { "{booked}||901 S" }
  }
}

test "the foreman is warned of a saved yard whose struck wagon has no turn in the list" {
  tab = open_tab("/")
  answer(tab, ["Petrol", "Leave it waiting", "Strike off tank 901", "Strike it off"])
  tab.store(:unsent, "yard", saved_text(tab).replace(`"ahead":0`, `"ahead":1`))
  tab.reload()
  expect tab.has_text(css("main"), warning) and not tab.is_visible("Put it back")
}
