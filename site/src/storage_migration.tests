import test_tabs { BrowserTab, css, open_blank_tab, open_tab }
import ./helpers { answer, drawn_train, saved_text, waiting }

with test_tabs

// Older versions saved the same text as the current one does, in another place.
fn old_yard() -> Text {
  other = open_tab("/", browser: "other")
  answer(other, ["Iron ore", "Leave it waiting", "Petrol", "Couple it in gap 11"])
  saved_text(other)
}

fn open_with(saved: Str, is_full: Bool = false) -> BrowserTab {
  tab = open_blank_tab()
  tab.store(:local, "yard", saved)
  tab.set_storage_full(is_full)
  tab.visit("/")
  tab
}

test "an older version's yard opens, and doesn't come back after a new shift" {
  set_time_limit(120s)  // It loads the page several times, in two browsers.
  tab = open_with(old_yard())
  for _ in 0..2 {
    expect drawn_train(tab).ends_with("820 M|902 H") and waiting(tab) == "901"
    expect tab.is_visible("11 wagons coupled")
    tab.reload()
  }

  answer(tab, ["New shift", "Start it"])
  tab.reload()
  expect tab.is_visible("10 wagons coupled") and tab.is_visible("No wagon is waiting")
}

test "it opens even if there's no room to move it, and is moved once there is" {
  set_time_limit(120s)  // It loads the page several times, in two browsers.
  saved = old_yard()
  tab = open_with(saved, is_full: true)
  expect tab.is_visible("11 wagons coupled") and tab.stored(:local, "yard") == saved
  tab.set_storage_full(false)
  tab.reload()
  expect tab.is_visible("11 wagons coupled") and saved_text(tab) == saved
}

test "one that's damaged is warned of, and kept" {
  tab = open_with(`{"morning":`)
  for _ in 0..2 {
    expect tab.has_text(css("main"), "The saved yard couldn't be read")
    tab.reload()
  }

  tab.click("One spacer more")
  expect tab.stored(:unsent, "yard.unread") == `{"morning":`
}

test "an older version is left no yard to go on with, and can't replace the current one's" {
  set_time_limit(120s)  // It loads the page several times, in two browsers.
  saved = old_yard()
  tab = if each(false, true) { open_with(saved) } else { open_tab("/") }
  expect tab.stored(:local, "yard") == moved and not tab.has_text(css("main"), "couldn't be read")

  tab.click("One spacer more")
  tab.store(:local, "yard", saved)
  tab.reload()
  expect tab.is_visible("3 spacers on hand")
}
