import test_tabs { css, open_tab }
import ../helpers { answer, drawn_train, give_number, hindered, prompt }

with test_tabs

test "a late wagon's number can be changed, to one from 1 to 9999 that no other wagon has" {
  tab = open_tab("/")
  answer(tab, ["Petrol", "Leave it waiting", "Weedkiller", "Number: 902. Change"])
  refusals: List<(Text, Text)> = [
    ("0", "Enter a number from 1 to 9999."),
    ("10000", "Enter a number from 1 to 9999."),
    ("352", "Number 352 is taken, by a wagon that's on the 11:45."),
    ("901", "Number 901 is taken, by a wagon that's on the waiting list."),
  ]
  for (typed, refusal) in refusals {
    tab.type("Wagon number", typed)
    tab.press("enter")
    expect tab.is_disabled("Next") and tab.texts(css(".numbering .danger")) == [refusal]
    expect tab.texts(css(".waybill h2")) == ["Waybill · wagon 902"]
  }

  give_number(tab, 5150)
  tab.reload()
  tab.click("Couple it in gap 11")
  expect drawn_train(tab).ends_with("820 M||5150 S")

  // The next wagon doesn't inherit it, and Back leaves a number as it was.
  answer(tab, ["Iron ore", "Number: 902. Change", "Back"])
  expect prompt(tab) == "It must wait. The 06:10 can't take it."
}

test "a wagon whose number is then taken in another tab has no verdict until it gets another" {
  (first, second) = (open_tab("/"), open_tab("/"))
  for tab in [first, second] {
    answer(tab, ["Petrol", "Number: 901. Change"])
    give_number(tab, 77)
  }

  second.click("Couple it in gap 11")
  expect prompt(first) == hindered
  expect first.is_visible("Number 77 is taken, by a wagon that's on the 06:10.")
  expect first.count(css("button.signal, .late")) == 0 and not first.is_visible("Leave it waiting")

  first.click("Change its number")
  give_number(first, 78)
  expect prompt(first) == "It must wait. The 06:10 can't take it."
}
