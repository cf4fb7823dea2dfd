import test_tabs { open_tab }
import ../helpers { prompt }

with test_tabs

test "each wagon on the arrival siding goes straight to a verdict" {
  tab = open_tab("/")
  for (title, verdict) in [
    ("Petrol", "Put it in gap 11."),
    ("Weedkiller", "Put it in gap 11, with 1 spacer ahead."),
    ("Tools, no brakes", "Put it in gap 2."),
    ("Blasting charges", "Put it in gap 11, with 1 spacer ahead."),
    ("Iron ore", "It must wait. The 06:10 can't take it."),
  ] {
    tab.click(title)
    expect prompt(tab) == verdict
    tab.click("Start over")
  }
}
