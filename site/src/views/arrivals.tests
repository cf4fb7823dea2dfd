import test_tabs { css, open_tab }
import ../helpers { prompt, waybill_lines }

with test_tabs

test "each ready-made wagon goes straight to a verdict" {
  tab = open_tab("/")
  for (title, permitted, verdict) in [
    ("Petrol", 6, "Put it in gap 11."),
    ("Weedkiller", 3, "Put it in gap 11, with 1 spacer ahead."),
    ("Tools, no brakes", 11, "Put it in gap 2."),
    ("Blasting charges", 3, "Put it in gap 11, with 1 spacer ahead."),
    ("Iron ore", 0, "It must wait. The 06:10 can't take it."),
  ] {
    tab.click(title)
    expect prompt(tab) == verdict
    expect tab.count(css(".signal:is(.clear, .caution)")) == permitted
    tab.click("Start over")
  }
}

test "each ready-made wagon comes with the waybill that its name promises" {
  waybills: List<(Text, Text)> = [
    ("Petrol", "Liquid, No, Yes, No, No, 55 t, Working, High Tor"),
    ("Weedkiller", "Liquid, No, No, Yes, 38 t, Working, Saltmarsh"),
    ("Tools, no brakes", "Crates, No, No, No, No, 40 t, Cut out, Cinder Cross"),
    ("Blasting charges", "Crates, Yes, No, No, No, 30 t, Working, Saltmarsh"),
    ("Iron ore", "Loose bulk, No, No, No, No, 78 t, Working, High Tor"),
  ]
  tab = open_tab("/")
  for (title, entries) in waybills {
    tab.click(title)
    expect waybill_lines(tab).join(", ") == entries
    tab.click("Start over")
  }
}
