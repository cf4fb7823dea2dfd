import test_tabs { BrowserTab, css }

// Answers each question in turn. A number is typed as the weight, and anything else is pressed.
pub fn answer(tab: BrowserTab, replies: [Str]) {
  for reply in replies {
    if reply.to_float() is none {
      tab.click(reply)
    } else {
      tab.type("Weight in tonnes", reply)
      tab.click("Next")
    }
  }
}

pub fn prompt(tab: BrowserTab) -> Text { tab.texts(css("#prompt")).join("") }
