// The steps, readings and sample wagons that the page tests share.
//
// Each run of a test has 30 s. One that does far more than the others calls set_time_limit, so that
// it passes on a slower machine too, and says there what makes it slow.
import test_tabs { BrowserTab, css }

// Answers each question in turn. A number is typed as the weight, and anything else is pressed.
pub fn answer(tab: BrowserTab, replies: [Text]) {
  for reply in replies {
    if reply.to_float() is none {
      tab.click(reply)
    } else {
      tab.type("Weight in tonnes", reply)
      tab.click("Next")
    }
  }
}

pub fn prompt(tab: BrowserTab) -> Text { tab.texts(css("#prompt")).join("") }

// The two headings that take the place of a verdict.
pub const hindered = "It can't be coupled or left waiting."
pub const draft_first = "Save or cancel the draft first."

// The answer on each line of the waybill.
pub fn waybill_lines(tab: BrowserTab) -> List<Text> { tab.texts(css(".waybill li button")) }

// The yard's text, as the browser has it.
pub fn saved_text(tab: BrowserTab) -> Text {
  tab.stored(:unsent, "yard") else panic("the yard wasn't saved")
}

// A 38 t tank of poison for Saltmarsh, which the 06:10 can only take behind a spacer.
pub const poison: List<Text> = ["Liquid", "No", "No", "Yes", "38", "Working", "Saltmarsh"]

// A 55 t tank of fuel for High Tor.
pub const fuel: List<Text> = ["Liquid", "No", "Yes", "No", "No", "55", "Working", "High Tor"]

// A 78 t hopper for High Tor, which is too heavy for the 06:10.
pub const ore: List<Text> = ["Loose bulk", "No", "No", "No", "No", "78", "Working", "High Tor"]

pub fn pick_gap(tab: BrowserTab, number: Int) {
  tab.click(css("button.signal[aria-label^='Gap {number}:']"))
}

// The lettering on each wagon in the yard's picture, in which a spacer has none.
pub fn drawn_train(tab: BrowserTab) -> Text { tab.texts(css(".scene .wagon")).join("|") }

// The same, without a late wagon that's only being shown in a gap.
pub fn coupled_train(tab: BrowserTab) -> Text {
  tab.texts(css(".scene .wagon:not(.late)")).join("|")
}

// The 06:10 as it's drawn when a shift begins.
pub const booked = "214 S|387 C|542 H|231 H|618 S|705 C|266 C|133 S|391 H|820 M"

// The count of the train's wagons, then those for each stop, and then the spacers on hand.
pub fn counts(tab: BrowserTab) -> List<Text> {
  tab.texts(css(".ledger .count, .ledger li span:last-child, .ledger output"))
}

// Each row of a table of wagons, as its number, kind, marks, weight, brakes and destination.
pub fn wagon_rows(tab: BrowserTab, sheet: Str) -> List<Text> {
  cells = tab.texts(
    css(
      "{sheet} td:is([data-label=Number], [data-label=Kind], [data-label=Marks], [data-label=Weight], [data-label=Brakes], [data-label='Going to'])"
    )
  )
  cells.chunks(6).map(row => row.join(" | "))
}

// The numbers in a table of wagons, such as "901 820".
pub fn numbers_in(tab: BrowserTab, sheet: Str) -> Text {
  tab.texts(css("{sheet} td[data-label=Number]")).join(" ")
}

pub fn waiting(tab: BrowserTab) -> Text { numbers_in(tab, ".waiting-list") }

// What the waiting list says of the wagons that were struck off, and then its button for them.
pub fn offer(tab: BrowserTab) -> List<Text> { tab.texts(css(".offer :is(p, button)")) }

pub fn give_number(tab: BrowserTab, number: Int) {
  tab.type("Wagon number", "{number}")
  tab.click("Next")
}

// Each rule that the draft breaks, as its code and its sentence, and then what would make it fit.
pub fn findings(tab: BrowserTab) -> List<Text> { tab.texts(css(".findings :is(li > span, p)")) }

pub fn drafted(tab: BrowserTab) -> Text { numbers_in(tab, ".draft") }
