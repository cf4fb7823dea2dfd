// The page's state while a train is being corrected. None of it touches the yard until Save.
import json { Json }
import storage
import widgets/dialog
import widgets/toasts
import ./refusals
import ./rules/docket { Docket }
import ./rules/draft { Draft }
import ./rules/interview { Answer }
import ./rules/placement { Placement }
import ./rules/questions { Question }
import ./rules/timetable { Departure }
import ./rules/wagon { Wagon }
import ./shift

// The papers that are open. `subject` is the wagon as the draft has it, or none if it's being
// added.
pub data Form { docket: Docket, subject: Wagon? }

data Correction { draft: Draft? = none, form: Form? = none }

Correction is Json { is_saved = true }

// Each tab has its own draft, which outlasts a reload.
live saved = storage.slot("draft", Correction {}, area: :session)

// A question of the form's that has been answered, and that the foreman has gone back to.
var reopened: Question? = none

pub live current = @saved.value.draft
pub live form = @saved.value.form

pub live question: Question? = if @reopened is not none {
  @reopened
} else if @form is some(form) and form.docket.answers.number is none {
  Question.number
} else {
  @form?.docket.answers.next_question()
}

// The numbers that the draft has brought in, which the late wagon can't have.
pub live new_numbers = @current?.new_numbers() else []

pub fn is_correcting(departure: Departure) -> Bool {
  @current is some(draft) and draft.is_correcting(departure)
}

// Opens a draft of the chosen train, or goes back to the one that's open.
pub action open() {
  skip if running

  chosen = shift.departure
  if @current is some(other) and other.departure != chosen and other.has_changes() {
    if not await dialog.confirm(
      "Discard the draft of the {other.departure.time}?",
      detail: "It has changes that aren't saved, and there's only room for one draft.",
      accept: "Discard it",
      is_destructive: true,
    ) {
      return
    }
  }

  if @current?.departure != chosen {
    @saved.set(Correction { draft: Draft(chosen, shift.yard.wagons(chosen)) })
  }

  Window.focus("draft")
}

pub fn go_back() {
  shift.choose_train(@current?.departure else return)
  Window.focus("draft")
}

pub fn open_form(subject: Wagon?) {
  papers = subject.map(docket.of) else Docket {}
  @saved.change(it => it.form = Form { docket: papers, subject })
  reopen(none)
}

pub fn record(given: Answer) {
  @saved.change(it => if edit it.form is some(form) { form.docket.record(given) })
  reopen(none)
}

pub fn reopen(earlier: Question?) {
  @reopened = earlier
  Window.focus("form-prompt")
}

pub fn close_form() { @saved.change(it => it.form = none) }

pub fn add(wagon: Wagon, place: Placement) { revise((edit draft) => draft.add(wagon, place)) }

pub fn correct(subject: Wagon, corrected: Wagon) {
  revise((edit draft) => draft.correct(subject.number, corrected))
}

pub fn take_out(number: Int) { revise((edit draft) => draft.take_out(number)) }

pub fn take_out_all() { revise((edit draft) => draft.take_out_all()) }

// This closes any form. The control that was pressed may be about to go, so the focus moves to what
// the change has done.
fn revise(change: fn(edit Draft)) {
  var draft = @current else return
  change(edit draft)
  @saved.set(Correction { draft })
  Window.focus("draft")
}

pub fn save(shown: Draft) {
  sent_away = shift.save_draft(shown) catch objection {
    return toasts.show(refusals.objection(objection, shown.departure), kind: :warning)
  }

  close()

  // Nothing else on the page tells of spacers that were sent away, so then the news stays.
  duration = if sent_away > 0 { 0s } else { 5s }
  toasts.show(news_of_save(shown, sent_away), kind: :success, duration: duration)
}

fn news_of_save(draft: Draft, sent_away: Int) -> Text {
  var sentences: List<Text> = ["The {draft.departure.time} is saved."]
  if not draft.to_wait().is_empty() {
    sentences.push(
      "{draft.to_wait().size.with_noun("wagon joins", "wagons join")} the waiting list."
    )
  }

  if sent_away > 0 {
    sentences.push(
      "The siding is full, so {sent_away.with_noun("spacer was", "spacers were")} sent away."
    )
  }

  sentences.join(" ")
}

pub fn close() {
  @saved.set(Correction {})
  Window.focus("correct")
}
