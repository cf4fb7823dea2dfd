// The page's state while a train is being corrected. None of it touches the yard until Save.
import json { Json }
import storage
import widgets/dialog
import widgets/toasts
import ./desk
import ./explaining
import ./rules/draft { Draft }

data Correction { draft: Draft? = none }

Correction is Json { is_saved = true }

// Each tab has its own draft, which outlasts a reload.
live saved = storage.slot("draft", Correction {}, area: :session)

pub live current = @saved.value.draft

// The numbers that the draft has brought in, which the late wagon can't have.
pub live new_numbers = @current?.new_numbers() else []

// Opens a draft of the chosen train, or goes back to the one that's open.
pub action open() {
  skip if running

  chosen = desk.departure
  if @current is some(other) and other.departure != chosen and other.has_changes() {
    if not await dialog.confirm(
      "Discard the draft of the {other.departure.time}?",
      detail: "It has changes that aren't saved, and there's only room for one draft.",
      accept: "Discard it",
      is_destructive: true,
    ) { return }
  }

  if @current?.departure != chosen {
    @saved.set(Correction { draft: Draft(chosen, desk.yard.wagons(chosen)) })
  }

  Window.focus("draft")
}

pub fn go_back() {
  desk.choose_train(@current?.departure else return)
  Window.focus("draft")
}

pub fn take_out(number: Int) { revise((edit draft) => draft.take_out(number)) }

pub fn take_out_all() { revise((edit draft) => draft.take_out_all()) }

// The control that was pressed may be about to go, so the focus moves to what the change has done.
fn revise(change: fn(edit Draft)) {
  var draft = @current else return
  change(edit draft)
  @saved.set(Correction { draft })
  Window.focus("draft")
}

pub fn save(shown: Draft) {
  sent_away = desk.save_draft(shown) catch objection {
    return toasts.show(explaining.objection(objection, shown.departure), kind: :warning)
  }

  close()

  // Nothing else on the page tells of spacers that were sent away, so then the news stays.
  duration = if sent_away > 0 { 0s } else { 5s }
  toasts.show(explaining.saved(shown, sent_away), kind: :success, duration: duration)
}

pub fn close() {
  @saved.set(Correction {})
  Window.focus("correct")
}
