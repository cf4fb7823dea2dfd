// The page's state for the late wagon: its interview, its verdict, and what's then done with it.
import storage
import widgets/dialog
import widgets/toasts
import ./drafting
import ./rules/docket { Docket }
import ./rules/entry { Entry }
import ./rules/holdups
import ./rules/interview { Answer }
import ./rules/placement { Placement }
import ./rules/planner { Trial }
import ./rules/questions { Question }
import ./rules/timetable { Departure }
import ./rules/wagon { Wagon }
import ./shift
import ./wording

// Each tab has its own interview, which outlasts a reload.
live saved_docket = storage.slot("answers", Docket {}, area: :session)

// A question that has been answered, and that the foreman has gone back to.
var reopened: Question? = none

pub live late_docket = @saved_docket.value
pub live answers = @late_docket.answers
pub live question = if @reopened is not none { @reopened } else { @answers.next_question() }
pub live late_number = @answers.number else shift.yard.next_number(reserved: drafting.new_numbers)
pub live late = @late_docket.wagon(@late_number)

// Why there's no verdict. There's a plan just when this is none.
pub live holdup =
  holdups.find(@late_docket, @late_number, shift.departure, shift.yard, drafting.current)

pub live plan = if @holdup is none and @late is some(late) {
  some(planner.plan(shift.wagons, late, shift.yard.spacers))
} else {
  none
}

// No gap is offered in a train that the foreman has said is wrong.
tested claim if @plan is not none and drafting.current is some(draft) {
  draft.departure != shift.departure or not draft.has_changes()
}

// The trial that the page is showing, and the train as that would leave it.
pub live shown: Trial? = if shift.picked_gap is some(gap) {
  @plan?.gaps.get(gap)
} else {
  @plan?.best
}

// With no trial to show, the page says that the wagon must wait, so a picked gap has to be real.
tested claim if @plan?.best is not none { @shown is not none }

pub live shown_wagons = if @late is some(late) and @shown is some(trial) {
  placement.insert(shift.wagons, late, trial.place)
} else {
  shift.wagons
}

// With none, the page goes back to its own verdict.
pub fn look_at(gap: Size?) {
  shift.set_picked_gap(gap)
  @reopened = none
}

// These two are for buttons away from the tabs and the signals, so they bring the verdict into
// view.
pub fn try_train(chosen: Departure) {
  shift.choose_train(chosen)
  Window.focus("prompt")
}

pub fn show_gap(gap: Size?) {
  look_at(gap)
  Window.focus("prompt")
}

pub fn record(given: Answer) {
  @saved_docket.change(it => it.record(given))
  reopen(none)
}

// With none, the page goes back to where the interview was. The control that was pressed is about
// to go, so the focus moves to whatever the page says next.
pub fn reopen(earlier: Question?) {
  @reopened = earlier
  shift.set_picked_gap(none)
  Window.focus("prompt")
}

pub fn start_interview(known: Docket) {
  @saved_docket.set(known)
  reopen(none)
}

// Couples the late wagon in, and begins the next interview.
pub action couple(place: Placement) {
  overlap if running

  wagon = @late else return
  (before, chosen, its_docket) = (shift.yard, shift.departure, @late_docket)

  // A train that's being corrected has no button for this. But no claim can see what's drawn, so
  // the one in app.stet needs the draft to be asked about here.
  if drafting.is_correcting(chosen) { return }

  if not shift.couple(before, chosen, wagon, place, its_docket.placed) {
    return toasts.show("The yard has just changed. Look at the gaps again.", kind: :warning)
  }

  after = shift.yard
  start_interview(Docket {})
  news = "{wording.capitalized(wording.name(wagon))} is coupled into the {chosen.time}."
  if not await toasts.show_with_button(news, "Undo", kind: :success) { return }
  if not await may_replace_waybill(wagon) { return }

  if shift.undo(before, after) {
    shift.choose_train(chosen)
    start_interview(its_docket)
  } else {
    toasts.show("That can't be undone, since the yard has changed.", kind: :warning)
  }
}

// Undo brings back the wagon's waybill, and the desk has room for only one.
fn may_replace_waybill(returning: Wagon) -> Bool {
  if @late_docket == Docket {} { return true }
  await dialog.confirm(
    "Take {wording.name(returning)} out again?",
    detail: "Its waybill will replace the one that you've begun for the next wagon.",
    accept: "Take it out",
    is_destructive: true,
  )
}

// Lists the late wagon, and begins the next interview.
pub fn leave_waiting() {
  wagon = @late else return
  if not shift.leave_waiting(wagon, @late_docket.placed) {
    return toasts.show("The yard has just changed. Look at the waybill again.", kind: :warning)
  }

  start_interview(Docket {})
  toasts.show("{wording.capitalized(wording.name(wagon))} is on the waiting list.", kind: :success)
}

// Makes a waiting wagon the late one. It stays listed until it's coupled.
pub action place(entry: Entry) {
  skip if running

  if @late_docket != Docket {} and @late_docket != docket.of_entry(entry) {
    if not await dialog.confirm(
      "Place {wording.name(entry.wagon)}?",
      detail: "Its waybill will replace the one that you've begun.",
      accept: "Replace it",
      is_destructive: true,
    ) {
      return
    }
  }

  // Another tab may have changed the list while that was asked.
  at = shift.yard.turn_of(copy entry)
    else return toasts.show("That wagon has just left the waiting list.", kind: :warning)

  start_interview(docket.of_entry(shift.yard.waiting[at]))
}
