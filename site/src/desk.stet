// The page's state: the yard, the train that the foreman is looking at, and the interview.
import page
import storage
import widgets/dialog
import widgets/toasts
import ./drafting
import ./moving
import ./rules/docket { Docket }
import ./rules/draft { Draft }
import ./rules/entry { Entry }
import ./rules/interview { Answer }
import ./rules/numbers { Whereabouts }
import ./rules/placement { Placement }
import ./rules/planner { Trial }
import ./rules/questions { Question }
import ./rules/timetable { Departure }
import ./rules/wagon { Wagon }
import ./rules/yard { Hindrance, SpacerChange, Yard }
import ./wording

// Every tab shares the yard, which is in :unsent so that it outlasts a killed browser.
live saved_yard =
  storage.slot("yard", moving.unmoved_yard, area: :unsent, on.outside_change: @picked_gap = none)

// Each tab has its own interview and train, which outlast a reload.
live saved_docket = storage.slot("answers", Docket {}, area: :session)
live saved_departure = storage.slot("departure", Departure.morning, area: :session)

// A question that has been answered, and that the foreman has gone back to.
var reopened: Question? = none

// The gap that the foreman has asked to see, in place of the best one.
var picked_gap: Size? = none

pub live yard = @saved_yard.value
pub live is_yard_unreadable = @saved_yard.is_unreadable
pub live departure = @saved_departure.value
pub live wagons: List<Wagon> = @yard.wagons(@departure)
pub live late_docket = @saved_docket.value
pub live answers = @late_docket.answers
pub live question = if @reopened is not none { @reopened } else { @answers.next_question() }
pub live late_number = @answers.number else @yard.next_number(reserved: drafting.new_numbers)
pub live late = @late_docket.wagon(@late_number)

pub live hindrance: Hindrance? = if @yard.hindrance(@late_number, @late_docket.placed)
    is some(found) {
  found
} else {
  holder_of(@late_number).map(place => Hindrance.taken(place))
}

pub live is_being_corrected = drafting.is_correcting(@departure)

pub live plan = if @late is some(late) and @hindrance is none and not @is_being_corrected {
  some(planner.plan(@wagons, late, @yard.spacers))
} else {
  none
}

// No gap is offered in a train that the foreman has said is wrong.
tested claim if @plan is not none and drafting.current is some(draft) {
  draft.departure != @departure or not draft.has_changes()
}

// The trial that the page is showing, and the train as that would leave it.
pub live shown: Trial? = if @picked_gap is some(gap) { @plan?.gaps.get(gap) } else { @plan?.best }

// With no trial to show, the page says that the wagon must wait, so a picked gap has to be real.
tested claim if @plan?.best is not none { @shown is not none }

pub live shown_wagons = if @late is some(late) and @shown is some(trial) {
  placement.insert(@wagons, late, trial.place)
} else {
  @wagons
}

// Where a wagon other than the late one has this number.
pub fn holder_of(number: Int) -> Whereabouts? {
  if @yard.whereabouts(number, placed: @late_docket.placed) is some(place) { return place }
  if drafting.new_numbers.has(number) { drafting.current?.whereabouts(number) } else { none }
}

pub fn choose_train(chosen: Departure) {
  @saved_departure.set(chosen)
  @picked_gap = none
}

// With none, the page goes back to its own verdict.
pub fn look_at(gap: Size?) {
  @picked_gap = gap
  @reopened = none
}

// These two are for buttons away from the tabs and the signals, so they bring the verdict into
// view.
pub fn try_train(chosen: Departure) {
  choose_train(chosen)
  Window.focus("prompt")
}

pub fn show_gap(gap: Size?) {
  look_at(gap)
  Window.focus("prompt")
}

pub fn record(given: Answer) {
  @saved_docket.change(it => it.record(given))
  ask(none)
}

// With none, the page goes back to where the interview was.
pub fn reopen(earlier: Question?) { ask(earlier) }

pub fn start_interview(known: Docket) {
  @saved_docket.set(known)
  ask(none)
}

pub fn adjust_spacers(change: SpacerChange) { @saved_yard.change(it => it.adjust_spacers(change)) }

// Couples the late wagon in, and begins the next interview.
pub action couple(place: Placement) {
  overlap if running

  wagon = @late else return
  (before, chosen, its_docket) = (@yard, @departure, @late_docket)
  if drafting.is_correcting(chosen) { return }

  if not @saved_yard.change(
    it => it.couple_as_shown(before, chosen, wagon, place, its_docket.placed)
  ) {
    return toasts.show("The yard has just changed. Look at the gaps again.", kind: :warning)
  }

  after = @yard
  start_interview(Docket {})
  news = "{wording.capitalized(wording.name(wagon))} is coupled into the {chosen.time}."
  if not await toasts.show_with_button(news, "Undo", kind: :success) { return }
  if not await may_replace_waybill(wagon) { return }

  if @saved_yard.change(it => it.restore(before, after)) {
    choose_train(chosen)
    start_interview(its_docket)
  } else {
    toasts.show("That can't be undone, since the yard has changed.", kind: :warning)
  }
}

// Undo brings back the wagon's waybill, and the desk has room for only one.
fn may_replace_waybill(returning: Wagon) -> Bool {
  if @late_docket == Docket {} { return true }
  await dialog.confirm(
    "Take {wording.name(returning)} out again?",
    detail: "Its waybill will replace the one that you've begun for the next wagon.",
    accept: "Take it out",
    is_destructive: true,
  )
}

// Lists the late wagon, and begins the next interview.
pub fn leave_waiting() {
  wagon = @late else return
  (its_docket, new_id) = (@late_docket, page.uuid())
  if not @saved_yard.change(it => it.leave_waiting(wagon, its_docket.placed, new_id)) {
    return toasts.show("The yard has just changed. Look at the waybill again.", kind: :warning)
  }

  start_interview(Docket {})
  toasts.show("{wording.capitalized(wording.name(wagon))} is on the waiting list.", kind: :success)
}

// Makes a waiting wagon the late one. It stays listed until it's coupled.
pub action place(entry: Entry) {
  skip if running

  if @late_docket != Docket {} and @late_docket != docket.of_entry(entry) {
    if not await dialog.confirm(
      "Place {wording.name(entry.wagon)}?",
      detail: "Its waybill will replace the one that you've begun.",
      accept: "Replace it",
      is_destructive: true,
    ) {
      return
    }
  }

  // Another tab may have changed the list while that was asked.
  at = @yard.turn_of(copy entry)
    else return toasts.show("That wagon has just left the waiting list.", kind: :warning)

  start_interview(docket.of_entry(@yard.waiting[at]))
}

pub action strike_off(entries: List<Entry>) {
  skip if running

  names = wording.capitalized(wording.names(entries.map(entry => entry.wagon)))
  if await dialog.confirm(
    "Strike off {entries.size.with_noun("wagon", "wagons")}?",
    detail: "{names} will leave the waiting list, and can be put back until the next strike-off or a new shift.",
    accept: if entries.size == 1 { "Strike it off" } else { "Strike them off" },
    is_destructive: true,
  ) {
    ids = entries.map(entry => entry.id)
    @saved_yard.change(it => it.strike_off(ids))
    Window.focus("waiting")
  }
}

pub fn put_back(shown: [Entry]) {
  if not @saved_yard.change(it => it.put_back(shown)) {
    toasts.show("The yard has just changed. Look at the waiting list again.", kind: :warning)
  } else if not @yard.struck_off().is_empty() {
    names = wording.names(@yard.struck_off().map(entry => entry.wagon))
    toasts.show("A number that's taken has kept {names} off the list.", kind: :warning)
  }

  Window.focus("waiting")
}

// Returns how many spacers were sent away.
pub fn save_draft(shown: Draft) -> Int {
  new_id = page.uuid()
  sent_away = @saved_yard.change(it => it.save(shown, new_id))
  @picked_gap = none
  sent_away
}

pub action start_shift() {
  skip if running

  detail = "The trains go back to how they were booked, without your corrections or the wagons that you've coupled, and the waiting list is emptied."
  if await dialog.confirm(
    "Start a new shift?",
    detail: detail,
    accept: "Start it",
    is_destructive: true,
  ) {
    @saved_yard.set(Yard())
    @picked_gap = none
  }
}

// The control that was pressed is about to go, so the focus moves to whatever the page says next.
fn ask(earlier: Question?) {
  @reopened = earlier
  @picked_gap = none
  Window.focus("prompt")
}
