// The page's state that the rest is built on: the yard, and the train and the gap that the foreman
// is looking at. Every change to the yard is made here.
import page
import storage
import widgets/dialog
import widgets/toasts
import ./rules/draft { Draft }
import ./rules/entry { Entry }
import ./rules/placement { Placement }
import ./rules/timetable { Departure }
import ./rules/wagon { Wagon }
import ./rules/yard { SpacerChange, Yard }
import ./storage_migration
import ./wording

// Every tab shares the yard, which is in :unsent so that it outlasts a killed browser.
live saved_yard = storage.slot(
  "yard",
  storage_migration.unmoved_yard,
  area: :unsent,
  on.outside_change: @picked_gap = none,
)

// Each tab has its own train, which outlasts a reload.
live saved_departure = storage.slot("departure", Departure.morning, area: :session)

// The gap that the foreman has asked to see, in place of the best one.
pub var picked_gap: Size? = none

pub live yard = @saved_yard.value
pub live is_yard_unreadable = @saved_yard.is_unreadable
pub live departure = @saved_departure.value
pub live wagons: List<Wagon> = @yard.wagons(@departure)

pub fn choose_train(chosen: Departure) {
  @saved_departure.set(chosen)
  @picked_gap = none
}

pub fn set_picked_gap(gap: Size?) { @picked_gap = gap }

pub fn adjust_spacers(change: SpacerChange) { @saved_yard.change(it => it.adjust_spacers(change)) }

// These three return false if the yard refuses, as it may when another tab has just changed it.
pub fn couple(
  shown: Yard,
  chosen: Departure,
  late: Wagon,
  place: Placement,
  placed: Entry?,
) -> Bool {
  @saved_yard.change(it => it.couple_as_shown(shown, chosen, late, place, placed))
}

pub fn undo(before: Yard, after: Yard) -> Bool {
  @saved_yard.change(it => it.restore(before, after))
}

pub fn leave_waiting(late: Wagon, placed: Entry?) -> Bool {
  new_id = page.uuid()
  @saved_yard.change(it => it.leave_waiting(late, placed, new_id))
}

pub action strike_off(entries: List<Entry>) {
  skip if running

  names = wording.capitalized(wording.names(entries.map(entry => entry.wagon)))
  if await dialog.confirm(
    "Strike off {entries.size.with_noun("wagon", "wagons")}?",
    detail: "{names} will leave the waiting list, and can be put back until the next strike-off or a new shift.",
    accept: if entries.size == 1 { "Strike it off" } else { "Strike them off" },
    is_destructive: true,
  ) {
    ids = entries.map(entry => entry.id)
    @saved_yard.change(it => it.strike_off(ids))
    Window.focus("waiting")
  }
}

pub fn put_back(shown: [Entry]) {
  if not @saved_yard.change(it => it.put_back(shown)) {
    toasts.show("The yard has just changed. Look at the waiting list again.", kind: :warning)
  } else if not @yard.struck_off().is_empty() {
    names = wording.names(@yard.struck_off().map(entry => entry.wagon))
    toasts.show("A number that's taken has kept {names} off the list.", kind: :warning)
  }

  Window.focus("waiting")
}

// Returns how many spacers were sent away.
pub fn save_draft(shown: Draft) -> Int {
  new_id = page.uuid()
  sent_away = @saved_yard.change(it => it.save(shown, new_id))
  @picked_gap = none
  sent_away
}

pub action start_new() {
  skip if running

  detail = "The trains go back to how they were booked, without your corrections or the wagons that you've coupled, and the waiting list is emptied."
  if await dialog.confirm(
    "Start a new shift?",
    detail: detail,
    accept: "Start it",
    is_destructive: true,
  ) {
    @saved_yard.set(Yard())
    @picked_gap = none
  }
}
