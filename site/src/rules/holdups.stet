// Why the late wagon has no verdict.
import ./docket { Docket }
import ./draft { Draft }
import ./holders
import ./timetable { Departure }
import ./yard { Hindrance, Yard }

pub type Holdup =
  // It can be neither coupled nor left waiting.
  | hindered(Hindrance)
  // The foreman has said that the chosen train is wrong, so no gap in it can be trusted.
  | draft_has_changes
  | unanswered

// Returns the first that applies, or none if the wagon can be planned for the `chosen` train.
// `unanswered` comes last, so that an out-of-date waybill is warned of while it's being filled in.
pub fn find(docket: Docket, number: Int, chosen: Departure, yard: Yard, draft: Draft?) -> Holdup? {
  if yard.hindrance(number, docket.placed) is some(found) { return some(:hindered(found)) }

  // The yard knows nothing of the numbers in this tab's draft.
  if holders.holder_of(number, :late(docket.placed), yard, draft) is some(place) {
    return some(:hindered(:taken(place)))
  }

  if draft is some(open) and open.is_correcting(chosen) { return some(:draft_has_changes) }
  if docket.wagon(number) is none { some(:unanswered) } else { none }
}
