// Finds the wagon that already has a number, in the yard or in this tab's draft.
import ./draft { Draft }
import ./entry { Entry }
import ./numbers { Whereabouts }
import ./wagon { Wagon }
import ./yard { Yard }

// Whose papers are being filled in. A wagon may keep the number that it has on record, which is in
// its entry if it was placed, or in the draft if it's being corrected there.
pub type Whose = late(placed: Entry?) | drafted(subject: Wagon?)

// Where another wagon has this number.
pub fn holder_of(number: Int, whose: Whose, yard: Yard, open_draft: Draft?) -> Whereabouts? {
  match whose {
    // The late wagon goes by the saved trains, and by what the draft has brought in.
    :late(placed) => {
      if yard.whereabouts(number, placed: placed) is some(place) { return place }
      draft = try open_draft
      if draft.new_numbers().has(number) { draft.whereabouts(number) } else { none }
    }

    // For a draft's wagon, the draft stands in for its train.
    :drafted(subject) => {
      draft = try open_draft
      if yard.whereabouts(number, corrected: draft.departure) is some(place) { return place }
      if subject?.number == number { none } else { draft.whereabouts(number) }
    }
  }
}
