// Says why the page won't give a verdict, take a number, put a wagon back or save a draft.
import ./rules/holdups { Holdup }
import ./rules/numbers { Whereabouts, max_number }
import ./rules/timetable { Departure }
import ./rules/yard { Hindrance, Objection, Yard }
import ./wording { name }

// Says why the yard can't take in a wagon with this number.
pub fn hindrance(found: Hindrance, number: Int) -> Text {
  match found {
    :left_the_list => "This wagon has left the waiting list since it was placed: it was coupled or struck off, or a new shift began."
    :out_of_date => "This waybill is out of date. Place the wagon again from the waiting list."
    :out_of_range => "A wagon's number is from 1 to {max_number}."
    :taken(place) => taken(number, place)
  }
}

pub fn draft_has_changes(departure: Departure) -> Text {
  "The draft of the {departure.time} has changes, and they could open or close any gap. Meanwhile, this wagon can be left waiting, or tried on another train."
}

// What the foreman has to know at once, even if he's in the middle of a question.
pub table warning(holdup: Holdup) -> Str? {
  :hindered(:out_of_date) => "This wagon's entry on the waiting list has been updated in another tab. Place it again to use the new details."
  else                    => none
}

pub fn taken(number: Int, place: Whereabouts) -> Text {
  whereabouts: Text = match place {
    :train(departure) => "on the {departure.time}"
    :waiting_list => "on the waiting list"
    :draft => "in the draft"
    :taken_out => "been taken out in the draft, and will join the waiting list"
  }

  "Number {number} is taken, by a wagon that's {whereabouts}."
}

// Says why each of the wagons on offer that can't be put back has to stay out.
pub fn kept_out(yard: Yard) -> List<Text> {
  yard.struck_off().filter_map(entry => {
    why = taken(entry.wagon.number, try yard.whereabouts(entry.wagon.number))
    "{wording.capitalized(name(entry.wagon))} can't be put back yet. {why} If that's a different wagon, give it another number first."
  })
}

pub fn objection(found: Objection, departure: Departure) -> Text {
  why: Text = match found {
    :train_changed =>
      "The {departure.time} has changed since it was opened, so cancel it and begin again."
    :taken(number, place) => taken(number, place)
    :unfit => "It breaks the rulebook."
  }

  "The draft can't be saved. {why}"
}
