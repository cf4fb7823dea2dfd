// All that the yard keeps track of: the day's trains, the spacers on the siding, and the wagons
// that are waiting.
import json { Json }
import ./numbers { WagonNumber, Whereabouts }
import ./placement { Placement, Spacers, is_insertion, max_spacers }
import ./planner { works }
import ./timetable { Departure }
import ./train { Train }
import ./wagon { Wagon }

const first_late_number = 901

pub type SpacerChange = one_more | one_fewer

// One wagon's stay on the waiting list. A number can be changed, or used again, but an id never is.
pub data Entry { id: Text, wagon: Wagon }

// Why a late wagon can be neither coupled nor listed.
pub type Hindrance = out_of_range | taken(Whereabouts)

// Other files can't swap a train for another, so only the methods here can change one.
pub type Yard {
  morning: Train,
  noon: Train,
  evening: Train,
  pub readonly spacers: Spacers,
  // The oldest comes first.
  pub readonly waiting: List<Entry> = [],
}
  // Short of Undo, nothing takes a wagon out of a train or moves it past another. `train` only
  // finds a train for the other methods, and is private.
  claim every method except [restore, train] {
    every departure: Departure {
      keeps_order((old self).wagons(departure), @wagons(departure))
    }
  }

// Whether all the wagons are still there in their order, with anything new in a single gap.
spec fn keeps_order(before: [Wagon], after: [Wagon]) -> Bool {
  added = after.size - before.size
  added >= 0 and any gap in 0..=before.size {
    after[..gap] == before[..gap] and after[gap + added..] == before[gap..]
  }
}

pub Yard is Json { is_saved = true }

// The yard as it stands when a shift begins.
pub fn Yard.new() -> Yard {
  Yard { morning: booked(:morning), noon: booked(:noon), evening: booked(:evening), spacers: 2 }
}

fn booked(departure: Departure) -> Train {
  train.assemble(timetable.booked_wagons(departure)) else panic("a booked train breaks a rule")
}

pub fn Yard.wagons(self, departure: Departure) -> [Wagon] {
  claim result == match departure {
    :morning => @morning.wagons
    :noon => @noon.wagons
    :evening => @evening.wagons
  }

  @train(departure).wagons
}

fn Yard.train(self, departure: Departure) -> edit Train {
  match departure {
    :morning => @morning
    :noon => @noon
    :evening => @evening
  }
}

spec fn has_number(yard: Yard, place: Whereabouts, number: Int) -> Bool {
  match place {
    :train(departure) => any wagon in yard.wagons(departure) { wagon.number == number }
    :waiting_list => any entry in yard.waiting { entry.wagon.number == number }
  }
}

// Returns none if no wagon in the yard has the number.
pub fn Yard.whereabouts(self, number: Int) -> Whereabouts? {
  claim if result is some(place) { has_number(self, place, number) }
  claim if result is none {
    every place: Whereabouts { not has_number(self, place, number) }
  }

  for departure in Departure.all {
    if @wagons(departure).any(wagon => wagon.number == number) { return some(:train(departure)) }
  }

  if @waiting.any(entry => entry.wagon.number == number) { some(:waiting_list) } else { none }
}

// A number for the next late wagon: the first from 901 that no wagon in the yard has.
pub fn Yard.next_number(self) -> Int {
  claim every departure: Departure {
    every wagon in @wagons(departure) { wagon.number != result }
  }

  claim every entry in @waiting { entry.wagon.number != result }
  claim result >= 901 and every number in 901..result { @whereabouts(number) is not none }

  var number = first_late_number
  while @whereabouts(number) is not none { number += 1 }
  number
}

// Returns none if the yard can take in a late wagon with this number.
pub fn Yard.hindrance(self, number: Int) -> Hindrance? {
  claim (result is none) == (1 <= number <= 9999 and @whereabouts(number) is none)

  if WagonNumber.of(number) is none { return some(:out_of_range) }
  @whereabouts(number).map(place => Hindrance.taken(place))
}

// Puts the late wagon at the end of the waiting list, unless something hinders it.
pub fn Yard.leave_waiting(edit self, late: Wagon, id: Str) -> Bool {
  if @hindrance(late.number) is not none { return false }
  @waiting.push(Entry { id, wagon: late })
  true
}

pub fn Yard.strike_off(edit self, ids: [Text]) {
  spec before = old self
  claim @waiting == before.waiting.filter(entry => not ids.has(entry.id))
  claim @spacers == before.spacers
  claim every departure: Departure { @wagons(departure) == before.wagons(departure) }

  @waiting.retain(entry => not ids.has(entry.id))
}

// Puts a spacer on the siding or takes one off, unless it's full or empty. This goes by the count
// as it stands, since another tab may have just used some.
pub fn Yard.adjust_spacers(edit self, change: SpacerChange) {
  spec before = old self
  claim if change == :one_more { @spacers == min(before.spacers + 1, 4) }
  claim if change == :one_fewer { @spacers == max(before.spacers - 1, 0) }
  claim @waiting == before.waiting
  claim every departure: Departure { @wagons(departure) == before.wagons(departure) }

  match change {
    :one_more => if @spacers < max_spacers { @spacers += 1 }
    :one_fewer => if @spacers > 0 { @spacers -= 1 }
  }
}

// Couples the late wagon in, unless the yard is no longer the one that the foreman was shown.
// Another tab may have changed it a moment ago, and the gap would then be a different one.
pub fn Yard.couple_as_shown(
  edit self,
  shown: Yard,
  departure: Departure,
  late: Wagon,
  place: Placement,
) -> Bool {
  claim result
    == (old self == shown
      and shown.hindrance(late.number) is none
      and works(shown.wagons(departure), late, place, shown.spacers))
  claim if not result { identical(self, old self) }

  // The wagon goes between the two that the foreman saw on each side of the gap.
  claim if result {
    is_insertion(@wagons(departure), shown.wagons(departure), late, place)
  }

  claim if result { @spacers == shown.spacers - place.spacers() }
  claim every other: Departure {
    other == departure or @wagons(other) == (old self).wagons(other)
  }

  self == shown and @couple(departure, late, place)
}

// Couples the late wagon into a train, and takes its spacers off the siding. Returns false, and
// changes nothing, if that isn't permitted.
fn Yard.couple(edit self, departure: Departure, late: Wagon, place: Placement) -> Bool {
  spec before = old self
  claim result
    == (before.hindrance(late.number) is none
      and works(before.wagons(departure), late, place, before.spacers))
  claim if not result { identical(self, before) }
  claim if result {
    is_insertion(@wagons(departure), before.wagons(departure), late, place)
  }

  claim if result { @spacers == before.spacers - place.spacers() }
  claim every other: Departure { other == departure or @wagons(other) == before.wagons(other) }

  if @hindrance(late.number) is not none or place.spacers() > @spacers { return false }
  longer = @train(departure).with_wagon(late, place) else return false
  @train(departure) = longer
  @spacers -= place.spacers()
  true
}

// Undoes the change that led from `before` to `after`, unless that would erase a later one too.
pub fn Yard.restore(edit self, before: Yard, after: Yard) -> Bool {
  claim result == (old self == after)
  claim self == if result { before } else { old self }

  if self != after { return false }
  self = before
  true
}
