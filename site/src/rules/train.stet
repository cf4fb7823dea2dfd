import json { Json }
import ./fitness { is_fit }
import ./placement { Placement, inserted, is_insertion }
import ./trip
import ./wagon { Wagon }

// An assembled train. There's no way to have one that breaks a rule on any leg, even by editing
// what the browser has saved.
pub type Train { pub readonly wagons: List<Wagon> } where trip.breaches(wagons).is_empty()
  claim is_fit(@wagons)

pub Train is Json

// Returns none if the wagons would break a rule.
pub fn assemble(wagons: [Wagon]) -> Train? {
  claim (result is none) == not is_fit(wagons)
  claim if result is some(train) { train.wagons == wagons }

  if trip.breaches(wagons).is_empty() { Train { wagons } } else { none }
}

// Returns the train with the late wagon in it, or none if that isn't permitted.
pub fn Train.with_wagon(self, late: Wagon, place: Placement) -> Train? {
  claim (result is not none)
    == (place.gap <= @wagons.size and is_fit(inserted(@wagons, late, place)))
  claim if result is some(train) { is_insertion(train.wagons, @wagons, late, place) }

  if place.gap > @wagons.size { return none }
  assemble(placement.insert(@wagons, late, place))
}
