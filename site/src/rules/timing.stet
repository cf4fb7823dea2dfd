// How long shunting takes, as the claims read it. None of it runs, and it shares no function or
// number with the code that's proved against it.
import ./fitness { remaining }
import ./line { Stop }
import ./placement { Placement, inserted }
import ./wagon { Wagon }

// The cuts are counted in the train as it would really run, with its spacers.
pub spec fn minutes_for(wagons: [Wagon], late: Wagon, place: Placement) -> Int {
  require place.gap <= wagons.size

  extra_cuts = cuts(inserted(wagons, late, place)) - cuts(wagons)
  opening(wagons, place.gap) + 5 + 4 * (place.ahead + place.behind) + 6 * extra_cuts
}

// The train is opened from its quicker end.
pub spec fn opening(wagons: [Wagon], gap: Int) -> Int { min(3 + 2 * gap, 2 * (wagons.size - gap)) }

// The cuts that the crew makes on the whole trip.
pub spec fn cuts(wagons: [Wagon]) -> Int {
  cuts_at(wagons, :millbrook)
    + cuts_at(wagons, :cinder_cross)
    + cuts_at(wagons, :high_tor)
    + cuts_at(wagons, :saltmarsh)
}

pub spec fn cuts_at(wagons: [Wagon], stop: Stop) -> Int { runs(remaining(wagons, stop), stop) }

// The unbroken runs of wagons that are for this stop.
pub spec fn runs(wagons: [Wagon], stop: Stop) -> Int {
  claim 0 <= result <= wagons.size

  if wagons.is_empty() { return 0 }
  front = wagons[..wagons.size - 1]
  runs(front, stop) + Int(ends_for(wagons, stop) and not ends_for(front, stop))
}

pub spec fn begins_for(wagons: [Wagon], stop: Stop) -> Bool {
  wagons.size > 0 and wagons[0].stop == stop
}

pub spec fn ends_for(wagons: [Wagon], stop: Stop) -> Bool {
  wagons.size > 0 and wagons[wagons.size - 1].stop == stop
}
