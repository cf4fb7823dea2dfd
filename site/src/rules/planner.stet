// Tries a late wagon in every gap, and picks the permitted one that takes the least shunting.
import ./cutting
import ./fitness { is_fit }
import ./line { Stop }
import ./placement { Placement, Spacers, inserted }
import ./shunting
import ./timing
import ./trip { Breach }
import ./wagon { Wagon }

// What a placement would cost, and the rules that it would break.
pub data Trial { place: Placement, minutes: Int, breaches: List<Breach> }

pub fn Trial.is_permitted(self) -> Bool { @breaches.is_empty() }

// `gaps` has a trial for each gap, from the front. `best` is none if the wagon has to wait.
pub data Plan { gaps: List<Trial>, best: Trial? }

// Whether the placement is one that the yard can make, and leaves the train fit for every leg.
pub spec fn works(wagons: [Wagon], late: Wagon, place: Placement, on_hand: Spacers) -> Bool {
  place.gap <= wagons.size and place.spacers() <= on_hand and is_fit(inserted(wagons, late, place))
}

// Whether a trial's minutes and broken rules are truly those of its placement.
pub spec fn is_truthful(trial: Trial, wagons: [Wagon], late: Wagon) -> Bool {
  if trial.place.gap > wagons.size { return false }
  after = inserted(wagons, late, trial.place)
  trial.minutes == timing.minutes_for(wagons, late, trial.place)
    and trial.breaches.is_empty() == is_fit(after)
    and trip.is_in_order(trial.breaches)
    and (every leg: Stop { trip.names_all(trial.breaches, after, leg) })
    and every breach in trial.breaches { trip.is_real(breach, after) }
}

// Whether `a` is at least as good a choice as `b`, if they take the same time. The fewest spacers
// win, then the gap nearest the rear, and then the most spacers ahead of the wagon.
spec fn wins_tie(a: Placement, b: Placement) -> Bool {
  if a.ahead + a.behind != b.ahead + b.behind { return a.ahead + a.behind < b.ahead + b.behind }
  if a.gap != b.gap { a.gap > b.gap } else { a.ahead >= b.ahead }
}

pub fn plan(wagons: [Wagon], late: Wagon, on_hand: Spacers) -> Plan {
  // Every gap is answered, and one that's rejected can't be made to work with the spacers on hand.
  claim result.gaps.size == wagons.size + 1
  claim every gap, trial in result.gaps {
    trial.place.gap == gap and is_truthful(trial, wagons, late)
  }

  claim every trial in result.gaps {
    if trial.is_permitted() { works(wagons, late, trial.place, on_hand) }
  }

  claim every place: Placement {
    if works(wagons, late, place, on_hand) { result.gaps[place.gap].is_permitted() }
  }

  // A permitted gap is offered with no spacer to spare, and a rejected one is judged with none.
  claim every place: Placement {
    if works(wagons, late, place, on_hand) { wins_tie(result.gaps[place.gap].place, place) }
  }

  claim every trial in result.gaps {
    trial.is_permitted() or trial.place.ahead == trial.place.behind == 0
  }

  // The choice works, nothing that works is quicker, and the wagon waits only if nothing works.
  claim if result.best is some(best) { result.gaps.has(best) and best.is_permitted() }
  claim every place: Placement {
    if works(wagons, late, place, on_hand) { result.best is not none }
  }

  claim every place: Placement {
    if works(wagons, late, place, on_hand) and result.best is some(best) {
      best.minutes <= timing.minutes_for(wagons, late, place)
    }
  }

  claim every place: Placement {
    if works(wagons, late, place, on_hand) and result.best is some(best) {
      best.minutes < timing.minutes_for(wagons, late, place) or wins_tie(best.place, place)
    }
  }

  // At any one gap, each spacer only adds its own four minutes.
  prove every place: Placement {
    if place.gap <= wagons.size {
      timing.minutes_for(wagons, late, place)
        == timing.minutes_for(wagons, late, Placement { gap: place.gap }) + 4 * place.spacers()
    }
  } by {
    if place.gap <= wagons.size { cutting.spacers_add_no_cut(wagons, late, place) }
  }

  gaps = List.filled_by(wagons.size + 1, gap => try_gap(wagons, late, gap, on_hand))
  Plan { gaps, best: quickest(gaps) }
}

// A tie goes to the fewest spacers, and then to the gap nearest the rear.
fn quickest(gaps: [Trial]) -> Trial? {
  claim if result is some(best) { gaps.has(best) and best.is_permitted() }
  claim every trial in gaps {
    if trial.is_permitted() { result is some(best) and best.minutes <= trial.minutes }
  }

  claim every trial in gaps {
    if trial.is_permitted() and result is some(best) and best.minutes == trial.minutes {
      best.place.spacers() < trial.place.spacers()
        or (best.place.spacers() == trial.place.spacers() and best.place.gap >= trial.place.gap)
    }
  }

  gaps
    .filter(trial => trial.is_permitted())
    .min_by(trial => (trial.minutes, trial.place.spacers(), -trial.place.gap))
}

// Returns the way into this gap that takes the fewest spacers. If there's none, it returns the
// wagon's trial by itself, which names the rules that it breaks.
fn try_gap(wagons: [Wagon], late: Wagon, gap: Size, on_hand: Spacers) -> Trial {
  require gap <= wagons.size
  claim result.place.gap == gap and result.place.spacers() <= on_hand
  claim is_truthful(result, wagons, late)
  claim result.is_permitted() or result.place.spacers() == 0
  claim every place: Placement {
    if place.gap == gap and works(wagons, late, place, on_hand) {
      result.is_permitted() and wins_tie(result.place, place)
    }
  }

  for place in arrangements(gap, on_hand) {
    trial = try_placement(wagons, late, place)
    if trial.is_permitted() { return trial }
  }

  try_placement(wagons, late, Placement { gap })
}

pub fn try_placement(wagons: [Wagon], late: Wagon, place: Placement) -> Trial {
  require place.gap <= wagons.size
  claim result.place == place and is_truthful(result, wagons, late)

  Trial {
    place,
    minutes: shunting.measure(wagons, late, place).minutes(),
    breaches: trip.breaches(placement.insert(wagons, late, place)),
  }
}

// Every way to set out the spacers on hand at a gap, beginning with those that take the fewest,
// and among those, with the most ahead.
pub fn arrangements(gap: Size, on_hand: Spacers) -> List<Placement> {
  claim every place: Placement {
    result.has(place) == (place.gap == gap and place.spacers() <= on_hand)
  }

  claim every later in 0..result.size {
    every earlier in 0..later { wins_tie(result[earlier], result[later]) }
  }

  var places = List<Placement>()
  for count in 0..=on_hand {
    for behind in 0..=count {
      places.push(Placement { gap, ahead: count - behind, behind })
    }
  }

  places
}
