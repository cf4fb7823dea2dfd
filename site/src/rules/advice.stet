// Works out why a wagon has to wait, and what would get it moving.
import ./fitness { obeys, remaining }
import ./line { Stop }
import ./placement { Placement, Spacers, inserted, max_spacers }
import ./planner { Plan, Trial, works }
import ./rulebook { Rule }
import ./timetable { Departure }
import ./trip { Breach }
import ./wagon { Wagon }
import ./yard { Yard }

// A rule, and the rejected gaps where the wagon by itself would break it.
pub data Obstacle { rule: Rule, gaps: List<Size> }

// Those that close the most gaps come first.
pub fn obstacles(plan: Plan) -> List<Obstacle> {
  // Every rule that a gap breaks is given as a reason, and each reason lists just the gaps it
  // closes.
  claim every rule: Rule {
    (any obstacle in result { obstacle.rule == rule })
      == any trial in plan.gaps { breaks(trial, rule) }
  }

  claim every obstacle in result {
    every gap: Size { obstacle.gaps.has(gap) == closes(plan, obstacle.rule, gap) }
  }

  Rule.all
    .map(rule => Obstacle { rule, gaps: gaps_closed_by(plan, rule) })
    .filter(obstacle => not obstacle.gaps.is_empty())
    .sorted_by(obstacle => -obstacle.gaps.size)
}

spec fn breaks(trial: Trial, rule: Rule) -> Bool {
  any breach in trial.breaches { breach.fault.rule == rule }
}

spec fn closes(plan: Plan, rule: Rule, gap: Size) -> Bool {
  any trial in plan.gaps { trial.place.gap == gap and breaks(trial, rule) }
}

fn gaps_closed_by(plan: Plan, rule: Rule) -> List<Size> {
  claim every gap: Size { result.has(gap) == closes(plan, rule, gap) }
  claim result.is_empty() == every trial in plan.gaps { not breaks(trial, rule) }

  plan.gaps
    .filter(trial => trial.breaches.any(breach => breach.fault.rule == rule))
    .map(trial => trial.place.gap)
}

// A rule is often broken on several legs in a row. This keeps just the first time for each.
pub fn first_of_each_rule(breaches: [Breach]) -> List<Breach> {
  claim every first in result { breaches.has(first) }
  claim every breach in breaches {
    any first in result { first.fault.rule == breach.fault.rule }
  }

  var firsts = List<Breach>()
  for breach in breaches {
    if not firsts.any(first => first.fault.rule == breach.fault.rule) { firsts.push(breach) }
  }

  firsts
}

// The try with spacers that breaks the fewest rules at a gap. It's none if there are no spacers.
pub fn nearest_miss(wagons: [Wagon], late: Wagon, gap: Size, on_hand: Spacers) -> Trial? {
  planner.arrangements(gap, on_hand)
    .filter(place => place.spacers() > 0)
    .map(place => planner.try_placement(wagons, late, place))
    .min_by(trial => first_of_each_rule(trial.breaches).size)
}

// Whether the placement is one that the yard can make, and breaks no rule but length or weight.
spec fn works_but_for_limits(
  wagons: [Wagon],
  late: Wagon,
  place: Placement,
  on_hand: Spacers,
) -> Bool {
  place.gap <= wagons.size
    and place.spacers() <= on_hand
    and is_fit_but_for_limits(inserted(wagons, late, place))
}

spec fn is_fit_but_for_limits(wagons: [Wagon]) -> Bool {
  every leg: Stop {
    every rule: Rule {
      rule is :length | :weight or obeys(remaining(wagons, leg), leg, rule)
    }
  }
}

// The try with the fewest spacers that only the train's length or weight could stop. Those two are
// the same in any gap, so any such try has the figures of them all.
pub fn but_for_limits(wagons: [Wagon], late: Wagon, on_hand: Spacers) -> Trial? {
  claim if result is some(trial) {
    planner.is_truthful(trial, wagons, late)
      and works_but_for_limits(wagons, late, trial.place, on_hand)
  }

  claim every place: Placement {
    if works_but_for_limits(wagons, late, place, on_hand) {
      result is some(trial) and trial.place.spacers() <= place.spacers()
    }
  }

  every_placement(wagons.size, on_hand)
    .filter_map(place => try_but_for_limits(wagons, late, place))
    .min_by(trial => trial.place.spacers())
}

fn every_placement(last_gap: Size, on_hand: Spacers) -> List<Placement> {
  claim every place: Placement {
    result.has(place) == (place.gap <= last_gap and place.spacers() <= on_hand)
  }

  var places = List<Placement>()
  for gap in 0..last_gap + 1 { places.append(planner.arrangements(gap, on_hand)) }

  places
}

fn try_but_for_limits(wagons: [Wagon], late: Wagon, place: Placement) -> Trial? {
  require place.gap <= wagons.size
  claim (result is not none) == is_fit_but_for_limits(inserted(wagons, late, place))
  claim if result is some(trial) {
    trial.place == place and planner.is_truthful(trial, wagons, late)
  }

  trial = planner.try_placement(wagons, late, place)
  if trial.breaches.all(breach => breach.fault.rule is :length | :weight) { trial } else { none }
}

// The fewest spacers that would get the wagon into the train, if the siding can hold that many.
pub fn spacers_needed(wagons: [Wagon], late: Wagon) -> Int? {
  claim every place: Placement {
    if works(wagons, late, place, max_spacers) {
      result is some(count) and count <= place.spacers()
    }
  }

  claim if result is some(count) {
    any place: Placement {
      works(wagons, late, place, max_spacers) and place.spacers() == count
    }
  }

  permitted = planner.plan(wagons, late, max_spacers).gaps.filter(trial => trial.is_permitted())
  permitted.map(trial => trial.place.spacers()).min()
}

// The trains that can take the wagon with the spacers on hand.
pub fn trains_with_room(yard: Yard, late: Wagon) -> List<Departure> {
  claim every departure: Departure {
    result.has(departure)
      == any place: Placement { works(yard.wagons(departure), late, place, yard.spacers) }
  }

  Departure.all.filter(
    departure => planner.plan(yard.wagons(departure), late, yard.spacers).best is not none
  )
}
