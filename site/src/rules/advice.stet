// Works out why a wagon has to wait, and what would get it moving.
import ./placement { Spacers, max_spacers }
import ./planner { Plan, Trial }
import ./rulebook { Rule }
import ./timetable { Departure }
import ./trip { Breach }
import ./wagon { Wagon }
import ./yard { Yard }

// A rule, and the rejected gaps where the wagon by itself would break it.
pub data Obstacle { rule: Rule, gaps: List<Size> }

// Those that close the most gaps come first.
pub fn obstacles(plan: Plan) -> List<Obstacle> {
  Rule.all
    .map(rule => Obstacle { rule, gaps: gaps_closed_by(plan, rule) })
    .filter(obstacle => not obstacle.gaps.is_empty())
    .sorted_by(obstacle => -obstacle.gaps.size)
}

fn gaps_closed_by(plan: Plan, rule: Rule) -> List<Size> {
  plan.gaps
    .filter(trial => trial.breaches.any(breach => breach.fault.rule == rule))
    .map(trial => trial.place.gap)
}

// A rule is often broken on several legs in a row. This keeps just the first time for each.
pub fn first_of_each_rule(breaches: [Breach]) -> List<Breach> {
  var firsts = List<Breach>()
  for breach in breaches {
    if not firsts.any(first => first.fault.rule == breach.fault.rule) { firsts.push(breach) }
  }

  firsts
}

// The try with spacers that breaks the fewest rules at a gap. It's none if there are no spacers.
pub fn nearest_miss(wagons: [Wagon], late: Wagon, gap: Size, on_hand: Spacers) -> Trial? {
  planner.arrangements(gap, on_hand)
    .filter(place => place.spacers() > 0)
    .map(place => planner.try_placement(wagons, late, place))
    .min_by(trial => first_of_each_rule(trial.breaches).size)
}

// The fewest spacers that would get the wagon into the train, if the siding can hold that many.
pub fn spacers_needed(wagons: [Wagon], late: Wagon) -> Int? {
  permitted = planner.plan(wagons, late, max_spacers).gaps.filter(trial => trial.is_permitted())
  permitted.map(trial => trial.place.spacers()).min()
}

// The trains that can take the wagon with the spacers on hand.
pub fn trains_with_room(yard: Yard, late: Wagon) -> List<Departure> {
  Departure.all.filter(
    departure => planner.plan(yard.wagons(departure), late, yard.spacers).best is not none
  )
}
