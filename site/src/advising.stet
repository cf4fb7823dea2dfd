// Says why a wagon must wait, and what would get it moving.
import ./explaining
import ./rules/advice { Obstacle }
import ./rules/inspection
import ./rules/placement { Spacers, max_spacers }
import ./rules/planner { Plan }
import ./rules/timetable { Departure }
import ./rules/trip { Breach }
import ./rules/wagon { Wagon }
import ./rules/yard { Yard }
import ./wording { weight }

// Says which gaps a rule closes, and what would go wrong in the first of them.
pub fn obstacle(found: Obstacle, plan: Plan, wagons: [Wagon], late: Wagon) -> Text {
  trial = plan.gaps[found.gaps[0]]
  first = trial.breaches.first_where(it => it.fault.rule == found.rule) else panic("no such breach")
  example = explaining.breach(first, placement.insert(wagons, late, trial.place))
  numbers = found.gaps.map(gap => "{wording.gap_number(gap)}")

  if numbers.size == 1 { return "That closes gap {numbers[0]}. {example}" }
  closed: Text = if numbers.size == plan.gaps.size {
    "every gap"
  } else {
    "gaps {wording.listed(numbers)}"
  }

  // A limit on the whole train is passed by the same amount wherever the wagon goes.
  if first.fault.culprits.is_empty() { return "That closes {closed}. {example}" }
  "That closes {closed}. Take gap {numbers[0]}: {example[..1].lower_ascii()}{example[1..]}"
}

// Gives the limit that a waiting wagon would pass with the spacers that it needs. The obstacles
// leave that out, since they judge the wagon by itself.
pub fn hidden_limit(wagons: [Wagon], late: Wagon, on_hand: Spacers) -> Text? {
  trial = try advice.but_for_limits(wagons, late, on_hand)
  if trial.place.spacers() == 0 { return none }

  after = placement.insert(wagons, late, trial.place)
  passed = advice.first_of_each_rule(trial.breaches)
  limits = wording.listed(passed.map(found => found.fault.rule.name))
  spacers = trial.place.spacers().with_noun("spacer", "spacers")
  figures = passed.map(found => limit_passed(found, after)).join(", and ")
  "The spacers on hand would open a gap but for the train's {limits}. With {spacers} it would break {figures}."
}

// Such as "W1 after Cinder Cross, at 363 t of 360".
fn limit_passed(found: Breach, wagons: [Wagon]) -> Text {
  aboard = trip.aboard(wagons, found.leg)
  figures = if found.fault.rule == :length {
    "{inspection.metres(aboard)} m of {found.leg.max_metres}"
  } else {
    "{weight(inspection.tonnes(aboard))} of {found.leg.max_tonnes}"
  }

  "{found.fault.rule.code} {explaining.when(found.leg)}, at {figures}"
}

// Says what would get a wagon moving, when the `chosen` train can't take it.
pub fn remedy(yard: Yard, chosen: Departure, late: Wagon) -> Text {
  here: Text = if advice.spacers_needed(yard.wagons(chosen), late) is some(count) {
    "It could go with {count.with_noun("spacer", "spacers")}, but the yard has {yard.spacers} on hand."
  } else {
    "Even {max_spacers} spacers wouldn't get it into this train: pick any signal to see why."
  }

  "{here} {other_trains(yard, chosen, late)}"
}

fn other_trains(yard: Yard, chosen: Departure, late: Wagon) -> Text {
  // Every other train that more spacers would open is named, with the fewest that would do.
  claim every other: Departure {
    if other != chosen
        and not advice.trains_with_room(yard, late).has(other)
        and advice.spacers_needed(yard.wagons(other), late) is some(count) {
      result.contains("The {other.time} could take it with {count.with_noun("spacer", "spacers")}.")
    }
  }

  ready = advice.trains_with_room(yard, late)
  var sentences = List<Text>()
  if not ready.is_empty() {
    sentences.push(
      "There's a place for it on {wording.listed(ready.map(other => "the {other.time}"))}."
    )
  }

  for other in Departure.all.filter(other => other != chosen and not ready.has(other)) {
    count = advice.spacers_needed(yard.wagons(other), late) else continue
    sentences.push("The {other.time} could take it with {count.with_noun("spacer", "spacers")}.")
  }

  if sentences.is_empty() {
    "No other train has a place for it either."
  } else {
    sentences.join(" ")
  }
}
