// Says what's wrong with a train, in the foreman's words.
import ./rules/advice { Obstacle }
import ./rules/draft { Draft }
import ./rules/findings { Finding }
import ./rules/holdups { Holdup }
import ./rules/inspection { Fault }
import ./rules/line { Stop }
import ./rules/numbers { Whereabouts, max_number }
import ./rules/placement { Spacers, max_spacers }
import ./rules/planner { Plan }
import ./rules/rulebook { Separation }
import ./rules/timetable { Departure }
import ./rules/trip { Breach }
import ./rules/wagon { Mark, Wagon }
import ./rules/yard { Hindrance, Objection, Yard }
import ./wording { name, weight }

// `wagons` is the whole train as it would leave the yard.
pub fn breach(found: Breach, wagons: [Wagon]) -> Text {
  "{wording.capitalized(when(found.leg))}, {fault(found.fault, trip.aboard(wagons, found.leg), found.leg)}."
}

pub fn finding(found: Finding, wagons: [Wagon]) -> Text {
  aboard = trip.aboard(wagons, found.leg)
  faults =
    found.culprits.map(culprits => fault(Fault { rule: found.rule, culprits }, aboard, found.leg))
  "{wording.capitalized(when(found.leg))}, {faults.join(", and ")}."
}

// Says which wagons an unfit train would be fit without.
pub fn cures(wagons: [Wagon]) -> Text {
  names = findings.cures(wagons).map(cure => name_with_spacers(cure, wagons))
  match names {
    [] => "No one wagon's removal would make it fit."
    [only] => "Only the removal of {only} would make it fit."
    else => "Removing any one of {wording.listed(names)} would make it fit."
  }
}

fn name_with_spacers(wagon: Wagon, wagons: [Wagon]) -> Text {
  count = wagons.count(other => other.kind == :spacer and other.number == wagon.number)
  if count == 0 { return name(wagon) }
  "{name(wagon)} (with its {count.with_noun("spacer", "spacers")})"
}

fn when(leg: Stop) -> Text {
  if leg.previous() is some(stop) { "after {stop.title}" } else { "from the start" }
}

// Says which gaps a rule closes, and what would go wrong in the first of them.
pub fn obstacle(found: Obstacle, plan: Plan, wagons: [Wagon], late: Wagon) -> Text {
  trial = plan.gaps[found.gaps[0]]
  first = trial.breaches.first_where(it => it.fault.rule == found.rule) else panic("no such breach")
  example = breach(first, placement.insert(wagons, late, trial.place))
  numbers = found.gaps.map(gap => "{wording.gap_number(gap)}")

  if numbers.size == 1 { return "That closes gap {numbers[0]}. {example}" }
  closed: Text = if numbers.size == plan.gaps.size {
    "every gap"
  } else {
    "gaps {wording.listed(numbers)}"
  }

  // A limit on the whole train is passed by the same amount wherever the wagon goes.
  if first.fault.culprits.is_empty() { return "That closes {closed}. {example}" }
  "That closes {closed}. Take gap {numbers[0]}: {example[..1].lower_ascii()}{example[1..]}"
}

// Gives the limit that a waiting wagon would pass with the spacers that it needs. The obstacles
// leave that out, since they judge the wagon by itself.
pub fn hidden_limit(wagons: [Wagon], late: Wagon, on_hand: Spacers) -> Text? {
  trial = try advice.but_for_limits(wagons, late, on_hand)
  if trial.place.spacers() == 0 { return none }

  after = placement.insert(wagons, late, trial.place)
  passed = advice.first_of_each_rule(trial.breaches)
  limits = wording.listed(passed.map(found => found.fault.rule.name))
  spacers = trial.place.spacers().with_noun("spacer", "spacers")
  figures = passed.map(found => limit_passed(found, after)).join(", and ")
  "The spacers on hand would open a gap but for the train's {limits}. With {spacers} it would break {figures}."
}

// Such as "W1 after Cinder Cross, at 363 t of 360".
fn limit_passed(found: Breach, wagons: [Wagon]) -> Text {
  aboard = trip.aboard(wagons, found.leg)
  figures = if found.fault.rule == :length {
    "{inspection.metres(aboard)} m of {found.leg.max_metres}"
  } else {
    "{weight(inspection.tonnes(aboard))} of {found.leg.max_tonnes}"
  }

  "{found.fault.rule.code} {when(found.leg)}, at {figures}"
}

// Says what would get a wagon moving, when the `chosen` train can't take it.
pub fn remedy(yard: Yard, chosen: Departure, late: Wagon) -> Text {
  here: Text = if advice.spacers_needed(yard.wagons(chosen), late) is some(count) {
    "It could go with {count.with_noun("spacer", "spacers")}, but the yard has {yard.spacers} on hand."
  } else {
    "Even {max_spacers} spacers wouldn't get it into this train: pick any signal to see why."
  }

  "{here} {other_trains(yard, chosen, late)}"
}

fn other_trains(yard: Yard, chosen: Departure, late: Wagon) -> Text {
  // Every other train that more spacers would open is named, with the fewest that would do.
  claim every other: Departure {
    if other != chosen
        and not advice.trains_with_room(yard, late).has(other)
        and advice.spacers_needed(yard.wagons(other), late) is some(count) {
      result.contains("The {other.time} could take it with {count.with_noun("spacer", "spacers")}.")
    }
  }

  ready = advice.trains_with_room(yard, late)
  var sentences = List<Text>()
  if not ready.is_empty() {
    sentences.push(
      "There's a place for it on {wording.listed(ready.map(other => "the {other.time}"))}."
    )
  }

  for other in Departure.all.filter(other => other != chosen and not ready.has(other)) {
    count = advice.spacers_needed(yard.wagons(other), late) else continue
    sentences.push("The {other.time} could take it with {count.with_noun("spacer", "spacers")}.")
  }

  if sentences.is_empty() {
    "No other train has a place for it either."
  } else {
    sentences.join(" ")
  }
}

// Says why the yard can't take in a wagon with this number.
pub fn hindrance(found: Hindrance, number: Int) -> Text {
  match found {
    :left_the_list => "This wagon has left the waiting list since it was placed: it was coupled or struck off, or a new shift began."
    :out_of_date => "This waybill is out of date. Place the wagon again from the waiting list."
    :out_of_range => "A wagon's number is from 1 to {max_number}."
    :taken(place) => taken(number, place)
  }
}

pub fn draft_has_changes(departure: Departure) -> Text {
  "The draft of the {departure.time} has changes, and they could open or close any gap. Meanwhile, this wagon can be left waiting, or tried on another train."
}

// What the foreman has to know at once, even if he's in the middle of a question.
pub table warning(holdup: Holdup) -> Str? {
  :hindered(:out_of_date) => "This wagon's entry on the waiting list has been updated in another tab. Place it again to use the new details."
  else                    => none
}

// Says why each of the wagons on offer that can't be put back has to stay out.
pub fn kept_out(yard: Yard) -> List<Text> {
  yard.struck_off().filter_map(entry => {
    why = taken(entry.wagon.number, try yard.whereabouts(entry.wagon.number))
    "{wording.capitalized(name(entry.wagon))} can't be put back yet. {why} If that's a different wagon, give it another number first."
  })
}

pub fn objection(found: Objection, departure: Departure) -> Text {
  why: Text = match found {
    :train_changed =>
      "The {departure.time} has changed since it was opened, so cancel it and begin again."
    :taken(number, place) => taken(number, place)
    :unfit => "It breaks the rulebook."
  }

  "The draft can't be saved. {why}"
}

pub fn saved(draft: Draft, sent_away: Int) -> Text {
  var sentences: List<Text> = ["The {draft.departure.time} is saved."]
  if not draft.to_wait().is_empty() {
    sentences.push(
      "{draft.to_wait().size.with_noun("wagon joins", "wagons join")} the waiting list."
    )
  }

  if sent_away > 0 {
    sentences.push(
      "The siding is full, so {sent_away.with_noun("spacer was", "spacers were")} sent away."
    )
  }

  sentences.join(" ")
}

pub fn taken(number: Int, place: Whereabouts) -> Text {
  whereabouts: Text = match place {
    :train(departure) => "on the {departure.time}"
    :waiting_list => "on the waiting list"
    :draft => "in the draft"
    :taken_out => "been taken out in the draft, and will join the waiting list"
  }

  "Number {number} is taken, by a wagon that's {whereabouts}."
}

// Returns a clause with no capital or full stop. `aboard` has just the wagons on this leg.
pub fn fault(found: Fault, aboard: [Wagon], leg: Stop) -> Text {
  culprits = found.culprits.map(at => aboard[at])
  match found.rule {
    :length => "the train would be {inspection.metres(aboard)} m long, and the limit for {leg.terrain} is {leg.max_metres} m"
    :weight => "the wagons would weigh {weight(inspection.tonnes(aboard))}, and the limit for {leg.terrain} is {leg.max_tonnes} t"
    :light_wagon => overloaded(aboard, found.culprits[0])
    :brake_share => "the brakes would hold {inspection.braked_percent(aboard)}% of the weight, and the least for {leg.terrain} is {leg.min_braked_percent}%"
    :last_wagon => "{name(culprits[0])} would be last, with its brakes cut out"
    :unbraked_pair => "{name(culprits[0])} and {name(culprits[1])} would be side by side, both with their brakes cut out"
    :engine => near_engine(aboard, found.culprits[0])
    :explosives => too_close(aboard, found.culprits, :explosives)
    :fire => too_close(aboard, found.culprits, :fire)
    :poison => too_close(aboard, found.culprits, :poison)
    :shifting => too_close(aboard, found.culprits, :shifting)
  }
}

fn overloaded(aboard: [Wagon], at: Int) -> Text {
  behind = inspection.tonnes(aboard[at + 1..])
  "{name(aboard[at])} would have {weight(behind)} behind it, and at {weight(aboard[at].tonnes)} it may only have {rulebook.max_tonnes_behind_light} t"
}

fn near_engine(aboard: [Wagon], at: Int) -> Text {
  marks = aboard[at].marks.filter(mark => at < rulebook.clearance_from_engine(mark))
  "{marked(aboard[at], marks)} would be {distance(at)} the engine"
}

fn too_close(aboard: [Wagon], culprits: [Int], separation: Separation) -> Text {
  (hazard, neighbor) = (aboard[culprits[0]], aboard[culprits[1]])
  between = (culprits[0] - culprits[1]).abs() - 1
  at_risk = neighbor.marks.filter(mark => rulebook.keeps_away(separation, mark))
  "{marked(hazard, [separation.hazard])} would be {distance(between)} {marked(neighbor, at_risk)}"
}

fn marked(wagon: Wagon, marks: [Mark]) -> Text {
  "{name(wagon)} ({marks.map(mark => mark.title).join(", ")})"
}

fn distance(between: Int) -> Text {
  if between == 0 { "next to" } else { "only {between.with_noun("wagon", "wagons")} from" }
}
