// Says what's wrong with a train, in the foreman's words.
import ./rules/findings { Finding }
import ./rules/inspection { Fault }
import ./rules/line { Stop }
import ./rules/rulebook { Separation }
import ./rules/trip { Breach }
import ./rules/wagon { Mark, Wagon }
import ./wording { name, weight }

// `wagons` is the whole train as it would leave the yard.
pub fn breach(found: Breach, wagons: [Wagon]) -> Text {
  "{wording.capitalized(when(found.leg))}, {fault(found.fault, trip.aboard(wagons, found.leg), found.leg)}."
}

pub fn finding(found: Finding, wagons: [Wagon]) -> Text {
  aboard = trip.aboard(wagons, found.leg)
  faults =
    found.culprits.map(culprits => fault(Fault { rule: found.rule, culprits }, aboard, found.leg))
  "{wording.capitalized(when(found.leg))}, {faults.join(", and ")}."
}

// Says which wagons an unfit train would be fit without.
pub fn cures(wagons: [Wagon]) -> Text {
  names = findings.cures(wagons).map(cure => name_with_spacers(cure, wagons))
  match names {
    [] => "No one wagon's removal would make it fit."
    [only] => "Only the removal of {only} would make it fit."
    else => "Removing any one of {wording.listed(names)} would make it fit."
  }
}

fn name_with_spacers(wagon: Wagon, wagons: [Wagon]) -> Text {
  count = wagons.count(other => other.kind == :spacer and other.number == wagon.number)
  if count == 0 { return name(wagon) }
  "{name(wagon)} (with its {count.with_noun("spacer", "spacers")})"
}

pub fn when(leg: Stop) -> Text {
  if leg.previous() is some(stop) { "after {stop.title}" } else { "from the start" }
}

// Returns a clause with no capital or full stop. `aboard` has just the wagons on this leg.
pub fn fault(found: Fault, aboard: [Wagon], leg: Stop) -> Text {
  culprits = found.culprits.map(at => aboard[at])
  match found.rule {
    :length => "the train would be {inspection.metres(aboard)} m long, and the limit for {leg.terrain} is {leg.max_metres} m"
    :weight => "the wagons would weigh {weight(inspection.tonnes(aboard))}, and the limit for {leg.terrain} is {leg.max_tonnes} t"
    :light_wagon => overloaded(aboard, found.culprits[0])
    :brake_share => "the brakes would hold {inspection.braked_percent(aboard)}% of the weight, and the least for {leg.terrain} is {leg.min_braked_percent}%"
    :last_wagon => "{name(culprits[0])} would be last, with its brakes cut out"
    :unbraked_pair => "{name(culprits[0])} and {name(culprits[1])} would be side by side, both with their brakes cut out"
    :engine => near_engine(aboard, found.culprits[0])
    :explosives => too_close(aboard, found.culprits, :explosives)
    :fire => too_close(aboard, found.culprits, :fire)
    :poison => too_close(aboard, found.culprits, :poison)
    :shifting => too_close(aboard, found.culprits, :shifting)
  }
}

fn overloaded(aboard: [Wagon], at: Int) -> Text {
  behind = inspection.tonnes(aboard[at + 1..])
  "{name(aboard[at])} would have {weight(behind)} behind it, and at {weight(aboard[at].tonnes)} it may only have {rulebook.max_tonnes_behind_light} t"
}

fn near_engine(aboard: [Wagon], at: Int) -> Text {
  marks = aboard[at].marks.filter(mark => at < rulebook.clearance_from_engine(mark))
  "{marked(aboard[at], marks)} would be {distance(at)} the engine"
}

fn too_close(aboard: [Wagon], culprits: [Int], separation: Separation) -> Text {
  (hazard, neighbor) = (aboard[culprits[0]], aboard[culprits[1]])
  between = (culprits[0] - culprits[1]).abs() - 1
  at_risk = neighbor.marks.filter(mark => rulebook.keeps_away(separation, mark))
  "{marked(hazard, [separation.hazard])} would be {distance(between)} {marked(neighbor, at_risk)}"
}

fn marked(wagon: Wagon, marks: [Mark]) -> Text {
  "{name(wagon)} ({marks.map(mark => mark.title).join(", ")})"
}

fn distance(between: Int) -> Text {
  if between == 0 { "next to" } else { "only {between.with_noun("wagon", "wagons")} from" }
}
