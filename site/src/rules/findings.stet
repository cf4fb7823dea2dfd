// Works out what's wrong with a draft, and which one wagon it could do without.
import ./fitness { are_to_blame, is_fit, obeys, remaining }
import ./inspection
import ./line { Stop }
import ./rulebook { Rule, Separation }
import ./trip
import ./wagon { Wagon, Weight }

// A rule, the first leg that it's broken on, and the wagons at each place where it's broken there.
// Their positions are among the wagons that are aboard on that leg.
pub data Finding { rule: Rule, leg: Stop, culprits: List<List<Int>> }

// They come leg by leg, and in the rulebook's order on each.
pub fn of(wagons: [Wagon]) -> List<Finding> {
  claim result.is_empty() == is_fit(wagons)
  claim every finding in result { is_earliest(finding, wagons) and blames_all(finding, wagons) }
  claim every rule: Rule {
    every leg: Stop {
      obeys(remaining(wagons, leg), leg, rule) or any finding in result { finding.rule == rule }
    }
  }

  Rule.all.filter_map(rule => find(wagons, rule)).sorted_by(finding => Int(finding.leg))
}

spec fn is_earliest(finding: Finding, wagons: [Wagon]) -> Bool {
  not obeys(remaining(wagons, finding.leg), finding.leg, finding.rule) and every leg: Stop {
    Int(leg) >= Int(finding.leg) or obeys(remaining(wagons, leg), leg, finding.rule)
  }
}

spec fn blames_all(finding: Finding, wagons: [Wagon]) -> Bool {
  every culprits: List<Int> {
    finding.culprits.has(culprits)
      == are_to_blame(remaining(wagons, finding.leg), culprits, finding.rule)
  }
}

fn find(wagons: [Wagon], rule: Rule) -> Finding? {
  claim (result is none) == every leg: Stop { obeys(remaining(wagons, leg), leg, rule) }
  claim if result is some(finding) {
    finding.rule == rule and is_earliest(finding, wagons) and blames_all(finding, wagons)
  }

  leg = try Stop.all.first_where(
    leg => inspection.check(trip.aboard(wagons, leg), leg, rule) is not none
  )
  Finding { rule, leg, culprits: all_culprits(trip.aboard(wagons, leg), rule) }
}

// An inspection stops at the first place where a rule is broken. This goes on to the others.
fn all_culprits(wagons: [Wagon], rule: Rule) -> List<List<Int>> {
  claim every culprits: List<Int> { result.has(culprits) == are_to_blame(wagons, culprits, rule) }

  prove every culprits: List<Int> {
    (if culprits.size == 1 { culprits == [culprits[0]] })
      and (if culprits.size == 2 {
        culprits == [culprits[1] - 1, culprits[1]] or culprits[0] + 1 != culprits[1]
      })
  }

  match rule {
    :length | :weight | :brake_share => [[]]
    :light_wagon => positions(wagons).filter(at => is_overloaded(wagons, at)).map(at => [at])
    :last_wagon => if wagons.is_empty() { [] } else { [[wagons.size - 1]] }
    :unbraked_pair =>
      positions(wagons).filter(at => follows_unbraked(wagons, at)).map(at => [at - 1, at])
    :engine => positions(wagons).filter(at => is_near_engine(wagons, at)).map(at => [at])
    :explosives => all_too_close(wagons, :explosives)
    :fire => all_too_close(wagons, :fire)
    :poison => all_too_close(wagons, :poison)
    :shifting => all_too_close(wagons, :shifting)
  }
}

fn positions(wagons: [Wagon]) -> List<Int> {
  claim every at: Int { result.has(at) == (0 <= at < wagons.size) }

  List.filled_by(wagons.size, at => Int(at))
}

fn is_overloaded(wagons: [Wagon], at: Int) -> Bool {
  wagons[at].tonnes < rulebook.light_under_tonnes
    and inspection.tonnes(wagons[at + 1..]) > Weight(rulebook.max_tonnes_behind_light)
}

fn follows_unbraked(wagons: [Wagon], at: Int) -> Bool {
  at > 0 and wagons[at - 1].brakes == :cut_out and wagons[at].brakes == :cut_out
}

fn is_near_engine(wagons: [Wagon], at: Int) -> Bool {
  wagons[at].marks.any(mark => at < rulebook.clearance_from_engine(mark))
}

fn all_too_close(wagons: [Wagon], separation: Separation) -> List<List<Int>> {
  claim every culprits: List<Int> {
    result.has(culprits) == are_to_blame(wagons, culprits, separation.rule)
  }

  var pairs = List<List<Int>>()
  for at in 0..wagons.size {
    for other in 0..wagons.size {
      invariant every pair: List<Int> {
        pairs.has(pair)
          == (are_to_blame(wagons, pair, separation.rule)
            and (pair[0] < at or (pair[0] == at and pair[1] < other)))
      }

      if is_too_close(wagons, at, other, separation) { pairs.push([at, other]) }
    }
  }

  pairs
}

fn is_too_close(wagons: [Wagon], at: Int, other: Int, separation: Separation) -> Bool {
  require 0 <= at < wagons.size and 0 <= other < wagons.size
  claim result == fitness.endangers(wagons, at, other, separation.rule)

  other != at
    and (other - at).abs() <= separation.between
    and wagons[at].marks.has(separation.hazard)
    and wagons[other].marks.any(mark => rulebook.keeps_away(separation, mark))
}

// The wagons whose removal alone, with their spacers, would leave the train fit.
pub fn cures(wagons: [Wagon]) -> List<Wagon> {
  claim every cure: Wagon {
    result.has(cure)
      == (wagons.has(cure)
        and cure.kind != :spacer
        and is_fit(wagons.filter(other => other.number != cure.number)))
  }

  wagons.filter(wagon => wagon.kind != :spacer and is_fit_without(wagons, wagon.number))
}

fn is_fit_without(wagons: [Wagon], number: Int) -> Bool {
  claim result == is_fit(wagons.filter(other => other.number != number))

  trip.breaches(wagons.filter(other => other.number != number)).is_empty()
}
