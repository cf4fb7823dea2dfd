// Works out what's wrong with a draft, and which one wagon it could do without.
import ./fitness { are_to_blame, is_fit, obeys, remaining }
import ./inspection
import ./line { Stop }
import ./rulebook { Rule }
import ./trip
import ./wagon { Wagon }

// A rule, the first leg that it's broken on, and the wagons at each place where it's broken there.
// Their positions are among the wagons that are aboard on that leg.
pub data Finding { rule: Rule, leg: Stop, culprits: List<List<Int>> }

// They come leg by leg, and in the rulebook's order on each.
pub fn of(wagons: [Wagon]) -> List<Finding> {
  claim result.is_empty() == is_fit(wagons)
  claim every finding in result { is_earliest(finding, wagons) and blames_all(finding, wagons) }
  claim every rule: Rule {
    every leg: Stop {
      obeys(remaining(wagons, leg), leg, rule) or any finding in result { finding.rule == rule }
    }
  }

  Rule.all.filter_map(rule => find(wagons, rule)).sorted_by(finding => Int(finding.leg))
}

spec fn is_earliest(finding: Finding, wagons: [Wagon]) -> Bool {
  not obeys(remaining(wagons, finding.leg), finding.leg, finding.rule) and every leg: Stop {
    Int(leg) >= Int(finding.leg) or obeys(remaining(wagons, leg), leg, finding.rule)
  }
}

spec fn blames_all(finding: Finding, wagons: [Wagon]) -> Bool {
  every culprits: List<Int> {
    finding.culprits.has(culprits)
      == are_to_blame(remaining(wagons, finding.leg), culprits, finding.rule)
  }
}

fn find(wagons: [Wagon], rule: Rule) -> Finding? {
  claim (result is none) == every leg: Stop { obeys(remaining(wagons, leg), leg, rule) }
  claim if result is some(finding) {
    finding.rule == rule and is_earliest(finding, wagons) and blames_all(finding, wagons)
  }

  leg = try Stop.all.first_where(
    leg => inspection.check(trip.aboard(wagons, leg), leg, rule) is not none
  )
  Finding { rule, leg, culprits: inspection.all_culprits(trip.aboard(wagons, leg), rule) }
}

// The wagons whose removal alone, with their spacers, would leave the train fit.
pub fn cures(wagons: [Wagon]) -> List<Wagon> {
  claim every cure: Wagon {
    result.has(cure)
      == (wagons.has(cure)
        and cure.kind != :spacer
        and is_fit(wagons.filter(other => other.number != cure.number)))
  }

  wagons.filter(wagon => wagon.kind != :spacer and is_fit_without(wagons, wagon.number))
}

fn is_fit_without(wagons: [Wagon], number: Int) -> Bool {
  claim result == is_fit(wagons.filter(other => other.number != number))

  trip.breaches(wagons.filter(other => other.number != number)).is_empty()
}
