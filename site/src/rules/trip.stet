// Follows a train down the line. At each stop its wagons come off, wherever they stand, and the
// rest close up. That makes new neighbors and a new last wagon, so each leg is inspected afresh.
import ./fitness { are_to_blame, is_fit, obeys, remaining }
import ./inspection { Fault }
import ./line { Stop }
import ./rulebook { Rule }
import ./wagon { Wagon }

// The fault's positions are among the wagons that are aboard on that leg.
pub data Breach { leg: Stop, fault: Fault }

pub fn aboard(wagons: [Wagon], leg: Stop) -> List<Wagon> {
  claim result == remaining(wagons, leg)

  wagons.filter(wagon => Int(wagon.stop) >= Int(leg))
}

pub fn set_down(wagons: [Wagon], stop: Stop) -> List<Wagon> {
  wagons.filter(wagon => wagon.stop == stop)
}

// Every wagon leaves the yard, and at each stop it's either set down or carried on.
pub proof fn none_goes_missing(wagons: [Wagon], stop: Stop, next: Stop) {
  claim aboard(wagons, :millbrook) == wagons
  claim if Int(next) == Int(stop) + 1 {
    aboard(wagons, stop).size == set_down(wagons, stop).size + aboard(wagons, next).size
  }

  claim aboard(wagons, :saltmarsh) == set_down(wagons, :saltmarsh)
}

pub spec fn is_real(breach: Breach, wagons: [Wagon]) -> Bool {
  on_leg = remaining(wagons, breach.leg)
  not obeys(on_leg, breach.leg, breach.fault.rule)
    and are_to_blame(on_leg, breach.fault.culprits, breach.fault.rule)
}

// Whether each rule that's broken on this leg is among the breaches.
pub spec fn names_all(found: [Breach], wagons: [Wagon], leg: Stop) -> Bool {
  every rule: Rule {
    obeys(remaining(wagons, leg), leg, rule)
      or any breach in found { breach.leg == leg and breach.fault.rule == rule }
  }
}

// Whether the breaches go leg by leg, and in the rulebook's order on each, with none repeated.
pub spec fn is_in_order(found: [Breach]) -> Bool {
  every later in 0..found.size {
    every earlier in 0..later { comes_before(found[earlier], found[later]) }
  }
}

spec fn comes_before(a: Breach, b: Breach) -> Bool {
  Int(a.leg) < Int(b.leg) or (a.leg == b.leg and Int(a.fault.rule) < Int(b.fault.rule))
}

// Lists each rule that's broken on each leg, in the order of the trip.
pub fn breaches(wagons: [Wagon]) -> List<Breach> {
  claim result.is_empty() == is_fit(wagons)
  claim every breach in result { is_real(breach, wagons) }
  claim every leg: Stop { names_all(result, wagons, leg) }
  claim is_in_order(result)

  Stop.all.flat_map(leg => breaches_on(wagons, leg))
}

pub fn breaches_on(wagons: [Wagon], leg: Stop) -> List<Breach> {
  claim result.is_empty() == (every rule: Rule { obeys(remaining(wagons, leg), leg, rule) })
  claim every breach in result { breach.leg == leg and is_real(breach, wagons) }
  claim names_all(result, wagons, leg) and is_in_order(result)

  on_leg = aboard(wagons, leg)
  Rule.all.filter_map(rule => inspection.check(on_leg, leg, rule)
    .map(fault => Breach { leg, fault }))
}

// What must never happen on the line, said without the rulebook's help.
pub proof fn does_no_harm(wagons: [Wagon], leg: Stop, at: Int) {
  spec train = remaining(wagons, leg)

  require is_fit(wagons) and 0 <= at < train.size

  // If a coupling parts, the piece that's left behind has brakes of its own.
  claim any behind in at..train.size { train[behind].brakes != :cut_out }

  // Explosives never ride beside the crew, or beside anything that could set them off.
  claim if train[at].marks.has(:explosive) {
    at > 0 and every other in 0..train.size {
      if other == at - 1 or other == at + 1 {
        not train[other].marks.has(:flame) and not train[other].marks.has(:shifting)
      }
    }
  }

  // Poison never rides beside food.
  claim if at > 0 and train[at].marks.has(:toxic) { not train[at - 1].marks.has(:food) }
  claim if at > 0 and train[at].marks.has(:food) { not train[at - 1].marks.has(:toxic) }
}
