// What it means for a train to be fit for its trip. This is the rulebook as the claims read it.
// None of it runs, and it shares no function with the code that's proved against it.
import ./line { Stop }
import ./rulebook { Rule }
import ./wagon { Mark, Wagon, Weight }

// Every rule is obeyed on every leg, by the wagons that haven't come off yet.
pub spec fn is_fit(wagons: [Wagon]) -> Bool {
  every leg: Stop {
    every rule: Rule { obeys(remaining(wagons, leg), leg, rule) }
  }
}

pub spec fn remaining(wagons: [Wagon], leg: Stop) -> [Wagon] {
  wagons.filter(wagon => Int(wagon.stop) >= Int(leg))
}

pub spec fn obeys(wagons: [Wagon], leg: Stop, rule: Rule) -> Bool {
  match rule {
    :length => 18 + wagons.sum(wagon => wagon.kind.metres) <= leg.max_metres
    :weight => weight(wagons) <= Weight(leg.max_tonnes)
    :light_wagon => every at in 0..wagons.size { not is_overloaded(wagons, at) }
    :brake_share => 100 * wagons.sum(held) >= leg.min_braked_percent * weight(wagons)
    :last_wagon => wagons.is_empty() or wagons[wagons.size - 1].brakes != :cut_out
    :unbraked_pair => every at in 1..wagons.size { not follows_unbraked(wagons, at) }
    :engine => every at in 0..wagons.size { not endangers_crew(wagons, at) }
    else => every i in 0..wagons.size {
      every j in 0..wagons.size { not endangers(wagons, i, j, rule) }
    }
  }
}

// Whether these are the positions of wagons that break the rule. A limit on the whole train is no
// one wagon's fault.
pub spec fn are_to_blame(wagons: [Wagon], culprits: [Int], rule: Rule) -> Bool {
  match rule {
    :length | :weight | :brake_share => culprits.is_empty()
    :light_wagon => culprits.size == 1 and is_overloaded(wagons, culprits[0])
    :last_wagon => culprits.size == 1 and 0 <= culprits[0] == wagons.size - 1
    :unbraked_pair => culprits.size == 2
      and culprits[0] + 1 == culprits[1]
      and follows_unbraked(wagons, culprits[1])
    :engine => culprits.size == 1 and endangers_crew(wagons, culprits[0])
    else => culprits.size == 2 and endangers(wagons, culprits[0], culprits[1], rule)
  }
}

spec fn weight(wagons: [Wagon]) -> Weight { wagons.sum(wagon => wagon.tonnes) }

spec fn held(wagon: Wagon) -> Weight {
  if wagon.brakes == :working {
    wagon.tonnes
  } else if wagon.brakes == :weak {
    Weight(wagon.tonnes.units / 2000)
  } else {
    0
  }
}

pub spec fn is_overloaded(wagons: [Wagon], at: Int) -> Bool {
  0 <= at < wagons.size and wagons[at].tonnes < 20 and weight(wagons[at + 1..]) > 250
}

pub spec fn follows_unbraked(wagons: [Wagon], at: Int) -> Bool {
  1 <= at < wagons.size and wagons[at - 1].brakes == :cut_out and wagons[at].brakes == :cut_out
}

pub spec fn endangers_crew(wagons: [Wagon], at: Int) -> Bool {
  if not (0 <= at < wagons.size) { return false }
  marks = wagons[at].marks
  (at < 2 and marks.has(:explosive)) or (at < 1 and (marks.has(:flammable) or marks.has(:toxic)))
}

// Whether wagon i is a hazard that's too close to wagon j, under one of the rules S2 to S5.
pub spec fn endangers(wagons: [Wagon], i: Int, j: Int, rule: Rule) -> Bool {
  if i == j or not (0 <= i < wagons.size and 0 <= j < wagons.size) { return false }
  reach = if rule == :explosives { 2 } else { 1 }
  i - reach <= j <= i + reach and clash(wagons[i].marks, wagons[j].marks, rule)
}

spec fn clash(a: [Mark], b: [Mark], rule: Rule) -> Bool {
  match rule {
    :explosives => a.has(:explosive) and (b.has(:flammable) or b.has(:toxic) or b.has(:flame))
    :fire => a.has(:flammable) and b.has(:flame)
    :poison => a.has(:toxic) and (b.has(:food) or b.has(:animals))
    :shifting => a.has(:shifting)
      and (b.has(:explosive) or b.has(:flammable) or b.has(:toxic) or b.has(:animals))
    else => false
  }
}
