// Checks a row of wagons against the rulebook, for one leg. Wagon 0 is the one behind the engine.
import ./fitness { are_to_blame, endangers, obeys }
import ./line { Stop }
import ./rulebook { Rule, Separation }
import ./wagon { Wagon, Weight }

// A broken rule, with the positions of the wagons that break it.
pub data Fault { rule: Rule, culprits: List<Int> = [] }

pub fn metres(wagons: [Wagon]) -> Int {
  rulebook.engine_metres + wagons.sum(wagon => wagon.kind.metres)
}

pub fn tonnes(wagons: [Wagon]) -> Weight { wagons.sum(wagon => wagon.tonnes) }

// A saved train may be of any length, and inspecting it mustn't overflow.
fn kilos(wagons: [Wagon]) -> i128 { wagons.sum(wagon => i128(wagon.tonnes.units)) }

fn braked_kilos(wagons: [Wagon]) -> i128 { wagons.sum(wagon => i128(wagon.braked_tonnes().units)) }

fn weighs_over(wagons: [Wagon], limit_tonnes: Int) -> Bool {
  kilos(wagons) > 1000 * i128(limit_tonnes)
}

// This is rounded down, so a train that falls short never seems to meet its limit.
pub fn braked_percent(wagons: [Wagon]) -> Int {
  if wagons.is_empty() { 100 } else { Int(100 * braked_kilos(wagons) / kilos(wagons)) }
}

// These say when the wagon at a position breaks a rule. Both `check` and `all_culprits` go by them.

fn is_overloaded(wagons: [Wagon], at: Int) -> Bool {
  wagons[at].tonnes < rulebook.light_under_tonnes
    and weighs_over(wagons[at + 1..], rulebook.max_tonnes_behind_light)
}

fn follows_unbraked(wagons: [Wagon], at: Int) -> Bool {
  at > 0 and wagons[at - 1].brakes == :cut_out and wagons[at].brakes == :cut_out
}

fn is_near_engine(wagons: [Wagon], at: Int) -> Bool {
  wagons[at].marks.any(mark => at < rulebook.clearance_from_engine(mark))
}

fn is_hazard(wagon: Wagon, separation: Separation) -> Bool { wagon.marks.has(separation.hazard) }

// Whether the `other` wagon is too close to a hazard that stands at this position.
fn is_exposed(wagons: [Wagon], at: Int, other: Int, separation: Separation) -> Bool {
  require 0 <= at < wagons.size and 0 <= other < wagons.size
  claim (is_hazard(wagons[at], separation) and result)
    == endangers(wagons, at, other, separation.rule)

  other != at
    and (other - at).abs() <= separation.between
    and wagons[other].marks.any(mark => rulebook.keeps_away(separation, mark))
}

// Finds the first place where the wagons break the rule, or returns none if they obey it.
pub fn check(wagons: [Wagon], leg: Stop, rule: Rule) -> Fault? {
  claim (result is none) == obeys(wagons, leg, rule)
  claim if result is some(fault) {
    fault.rule == rule and are_to_blame(wagons, fault.culprits, rule)
  }

  culprits = try match rule {
    :length => whole_train(metres(wagons) > leg.max_metres)
    :weight => whole_train(weighs_over(wagons, leg.max_tonnes))
    :light_wagon => overloaded_light_wagon(wagons)
    :brake_share => whole_train(100 * braked_kilos(wagons) < leg.min_braked_percent * kilos(wagons))
    :last_wagon => unbraked_tail(wagons)
    :unbraked_pair => unbraked_pair(wagons)
    :engine => too_near_engine(wagons)
    :explosives => too_close(wagons, :explosives)
    :fire => too_close(wagons, :fire)
    :poison => too_close(wagons, :poison)
    :shifting => too_close(wagons, :shifting)
  }

  Fault { rule, culprits }
}

// A search for culprits is right if it names real ones, or finds none in a train that has none.
spec fn is_right_search(found: List<Int>?, wagons: [Wagon], rule: Rule) -> Bool {
  culprits = found else return every leg: Stop { obeys(wagons, leg, rule) }
  are_to_blame(wagons, culprits, rule)
}

// A limit on the whole train is no one wagon's fault.
fn whole_train(is_broken: Bool) -> List<Int>? {
  if is_broken { some([]) } else { none }
}

fn overloaded_light_wagon(wagons: [Wagon]) -> List<Int>? {
  claim is_right_search(result, wagons, :light_wagon)

  for at in 0..wagons.size {
    if is_overloaded(wagons, at) { return [at] }
  }

  none
}

fn unbraked_tail(wagons: [Wagon]) -> List<Int>? {
  last = try wagons.last()
  if last.brakes == :cut_out { some([wagons.size - 1]) } else { none }
}

fn unbraked_pair(wagons: [Wagon]) -> List<Int>? {
  claim is_right_search(result, wagons, :unbraked_pair)

  for at in 1..wagons.size {
    if follows_unbraked(wagons, at) { return [at - 1, at] }
  }

  none
}

fn too_near_engine(wagons: [Wagon]) -> List<Int>? {
  claim is_right_search(result, wagons, :engine)

  for at in 0..wagons.size {
    if is_near_engine(wagons, at) { return [at] }
  }

  none
}

// The hazard's position comes first, and then that of the wagon that it endangers.
fn too_close(wagons: [Wagon], separation: Separation) -> List<Int>? {
  claim is_right_search(result, wagons, separation.rule)

  for at in 0..wagons.size {
    if endangered_by(wagons, at, separation) is some(other) { return [at, other] }
  }

  none
}

fn endangered_by(wagons: [Wagon], at: Int, separation: Separation) -> Int? {
  require 0 <= at < wagons.size
  claim if result is some(other) { endangers(wagons, at, other, separation.rule) }
  claim if result is none {
    every other in 0..wagons.size { not endangers(wagons, at, other, separation.rule) }
  }

  if not is_hazard(wagons[at], separation) { return none }
  for other in 0..wagons.size {
    if is_exposed(wagons, at, other, separation) { return other }
  }

  none
}

// `check` stops at the first place where a rule is broken. This goes on to the others, for a rule
// that's known to be broken.
pub fn all_culprits(wagons: [Wagon], rule: Rule) -> List<List<Int>> {
  claim every culprits: List<Int> { result.has(culprits) == are_to_blame(wagons, culprits, rule) }

  prove every culprits: List<Int> {
    (if culprits.size == 1 { culprits == [culprits[0]] })
      and (if culprits.size == 2 {
        culprits == [culprits[1] - 1, culprits[1]] or culprits[0] + 1 != culprits[1]
      })
  }

  match rule {
    :length | :weight | :brake_share => [[]]
    :light_wagon => positions(wagons).filter(at => is_overloaded(wagons, at)).map(at => [at])
    :last_wagon => if wagons.is_empty() { [] } else { [[wagons.size - 1]] }
    :unbraked_pair =>
      positions(wagons).filter(at => follows_unbraked(wagons, at)).map(at => [at - 1, at])
    :engine => positions(wagons).filter(at => is_near_engine(wagons, at)).map(at => [at])
    :explosives => all_too_close(wagons, :explosives)
    :fire => all_too_close(wagons, :fire)
    :poison => all_too_close(wagons, :poison)
    :shifting => all_too_close(wagons, :shifting)
  }
}

fn positions(wagons: [Wagon]) -> List<Int> {
  claim every at: Int { result.has(at) == (0 <= at < wagons.size) }

  List.filled_by(wagons.size, at => Int(at))
}

fn all_too_close(wagons: [Wagon], separation: Separation) -> List<List<Int>> {
  claim every culprits: List<Int> {
    result.has(culprits) == are_to_blame(wagons, culprits, separation.rule)
  }

  var pairs = List<List<Int>>()
  for at in 0..wagons.size {
    for other in 0..wagons.size {
      invariant every pair: List<Int> {
        pairs.has(pair)
          == (are_to_blame(wagons, pair, separation.rule)
            and (pair[0] < at or (pair[0] == at and pair[1] < other)))
      }

      if is_hazard(wagons[at], separation) and is_exposed(wagons, at, other, separation) {
        pairs.push([at, other])
      }
    }
  }

  pairs
}
