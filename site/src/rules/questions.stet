// What the interview can ask. Each follow-up is worded so that yes is the cautious answer.
import ./wagon { Kind, Mark, Tonnes }

pub table Load | title: Str     | examples: Str           | kind: Kind  | usual_tonnes: Tonnes {
  crates       | "Crates"       | "Boxes, sacks, drums"   | :van        | 40
  liquid       | "Liquid"       | "Fuel, milk, chemicals" | :tank       | 60
  chilled      | "Chilled food" | "Fish, meat, fruit"     | :chilled    | 45
  livestock    | "Livestock"    | "Sheep, cattle"         | :livestock  | 35
  bulk         | "Loose bulk"   | "Stone, grain, ore"     | :hopper     | 70
  long         | "Long load"    | "Timber, pipes, rails"  | :flat       | 55
  empty_van    | "Empty van"    | "Nothing aboard"        | :empty_van  | 16
  empty_tank   | "Empty tank"   | "Drained, at least"     | :empty_tank | 18
}

// The mark that a load has without anyone being asked.
pub table plain_mark(load: Load) -> Mark? {
  :chilled   => some(:food)
  :livestock => some(:animals)
  else       => none
}

// `mark` is the one that the wagon gets unless the reply is no.
pub table FollowUp | topic: Str     | mark: Mark? {
  explodes         | "Explosive"    | some(:explosive)
  unwashed         | "Residue"      | none
  burns            | "Flammable"    | some(:flammable)
  poisons          | "Poisonous"    | some(:toxic)
  is_food          | "Food"         | some(:food)
  has_motor        | "Diesel motor" | some(:flame)
  has_stove        | "Heater"       | some(:flame)
  slides           | "Could slide"  | some(:shifting)
}

pub table Reply | title: Str {
  yes           | "Yes"
  no            | "No"
  unsure        | "Not sure"
}

pub table follow_ups_for(load: Load) -> List<FollowUp> {
  :crates     => [:explodes, :burns, :poisons, :is_food]
  :liquid     => [:burns, :poisons, :is_food]
  :chilled    => [:has_motor]
  :livestock  => [:has_stove]
  :bulk       => [:burns, :poisons, :is_food]
  :long       => [:slides]
  :empty_van  => []
  :empty_tank => [:unwashed, :burns, :poisons]
}

pub type Question = load | follow_up(FollowUp) | weight | brakes | destination

// Reads a weight as someone would type it. Part of a tonne is rounded up, so that no limit is
// passed unseen.
pub fn read_tonnes(typed: Str) -> Tonnes? {
  (whole, fraction) = typed.trim().replace(",", ".").cut('.')
  digits = fraction else ""

  // Three digits after the mark may well be kilograms, as in 40,000.
  if digits.size > 2 or not digits.bytes.all(digit => digit.is_digit()) { return none }

  tonnes = try Tonnes.of(try whole.to_int())
  if digits.bytes.all(digit => digit == '0') { tonnes } else { Tonnes.of(tonnes + 1) }
}

test "a weight is rounded up, and has to be one that a wagon can have" {
  expect ["10", " 90 ", "41.0", "41.01", "41,5", "41."].map(read_tonnes) == [10, 90, 41, 42, 42, 41]
  for typed in [
    "", "9.5", "90.1", "-40", "heavy", "4 0", "40.5.1", "1e1", "40,000", "99999999999999999999",
  ] {
    expect read_tonnes(typed) is none
  }
}

test "every weight to two places is read as the next whole tonne, or refused if it's out of range" {
  for hundredths in 0..=10_000 {
    (whole, fraction) = (hundredths / 100, hundredths % 100)
    expected = if 1000 <= hundredths <= 9000 { Tonnes.of((hundredths + 99) / 100) } else { none }
    expect read_tonnes("{whole}.{fraction.zero_pad(2)}") == expected
    if fraction % 10 == 0 { expect read_tonnes("{whole},{fraction / 10}") == expected }
  }
}
