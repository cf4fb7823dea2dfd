// What the interview can ask. Each follow-up is worded so that yes is the cautious answer.
import ./wagon { Kind, Mark, Tonnes, Weight }

pub table Load | title: Str     | examples: Str           | kind: Kind  | usual_tonnes: Tonnes {
  crates       | "Crates"       | "Boxes, sacks, drums"   | :van        | 40
  liquid       | "Liquid"       | "Fuel, milk, chemicals" | :tank       | 60
  chilled      | "Chilled food" | "Fish, meat, fruit"     | :chilled    | 45
  livestock    | "Livestock"    | "Sheep, cattle"         | :livestock  | 35
  bulk         | "Loose bulk"   | "Stone, grain, ore"     | :hopper     | 70
  long         | "Long load"    | "Timber, pipes, rails"  | :flat       | 55
  empty_van    | "Empty van"    | "Nothing aboard"        | :empty_van  | 16
  empty_tank   | "Empty tank"   | "Drained, at least"     | :empty_tank | 18
}

// The mark that a load has without anyone being asked.
pub table plain_mark(load: Load) -> Mark? {
  :chilled   => some(:food)
  :livestock => some(:animals)
  else       => none
}

// `mark` is the one that the wagon gets unless the reply is no.
pub table FollowUp | topic: Str     | mark: Mark? {
  explodes         | "Explosive"    | some(:explosive)
  unwashed         | "Residue"      | none
  burns            | "Flammable"    | some(:flammable)
  poisons          | "Poisonous"    | some(:toxic)
  is_food          | "Food"         | some(:food)
  has_motor        | "Diesel motor" | some(:flame)
  has_stove        | "Heater"       | some(:flame)
  slides           | "Could slide"  | some(:shifting)
}

pub table Reply | title: Str {
  yes           | "Yes"
  no            | "No"
  unsure        | "Not sure"
}

pub table follow_ups_for(load: Load) -> List<FollowUp> {
  :crates     => [:explodes, :burns, :poisons, :is_food]
  :liquid     => [:explodes, :burns, :poisons, :is_food]
  :chilled    => [:has_motor]
  :livestock  => [:has_stove]
  :bulk       => [:explodes, :burns, :poisons, :is_food]
  :long       => [:slides]
  :empty_van  => []
  :empty_tank => [:unwashed, :explodes, :burns, :poisons]
}

pub type Question = load | follow_up(FollowUp) | weight | brakes | destination | number

// Reads a weight as someone would type it. One in kilograms, such as 40,500, is the same weight if
// its comma is taken for a point.
pub fn read_tonnes(typed: Str) -> Tonnes? {
  number = typed.trim().replace(",", ".")

  // An exponent, as in 4e1, is likelier to be a slip of the finger.
  if not number.bytes.all(byte => byte.is_digit() or byte == '.') { return none }
  Tonnes.of(try Weight.read(number))
}
