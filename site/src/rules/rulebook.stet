// The rulebook's words and numbers. The limits that differ from leg to leg are in line.stet.
import ./wagon { Mark }

pub const engine_metres = 18
pub const light_under_tonnes = 20
pub const max_tonnes_behind_light = 250

pub table Rule  | code: Str | title: Str {
  length        | "L1"      | "Train too long"
  weight        | "W1"      | "Train too heavy"
  light_wagon   | "W2"      | "Light wagon too far forward"
  brake_share   | "B1"      | "Too little braking"
  last_wagon    | "B2"      | "No brakes on the last wagon"
  unbraked_pair | "B3"      | "Two unbraked wagons together"
  engine        | "S1"      | "Too near the engine"
  explosives    | "S2"      | "Explosives too near danger"
  fire          | "S3"      | "Flammable load by a flame"
  poison        | "S4"      | "Poison by food or animals"
  shifting      | "S5"      | "Loose load by danger or animals"
}

// How many wagons have to stand between the engine and a load with this mark.
pub table clearance_from_engine(mark: Mark) -> Int {
  :explosive           => 2
  :flammable or :toxic => 1
  else                 => 0
}

// A rule that keeps `between` wagons between a hazard and the loads that it endangers.
pub table Separation | rule: Rule  | hazard: Mark | between: Int {
  explosives         | :explosives | :explosive   | 2
  fire               | :fire       | :flammable   | 1
  poison             | :poison     | :toxic       | 1
  shifting           | :shifting   | :shifting    | 1
}

pub table keeps_away(separation: Separation, mark: Mark) -> Bool {
  :explosives | :flammable or :toxic or :flame => true
  :fire       | :flame                         => true
  :poison     | :food or :animals              => true
  :shifting   | :explosive or :flammable or :toxic or :animals => true
  _           | _                              => false
}
