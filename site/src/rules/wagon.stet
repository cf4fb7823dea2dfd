import json { Json }
import ./line { Stop }

pub const min_tonnes = 10
pub const max_tonnes = 90

// A wagon's weight together with its load.
pub type Tonnes = Int where min_tonnes <= it <= max_tonnes

pub table Kind | noun: Str     | metres: Int {
  van          | "van"         | 14
  chilled      | "chilled van" | 16
  livestock    | "stock wagon" | 14
  tank         | "tank"        | 14
  hopper       | "hopper"      | 12
  flat         | "flat"        | 19
  empty_van    | "empty van"   | 14
  empty_tank   | "empty tank"  | 14
  spacer       | "spacer"      | 11
}

pub table Brakes | title: Str {
  working        | "Working"
  weak           | "Weak"
  cut_out        | "Cut out"
}

// Something about a load that restricts its neighbors.
pub table Mark | title: Str {
  explosive    | "explosive"
  flammable    | "flammable"
  toxic        | "toxic"
  flame        | "live flame"
  shifting     | "may shift"
  food         | "food"
  animals      | "animals"
}

pub data Wagon {
  number: Int,
  kind: Kind,
  tonnes: Tonnes,
  stop: Stop,
  brakes: Brakes = :working,
  marks: List<Mark> = [],
}

pub Wagon is Json

// How much of its own weight the wagon's brakes can hold.
pub fn Wagon.braked_tonnes(self) -> Int {
  claim 0 <= result <= @tonnes
  claim (result == 0) == (@brakes == :cut_out)

  match @brakes {
    :working => @tonnes
    :weak => @tonnes / 2
    :cut_out => 0
  }
}
