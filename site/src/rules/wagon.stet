import json { Json }
import ./line { Stop }

pub const min_tonnes = 10
pub const max_tonnes = 90

// In tonnes, to the kilogram. A weight is never rounded, since neither way is safe: more may hide a
// light wagon or flatter its brakes, and less may hide an overload.
pub type Weight = Decimal(3)

// A wagon's weight together with its load.
pub type Tonnes = Weight where min_tonnes <= it <= max_tonnes

pub table Kind | noun: Str     | metres: Int {
  van          | "van"         | 14
  chilled      | "chilled van" | 16
  livestock    | "stock wagon" | 14
  tank         | "tank"        | 14
  hopper       | "hopper"      | 12
  flat         | "flat"        | 19
  empty_van    | "empty van"   | 14
  empty_tank   | "empty tank"  | 14
  spacer       | "spacer"      | 11
}

pub table Brakes | title: Str {
  working        | "Working"
  weak           | "Weak"
  cut_out        | "Cut out"
}

// Something about a load that restricts its neighbors.
pub table Mark | title: Str {
  explosive    | "explosive"
  flammable    | "flammable"
  toxic        | "toxic"
  flame        | "live flame"
  shifting     | "may shift"
  food         | "food"
  animals      | "animals"
}

pub data Wagon {
  number: Int,
  kind: Kind,
  tonnes: Tonnes,
  stop: Stop,
  brakes: Brakes = :working,
  marks: List<Mark> = [],
}

pub Wagon is Json {
  version = 2
  fn upgrade(take old: WagonV1) -> Wagon {
    WagonV1 { number, kind, tonnes, stop, brakes, marks } = take old
    Wagon { number, kind, tonnes: Weight(tonnes), stop, brakes, marks }
  }
}

// A browser may still hold wagons that were saved in whole tonnes.
pub type WholeTonnes = Int where 10 <= it <= 90

data WagonV1 {
  number: Int,
  kind: Kind,
  tonnes: WholeTonnes,
  stop: Stop,
  brakes: Brakes = :working,
  marks: List<Mark> = [],
}

pub WagonV1 is Json

// The order of their marks doesn't count, since fresh replies may give the same ones in another.
pub fn Wagon.is_same_as(self, other: Wagon) -> Bool {
  Wagon { ..self, marks: other.marks } == other
    and Mark.all.all(mark => @marks.has(mark) == other.marks.has(mark))
}

// How much of its own weight the wagon's brakes can hold.
pub fn Wagon.braked_tonnes(self) -> Weight {
  claim 0 <= result <= @tonnes
  claim (result == 0) == (@brakes == :cut_out)

  match @brakes {
    :working => @tonnes
    :weak => Weight(@tonnes.to_int(:down) / 2)
    :cut_out => 0
  }
}
