import ./helpers { van }
import ./inspection
import ./line { Stop }
import ./wagon { Brakes, Wagon }

test "a weight is read as it was typed, and has to be one that a wagon can have" {
  expect ["10", " 90 ", "41.0", "41.01", "41,5", "41.", "40,500"].map(read_tonnes)
    == [10, 90, 41, 41.01, 41.5, 41, 40.5]
  for typed in [
    "", "9.5", "90.1", "-40", "heavy", "4 0", "40.5.1", "1e1", "40.0005", "99999999999999999999",
  ] {
    expect read_tonnes(typed) is none
  }
}

test "every weight to the kilogram is read exactly, or refused if it's out of range" {
  for typed in 0..=100_000 {
    (whole, fraction) = (typed / 1000, typed % 1000)
    expected = if 10_000 <= typed <= 90_000 { some(typed) } else { none }
    expect read_tonnes("{whole}.{fraction.zero_pad(3)}")?.units == expected
    if fraction % 100 == 0 {
      expect read_tonnes("{whole},{fraction / 100}")?.units == expected
    }
  }
}

// A wagon as the weighbridge has it. The model below works in kilograms, and rounds no weight.
type Kilos = Int where 10_000 <= it <= 90_000
data Weighed { kilos: Kilos, brakes: Brakes }
type Row = List<Weighed> where it.size <= 7

fn as_typed(weighed: Weighed) -> Text {
  "{weighed.kilos / 1000}.{(weighed.kilos % 1000).zero_pad(3)}".without_trailing_zeros()
}

fn as_read(weighed: Weighed) -> Wagon {
  tonnes = read_tonnes(as_typed(weighed)) else panic("{as_typed(weighed)} t was refused")
  van(tonnes: tonnes, brakes: weighed.brakes)
}

fn kilos(row: [Weighed]) -> Int { row.sum(weighed => weighed.kilos) }

fn overloads_a_light_wagon(row: [Weighed]) -> Bool {
  for at, weighed in row {
    if weighed.kilos < 20_000 and kilos(row[at + 1..]) > 250_000 { return true }
  }

  false
}

table kilos_held(brakes: Brakes, weight: Int) -> Int {
  :working | _ => weight
  :weak    | _ => weight / 2000 * 1000
  :cut_out | _ => 0
}

// The weights on each side of a whole tonne are where rounding would turn a verdict.
test "the rules on weight and braking judge the weights that were typed" (
  behind: Row,
  brakes: Brakes,
) {
  rest = behind.map(as_read)
  for tonne in 10..90 {
    for part in [0, 1, 500, 999] {
      front = Weighed { kilos: tonne * 1000 + part, brakes }
      (row, wagons) = ([front] + behind, [as_read(front)] + rest)
      held = row.sum(weighed => kilos_held(weighed.brakes, weighed.kilos))

      for leg in Stop.all {
        expect (inspection.check(wagons, leg, :light_wagon) is not none)
          == overloads_a_light_wagon(row)
        expect (inspection.check(wagons, leg, :weight) is not none)
          == (kilos(row) > leg.max_tonnes * 1000)
        expect (inspection.check(wagons, leg, :brake_share) is not none)
          == (100 * held < leg.min_braked_percent * kilos(row))
      }
    }
  }
}
