// Finds the wagon that has a number, and a number that no wagon has.
part of yard

const first_late_number = 901

spec fn has_number(yard: Yard, place: Whereabouts, number: Int, placed: Entry?) -> Bool {
  match place {
    :train(departure) => any wagon in yard.wagons(departure) { wagon.number == number }
    :waiting_list => any at in 0..yard.waiting.size {
      yard.turn_of(placed) != at and yard.waiting[at].wagon.number == number
    }
    :draft | :taken_out => false
  }
}

// Returns none if no wagon in the yard has the number, unless it's the late wagon's own entry or
// is in the train that's being corrected.
pub fn Yard.whereabouts(
  self,
  number: Int,
  placed: Entry? = none,
  corrected: Departure? = none,
) -> Whereabouts? {
  claim if result is some(place) { has_number(self, place, number, placed) }
  claim if result is some(:train(departure)) { corrected != departure }
  claim every place: Whereabouts {
    if result is none and has_number(self, place, number, placed) {
      place is :train(departure) and corrected == departure
    }
  }

  for departure in Departure.all {
    if corrected == departure { continue }
    if @wagons(departure).any(wagon => wagon.number == number) { return some(:train(departure)) }
  }

  turn = @turn_of(placed)
  for at, entry in @waiting {
    if turn != at and entry.wagon.number == number { return some(:waiting_list) }
  }

  none
}

// A number for the next late wagon: the first from 901 that no wagon in the yard has, and that
// isn't `reserved` by a draft or needed by a wagon that can be put back.
pub fn Yard.next_number(self, reserved: [Int] = []) -> Int {
  claim every departure: Departure {
    every wagon in @wagons(departure) { wagon.number != result }
  }

  claim every entry in @waiting { entry.wagon.number != result }
  claim every entry in @struck_off() { entry.wagon.number != result }
  claim result >= 901 and not reserved.has(result)
  claim every number in 901..result {
    reserved.has(number)
      or @whereabouts(number) is not none
      or any entry in @struck_off() { entry.wagon.number == number }
  }

  on_offer = Set.of(@struck.map(it => it.entry.wagon.number))
  var number = first_late_number
  while reserved.has(number) or on_offer.has(number) or @whereabouts(number) is not none {
    number += 1
  }

  prove every departure: Departure { not has_number(self, :train(departure), number, none) }
  prove not has_number(self, :waiting_list, number, none)
  number
}
