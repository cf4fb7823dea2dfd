// Lemmas for the Yard's claim that no number is in two places.
part of yard

proof fn is_free(yard: Yard, number: Int, placed: Entry?, corrected: Departure?) {
  require yard.whereabouts(number, placed: placed, corrected: corrected) is none
  claim every departure: Departure {
    corrected == departure or holders(yard.wagons(departure), number) == 0
  }

  claim listed(waiting_without(yard, placed), number) == 0

  prove every departure: Departure {
    corrected == departure or not has_number(yard, :train(departure), number, placed)
  }

  prove not has_number(yard, :waiting_list, number, placed)
}

proof fn adds_one_holder(after: [Wagon], before: [Wagon], late: Wagon, place: Placement) {
  require is_insertion(after, before, late, place)
  claim every number: Int {
    holders(after, number) <= holders(before, number) + Int(number == late.number)
  }

  // The spacers on each side have its number, but aren't counted.
  spec late_at = place.gap + place.ahead
  prove every number: Int { holders(after[place.gap..late_at], number) == 0 }
  prove every number: Int {
    holders(after[late_at + 1..late_at + 1 + place.behind], number) == 0
  }
}

proof fn takes_only_free_numbers(yard: Yard, draft: Draft) {
  require yard.objection(draft) is none
  claim every number: Int {
    holders(draft.wagons(), number) + holders(draft.to_wait(), number) == 0
      or (holders(draft.wagons(), number) + holders(draft.to_wait(), number) == 1
        and places(yard, number) == holders(yard.wagons(draft.departure), number))
  } by {
    prove holders(draft.wagons() + draft.to_wait(), number)
      == holders(draft.wagons(), number) + holders(draft.to_wait(), number)
    if (draft.wagons() + draft.to_wait()).first_where(wagon => wagon.number == number) is not none {
      is_free(yard, number, none, draft.departure)
    }
  }
}
