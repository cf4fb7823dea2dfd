// Strikes wagons off the waiting list, and keeps them on offer until they're put back.
part of yard

// The entries that can be put back, oldest first.
pub fn Yard.struck_off(self) -> List<Entry> { @struck.map(it => it.entry) }

// Takes these entries off the list, and offers them in place of any that were struck off earlier.
pub fn Yard.strike_off(edit self, ids: [Text]) {
  spec before = old self
  spec named = before.waiting.filter(entry => ids.has(entry.id))
  claim @waiting == before.waiting.filter(entry => not ids.has(entry.id))
  claim if named.is_empty() { identical(self, before) }
  claim if not named.is_empty() { @struck_off() == named and in_turn(self) == before.waiting }
  claim @spacers == before.spacers
  claim every departure: Departure { @wagons(departure) == before.wagons(departure) }

  (kept, struck) = turns.strike(@waiting, ids)

  // Another tab may have struck them off first, and then its offer has to stand.
  if struck.is_empty() { return }
  (@waiting, @struck) = (kept, struck)
}

// Returns the wagons on offer to their turns, unless they're no longer those that the foreman was
// shown. One whose number has been given to another wagon stays on offer.
pub fn Yard.put_back(edit self, shown: [Entry]) -> Bool {
  spec before = old self
  claim result == (before.struck_off() == shown)
  claim if not result { identical(self, before) }
  claim in_turn(self) == in_turn(before)
  claim if result and are_distinct(before.struck) {
    @struck_off() == shown.filter(entry => before.whereabouts(entry.wagon.number) is not none)
  }

  // It costs no waiting wagon its place.
  claim every entry in before.waiting { @waiting.has(entry) }
  claim @spacers == before.spacers
  claim every departure: Departure { @wagons(departure) == before.wagons(departure) }

  if @struck_off() != shown { return false }
  numbers = @struck.map(it => it.entry.wagon.number)
  taken = Set.of(numbers.filter(number => @whereabouts(number) is not none))
  prove every it in @struck {
    taken.has(it.entry.wagon.number) == (@whereabouts(it.entry.wagon.number) is not none)
  }

  prove shown.filter(entry => taken.has(entry.wagon.number))
    == shown.filter(entry => before.whereabouts(entry.wagon.number) is not none)
  prove every number: Int {
    taken.has(number)
      or not @struck.any(it => it.entry.wagon.number == number)
      or places(self, number) == 0
  } by {
    if @whereabouts(number) is none { is_free(self, number, none, none) }
  }

  (@waiting, @struck) = turns.give_back(@waiting, @struck, taken)
  true
}
