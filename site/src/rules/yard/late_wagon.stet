// Takes in a late wagon, which is either left waiting or coupled. If it has come from the waiting
// list, `placed` is its entry as that was when the foreman placed it.
part of yard

// Why a late wagon can be neither coupled nor listed.
pub type Hindrance = left_the_list | out_of_date | out_of_range | taken(Whereabouts)

// Whether the list still says of a wagon just what it did when the wagon was placed, if it was.
spec fn is_up_to_date(yard: Yard, placed: Entry?) -> Bool {
  seen = placed?.wagon else return true
  at = yard.turn_of(placed) else return false
  now = yard.waiting[at].wagon
  (now.number, now.kind, now.tonnes, now.stop, now.brakes)
      == (seen.number, seen.kind, seen.tonnes, seen.stop, seen.brakes)
    and every mark: Mark { now.marks.has(mark) == seen.marks.has(mark) }
}

// Whether a wagon would lose a mark that the list has for it, and that its waybill never showed.
spec fn drops_unseen_mark(yard: Yard, late: Wagon, placed: Entry?) -> Bool {
  seen = placed?.wagon else return false
  at = yard.turn_of(placed) else return false
  any mark in yard.waiting[at].wagon.marks { not late.marks.has(mark) and not seen.marks.has(mark) }
}

// Returns none if the yard can take in a late wagon with this number. If it has come from the
// waiting list, `placed` is its entry as that was seen.
pub fn Yard.hindrance(self, number: Int, placed: Entry?) -> Hindrance? {
  claim (result is none)
    == (is_up_to_date(self, placed)
      and 1 <= number <= 9999
      and @whereabouts(number, placed: placed) is none)

  if placed?.wagon is some(seen) {
    at = @turn_of(placed) else return some(:left_the_list)
    if not @waiting[at].wagon.is_same_as(seen) { return some(:out_of_date) }
  }

  if WagonNumber.of(number) is none { return some(:out_of_range) }
  @whereabouts(number, placed: placed).map(place => Hindrance.taken(place))
}

// Whether `after` is just `before`, with `others` where the one entry stood.
spec fn replaces(after: [Entry], before: [Entry], entry: Entry, others: [Entry]) -> Bool {
  any at in 0..before.size {
    before[at] == entry and after == before[..at] + others + before[at + 1..]
  }
}

// Puts the late wagon at the end of the waiting list, or updates the entry that it has there.
pub fn Yard.leave_waiting(edit self, late: Wagon, placed: Entry?, new_id: Str) -> Bool {
  spec before = old self
  claim result == (before.hindrance(late.number, placed) is none)
  claim if result { not drops_unseen_mark(before, late, placed) }
  claim if not result { identical(self, before) }
  claim if result and placed is none {
    @waiting == before.waiting + [Entry { id: new_id, wagon: late }]
  }

  claim if result and before.turn_of(placed) is some(at) {
    @waiting
      == before.waiting[..at]
        + [Entry { ..before.waiting[at], wagon: late }]
        + before.waiting[at + 1..]
  }

  // A newcomer is behind those on offer too, and an update moves none of them.
  claim if result and placed is none {
    in_turn(self) == in_turn(before) + [Entry { id: new_id, wagon: late }]
  }

  claim if result and before.turn_of(placed) is some(at) {
    replaces(in_turn(self), in_turn(before), before.waiting[at], [@waiting[at]])
  }

  claim @spacers == before.spacers
  claim every departure: Departure { @wagons(departure) == before.wagons(departure) }

  if @hindrance(late.number, placed) is not none { return false }
  proof is_free(self, late.number, placed, none)
  match @turn_of(placed) {
    some(at) => {
      proof turns.updates_in_place(@waiting, @struck, at, Entry { ..@waiting[at], wagon: late })
      @waiting[at].wagon = late
    }
    none => @waiting.push(Entry { id: new_id, wagon: late })
  }

  true
}

spec fn waiting_without(yard: Yard, placed: Entry?) -> [Entry] {
  at = yard.turn_of(placed) else return yard.waiting
  yard.waiting[..at] + yard.waiting[at + 1..]
}

// Whether the wagons on offer have their turns among all that waited, apart from the late one.
spec fn keeps_turns(after: Yard, before: Yard, placed: Entry?) -> Bool {
  at = before.turn_of(placed) else return in_turn(after) == in_turn(before)
  replaces(in_turn(after), in_turn(before), before.waiting[at], [])
}

// Couples the late wagon into a train, and takes its spacers off the siding and its entry off the
// waiting list. It's refused if that isn't permitted, or if the yard is no longer the one that the
// foreman was shown, since the gap might then be a different one.
pub fn Yard.couple_as_shown(
  edit self,
  shown: Yard,
  departure: Departure,
  late: Wagon,
  place: Placement,
  placed: Entry?,
) -> Bool {
  claim result
    == (old self == shown
      and shown.hindrance(late.number, placed) is none
      and works(shown.wagons(departure), late, place, shown.spacers))
  claim if result { not drops_unseen_mark(old self, late, placed) }
  claim if not result { identical(self, old self) }

  // The wagon goes between the two that the foreman saw on each side of the gap.
  claim if result {
    is_insertion(@wagons(departure), shown.wagons(departure), late, place)
  }

  claim if result { @spacers == shown.spacers - place.spacers() }
  claim if result { @waiting == waiting_without(shown, placed) }
  claim if result { keeps_turns(self, old self, placed) }
  claim every other: Departure {
    other == departure or @wagons(other) == (old self).wagons(other)
  }

  if self != shown { return false }
  if @hindrance(late.number, placed) is not none or place.spacers() > @spacers { return false }
  longer = @train(departure).with_wagon(late, place) else return false
  proof is_free(self, late.number, placed, none)
  proof adds_one_holder(longer.wagons, @wagons(departure), late, place)
  @train(departure) = longer
  @spacers -= place.spacers()
  if @turn_of(placed) is some(at) {
    closed = turns.close_up(@struck, at)
    proof turns.leaves_no_gap(@waiting, @struck, at, closed)
    _ = @waiting.remove(at)
    @struck = closed
  }

  true
}
