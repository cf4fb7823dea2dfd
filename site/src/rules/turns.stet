// How a wagon that's been struck off keeps its turn, while the waiting list changes without it.
import ./entry { Entry, listed }

// `ahead` is how many of the wagons that are now waiting joined the list before this one.
pub data Struck { entry: Entry, ahead: Size }

// Whether each has a turn in a list of this size, and the oldest comes first.
pub spec fn are_in_turn(struck: [Struck], size: Int) -> Bool {
  (every it in struck { it.ahead <= size })
    and every at in 1..struck.size { struck[at - 1].ahead <= struck[at].ahead }
}

// The waiting wagons and the struck ones together, in the order that they joined the list.
pub spec fn lineup(waiting: [Entry], struck: [Struck]) -> [Entry] {
  require are_in_turn(struck, waiting.size)
  claim result.size == waiting.size + struck.size

  last = struck.last() else return waiting
  lineup(waiting[..last.ahead], struck[..struck.size - 1]) + [last.entry] + waiting[last.ahead..]
}

// Returns the entries that go on waiting, and those that have these ids.
pub fn strike(waiting: [Entry], ids: [Text]) -> (List<Entry>, List<Struck>) {
  claim result.0 == waiting.filter(entry => not ids.has(entry.id))
  claim result.1.map(it => it.entry) == waiting.filter(entry => ids.has(entry.id))
  claim are_in_turn(result.1, result.0.size) and lineup(result.0, result.1) == waiting

  var kept = List<Entry>(), struck = List<Struck>()
  for at, entry in waiting {
    // Together, the two lists still make up all that's been passed.
    invariant are_in_turn(struck, kept.size) and lineup(kept, struck) == waiting[..at]

    if ids.has(entry.id) {
      struck.push(Struck { entry, ahead: kept.size })
    } else {
      kept.push(entry)
    }
  }

  (kept, struck)
}

// Whether no two of them have the same number, as is so of any that were on the list together.
pub spec fn are_distinct(struck: [Struck]) -> Bool {
  every later in 0..struck.size {
    every it in struck[..later] { it.entry.wagon.number != struck[later].entry.wagon.number }
  }
}

// Returns the list with the struck wagons back in it, and those that had to stay out. `taken` has
// the numbers that other wagons have.
pub fn give_back(
  waiting: [Entry],
  struck: [Struck],
  taken: Set<Int>,
) -> (List<Entry>, List<Struck>) {
  proved require are_in_turn(struck, waiting.size)
  claim are_in_turn(result.1, result.0.size)
  claim lineup(result.0, result.1) == lineup(waiting, struck)
  claim every entry in waiting { result.0.has(entry) }
  claim if are_distinct(struck) {
    result.1.map(it => it.entry)
      == struck.map(it => it.entry).filter(entry => taken.has(entry.wagon.number))
  }

  claim every number: Int {
    listed(result.0, number)
      <= listed(waiting, number)
        + Int(not taken.has(number) and struck.any(it => it.entry.wagon.number == number))
  }

  var merged = List<Entry>(), left = List<Struck>(), returned = Set<Int>(), passed = 0
  for at, it in struck {
    invariant passed == if at == 0 { 0 } else { struck[at - 1].ahead }
    invariant are_in_turn(left, merged.size)
    invariant lineup(merged, left) == lineup(waiting[..passed], struck[..at])
    invariant every entry in waiting[..passed] { merged.has(entry) }
    invariant every number: Int {
      returned.has(number)
        == (not taken.has(number) and struck[..at].any(other => other.entry.wagon.number == number))
    }

    invariant every number: Int {
      listed(merged, number) <= listed(waiting[..passed], number) + Int(returned.has(number))
    }

    invariant if are_distinct(struck) {
      left.map(other => other.entry)
        == struck[..at].map(other => other.entry).filter(entry => taken.has(entry.wagon.number))
    }

    merged.extend(waiting[passed..it.ahead])
    passed = it.ahead
    if taken.has(it.entry.wagon.number) or returned.has(it.entry.wagon.number) {
      left.push(Struck { ..it, ahead: merged.size })
    } else {
      returned.add(it.entry.wagon.number)
      merged.push(it.entry)
    }
  }

  merged.extend(waiting[passed..])
  (merged, left)
}

// The struck wagons' turns once the entry at this position has left the list.
pub fn close_up(struck: [Struck], at: Size) -> List<Struck> {
  struck.map(it => Struck { ..it, ahead: if it.ahead > at { it.ahead - 1 } else { it.ahead } })
}

// The rest are lemmas, which say that changes to the list leave each struck wagon its turn.

// Where the waiting entry at this position stands in the lineup.
spec fn turn_in_lineup(struck: [Struck], at: Int) -> Int { at + struck.count(it => it.ahead <= at) }

pub proof fn updates_in_place(waiting: [Entry], struck: [Struck], at: Size, updated: Entry) {
  require are_in_turn(struck, waiting.size) and at < waiting.size

  spec all = lineup(waiting, struck)
  spec turn = turn_in_lineup(struck, at)
  claim turn < all.size and all[turn] == waiting[at]
  claim lineup(waiting[..at] + [updated] + waiting[at + 1..], struck)
    == all[..turn] + [updated] + all[turn + 1..]

  if struck.last() is some(last) and at < last.ahead {
    updates_in_place(waiting[..last.ahead], struck[..struck.size - 1], at, updated)
  }
}

pub proof fn leaves_no_gap(waiting: [Entry], struck: [Struck], at: Size, after: [Struck]) {
  require are_in_turn(struck, waiting.size) and at < waiting.size
  require after.size == struck.size and every i, it in struck {
    after[i].entry == it.entry and after[i].ahead == it.ahead - Int(it.ahead > at)
  }

  spec all = lineup(waiting, struck)
  spec turn = turn_in_lineup(struck, at)
  claim are_in_turn(after, waiting.size - 1)
  claim turn < all.size and all[turn] == waiting[at]
  claim lineup(waiting[..at] + waiting[at + 1..], after) == all[..turn] + all[turn + 1..]

  if struck.last() is some(last) and at < last.ahead {
    leaves_no_gap(waiting[..last.ahead], struck[..struck.size - 1], at, after[..struck.size - 1])
  }
}
