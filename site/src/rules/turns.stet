// How a wagon that's been struck off keeps its turn, while the waiting list changes without it.
import ./yard { Entry }

// `ahead` is how many of the wagons that are now waiting joined the list before this one.
pub data Struck { entry: Entry, ahead: Size }

// The waiting wagons and the struck ones together, in the order that they joined the list.
pub spec fn lineup(waiting: [Entry], struck: [Struck]) -> [Entry] {
  last = struck.last() else return waiting
  lineup(waiting[..last.ahead], struck[..struck.size - 1]) + [last.entry] + waiting[last.ahead..]
}

// Returns the entries that go on waiting, and those that have these ids.
pub fn strike(waiting: [Entry], ids: [Text]) -> (List<Entry>, List<Struck>) {
  var kept = List<Entry>(), struck = List<Struck>()
  for entry in waiting {
    if ids.has(entry.id) {
      struck.push(Struck { entry, ahead: kept.size })
    } else {
      kept.push(entry)
    }
  }

  (kept, struck)
}

// Returns the list with the struck wagons back in it, and those that had to stay out. `taken` has
// the numbers that other wagons have.
pub fn give_back(
  waiting: [Entry],
  struck: [Struck],
  take taken: Set<Int>,
) -> (List<Entry>, List<Struck>) {
  var listed = List<Entry>(), left = List<Struck>(), passed = 0
  for it in struck {
    listed.extend(waiting[passed..it.ahead])
    passed = it.ahead
    if taken.has(it.entry.wagon.number) {
      left.push(Struck { ..it, ahead: listed.size })
    } else {
      taken.add(it.entry.wagon.number)
      listed.push(it.entry)
    }
  }

  listed.extend(waiting[passed..])
  (listed, left)
}

// Takes one of the waiting wagons off the list for good.
pub fn remove(edit waiting: List<Entry>, edit struck: List<Struck>, at: Size) {
  _ = waiting.remove(at)
  for edit it in struck {
    if it.ahead > at { it.ahead -= 1 }
  }
}
