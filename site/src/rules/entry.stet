import ./wagon { Wagon }

// One wagon's stay on the waiting list. A number can be changed, or used again, but an id never is.
pub data Entry { id: Text, wagon: Wagon }

// How many of these entries have the number.
pub spec fn listed(entries: [Entry], number: Int) -> Int {
  entries.count(entry => entry.wagon.number == number and entry.wagon.kind != :spacer)
}
