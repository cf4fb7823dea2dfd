// All that the yard keeps track of: the day's trains, the spacers on the siding, and the wagons
// that are waiting. Most of what can be done with them is in its parts.
import json { Json }
import ./draft { Draft }
import ./entry { Entry, listed }
import ./fitness { is_fit }
import ./numbers { WagonNumber, Whereabouts }
import ./placement { Placement, Spacers, is_insertion, max_spacers }
import ./planner { works }
import ./timetable { Departure }
import ./train { Train }
import ./turns { Struck, are_distinct, are_in_turn, lineup }
import ./wagon { Mark, Wagon }

part yard/numbering, yard/late_wagon, yard/offer, yard/saving, yard/lemmas

pub type SpacerChange = one_more | one_fewer

// Other files can't swap a train for another, so only the yard's methods can change one.
pub type Yard {
  morning: Train,
  noon: Train,
  evening: Train,
  pub readonly spacers: Spacers,
  // The oldest comes first.
  pub readonly waiting: List<Entry> = [],
  // The wagons that were last struck off, and can still be put back. The oldest comes first.
  struck: List<Struck> = [],
}
  // Each wagon on offer has a turn in the list. A saved yard is checked for this as it's read.
  claim are_in_turn(@struck, @waiting.size)
  // Short of Undo or saving a draft, nothing takes a wagon out of a train or moves it past another.
  // `train` only finds a train for the other methods, and is private.
  claim every method except [restore, save, train] {
    every departure: Departure {
      keeps_order((old self).wagons(departure), @wagons(departure))
    }
  }
  // No wagon is ever put in two places, or given another's number.
  claim every method except [restore, train] {
    every number: Int { places(self, number) <= max(1, places(old self, number)) }
  }
  // The offer to put wagons back stands, whatever else the foreman does.
  claim every method except [put_back, restore, strike_off, train] {
    @struck_off() == (old self).struck_off()
  }

// The waiting list as it would be if the wagons on offer had never been struck off.
spec fn in_turn(yard: Yard) -> [Entry] { lineup(yard.waiting, yard.struck) }

// How many wagons in the trains and on the waiting list have the number.
spec fn places(yard: Yard, number: Int) -> Int {
  holders(yard.morning.wagons, number)
    + holders(yard.noon.wagons, number)
    + holders(yard.evening.wagons, number)
    + listed(yard.waiting, number)
}

// How many of these wagons have the number, not counting spacers.
spec fn holders(wagons: [Wagon], number: Int) -> Int {
  wagons.count(wagon => wagon.number == number and wagon.kind != :spacer)
}

// Whether all the wagons are still there in their order, with anything new in a single gap.
spec fn keeps_order(before: [Wagon], after: [Wagon]) -> Bool {
  added = after.size - before.size
  added >= 0 and any gap in 0..=before.size {
    after[..gap] == before[..gap] and after[gap + added..] == before[gap..]
  }
}

pub Yard is Json { is_saved = true }

// The yard as it stands when a shift begins.
pub fn Yard.new() -> Yard {
  Yard { morning: booked(:morning), noon: booked(:noon), evening: booked(:evening), spacers: 2 }
}

fn booked(departure: Departure) -> Train {
  train.assemble(timetable.booked_wagons(departure)) else panic("a booked train breaks a rule")
}

pub fn Yard.wagons(self, departure: Departure) -> [Wagon] {
  claim result == match departure {
    :morning => @morning.wagons
    :noon => @noon.wagons
    :evening => @evening.wagons
  }

  @train(departure).wagons
}

fn Yard.train(self, departure: Departure) -> edit Train {
  match departure {
    :morning => @morning
    :noon => @noon
    :evening => @evening
  }
}

// Where a placed wagon's entry now stands on the list. Returns none if it has left the list, or if
// the wagon didn't come from there.
pub fn Yard.turn_of(self, placed: Entry?) -> Int? {
  claim if result is some(at) { 0 <= at < @waiting.size and placed?.id == @waiting[at].id }
  claim (result is none) == every entry in @waiting { placed?.id != entry.id }

  @waiting.find_where(entry => placed?.id == entry.id)
}

// Puts a spacer on the siding or takes one off, unless it's full or empty. This goes by the count
// as it stands, since another tab may have just used some.
pub fn Yard.adjust_spacers(edit self, change: SpacerChange) {
  spec before = old self
  claim if change == :one_more { @spacers == min(before.spacers + 1, 4) }
  claim if change == :one_fewer { @spacers == max(before.spacers - 1, 0) }
  claim @waiting == before.waiting and in_turn(self) == in_turn(before)
  claim every departure: Departure { @wagons(departure) == before.wagons(departure) }

  match change {
    :one_more => if @spacers < max_spacers { @spacers += 1 }
    :one_fewer => if @spacers > 0 { @spacers -= 1 }
  }
}

// Undoes the change that led from `before` to `after`, unless that would erase a later one too.
pub fn Yard.restore(edit self, before: Yard, after: Yard) -> Bool {
  claim result == (old self == after)
  claim self == if result { before } else { old self }

  if self != after { return false }
  self = before
  true
}
