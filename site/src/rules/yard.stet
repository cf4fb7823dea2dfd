// All that the yard keeps track of: the day's trains, the spacers on the siding, and the wagons
// that are waiting.
import json { Json }
import ./draft { Draft }
import ./entry { Entry, listed }
import ./fitness { is_fit }
import ./numbers { WagonNumber, Whereabouts }
import ./placement { Placement, Spacers, is_insertion, max_spacers }
import ./planner { works }
import ./timetable { Departure }
import ./train { Train }
import ./turns { Struck, are_distinct, are_in_turn, lineup }
import ./wagon { Mark, Wagon }

const first_late_number = 901

pub type SpacerChange = one_more | one_fewer

// Why a late wagon can be neither coupled nor listed.
pub type Hindrance = left_the_list | out_of_date | out_of_range | taken(Whereabouts)

// Why a draft can't be saved.
pub type Objection = train_changed | taken(number: Int, place: Whereabouts) | unfit

// Other files can't swap a train for another, so only the methods here can change one.
pub type Yard {
  morning: Train,
  noon: Train,
  evening: Train,
  pub readonly spacers: Spacers,
  // The oldest comes first.
  pub readonly waiting: List<Entry> = [],
  // The wagons that were last struck off, and can still be put back. The oldest comes first.
  struck: List<Struck> = [],
}
  // Each wagon on offer has a turn in the list. A saved yard is checked for this as it's read.
  claim are_in_turn(@struck, @waiting.size)
  // Short of Undo or saving a draft, nothing takes a wagon out of a train or moves it past another.
  // `train` only finds a train for the other methods, and is private.
  claim every method except [restore, save, train] {
    every departure: Departure {
      keeps_order((old self).wagons(departure), @wagons(departure))
    }
  }
  // No wagon is ever put in two places, or given another's number.
  claim every method except [restore, train] {
    every number: Int { places(self, number) <= max(1, places(old self, number)) }
  }
  // The offer to put wagons back stands, whatever else the foreman does.
  claim every method except [put_back, restore, strike_off, train] {
    @struck_off() == (old self).struck_off()
  }

// The waiting list as it would be if the wagons on offer had never been struck off.
spec fn in_turn(yard: Yard) -> [Entry] { lineup(yard.waiting, yard.struck) }

// Whether `after` is just `before`, with `others` where the one entry stood.
spec fn replaces(after: [Entry], before: [Entry], entry: Entry, others: [Entry]) -> Bool {
  any at in 0..before.size {
    before[at] == entry and after == before[..at] + others + before[at + 1..]
  }
}

// How many wagons in the trains and on the waiting list have the number.
spec fn places(yard: Yard, number: Int) -> Int {
  holders(yard.morning.wagons, number)
    + holders(yard.noon.wagons, number)
    + holders(yard.evening.wagons, number)
    + listed(yard.waiting, number)
}

// How many of these wagons have the number, not counting spacers.
spec fn holders(wagons: [Wagon], number: Int) -> Int {
  wagons.count(wagon => wagon.number == number and wagon.kind != :spacer)
}

// Whether all the wagons are still there in their order, with anything new in a single gap.
spec fn keeps_order(before: [Wagon], after: [Wagon]) -> Bool {
  added = after.size - before.size
  added >= 0 and any gap in 0..=before.size {
    after[..gap] == before[..gap] and after[gap + added..] == before[gap..]
  }
}

pub Yard is Json { is_saved = true }

// The yard as it stands when a shift begins.
pub fn Yard.new() -> Yard {
  Yard { morning: booked(:morning), noon: booked(:noon), evening: booked(:evening), spacers: 2 }
}

fn booked(departure: Departure) -> Train {
  train.assemble(timetable.booked_wagons(departure)) else panic("a booked train breaks a rule")
}

pub fn Yard.wagons(self, departure: Departure) -> [Wagon] {
  claim result == match departure {
    :morning => @morning.wagons
    :noon => @noon.wagons
    :evening => @evening.wagons
  }

  @train(departure).wagons
}

fn Yard.train(self, departure: Departure) -> edit Train {
  match departure {
    :morning => @morning
    :noon => @noon
    :evening => @evening
  }
}

// Where a placed wagon's entry now stands on the list. Returns none if it has left the list, or if
// the wagon didn't come from there.
pub fn Yard.turn_of(self, placed: Entry?) -> Int? {
  claim if result is some(at) { 0 <= at < @waiting.size and placed?.id == @waiting[at].id }
  claim (result is none) == every entry in @waiting { placed?.id != entry.id }

  @waiting.find_where(entry => placed?.id == entry.id)
}

spec fn has_number(yard: Yard, place: Whereabouts, number: Int, placed: Entry?) -> Bool {
  match place {
    :train(departure) => any wagon in yard.wagons(departure) { wagon.number == number }
    :waiting_list => any at in 0..yard.waiting.size {
      yard.turn_of(placed) != at and yard.waiting[at].wagon.number == number
    }
    :draft | :taken_out => false
  }
}

// Returns none if no wagon in the yard has the number, unless it's the late wagon's own entry or
// is in the train that's being corrected.
pub fn Yard.whereabouts(
  self,
  number: Int,
  placed: Entry? = none,
  corrected: Departure? = none,
) -> Whereabouts? {
  claim if result is some(place) { has_number(self, place, number, placed) }
  claim if result is some(:train(departure)) { corrected != departure }
  claim every place: Whereabouts {
    if result is none and has_number(self, place, number, placed) {
      place is :train(departure) and corrected == departure
    }
  }

  for departure in Departure.all {
    if corrected == departure { continue }
    if @wagons(departure).any(wagon => wagon.number == number) { return some(:train(departure)) }
  }

  turn = @turn_of(placed)
  for at, entry in @waiting {
    if turn != at and entry.wagon.number == number { return some(:waiting_list) }
  }

  none
}

// A number for the next late wagon: the first from 901 that no wagon in the yard has, and that
// isn't `reserved` by a draft or needed by a wagon that can be put back.
pub fn Yard.next_number(self, reserved: [Int] = []) -> Int {
  claim every departure: Departure {
    every wagon in @wagons(departure) { wagon.number != result }
  }

  claim every entry in @waiting { entry.wagon.number != result }
  claim every entry in @struck_off() { entry.wagon.number != result }
  claim result >= 901 and not reserved.has(result)
  claim every number in 901..result {
    reserved.has(number)
      or @whereabouts(number) is not none
      or any entry in @struck_off() { entry.wagon.number == number }
  }

  on_offer = Set.of(@struck.map(it => it.entry.wagon.number))
  var number = first_late_number
  while reserved.has(number) or on_offer.has(number) or @whereabouts(number) is not none {
    number += 1
  }

  prove every departure: Departure { not has_number(self, :train(departure), number, none) }
  prove not has_number(self, :waiting_list, number, none)
  number
}

// Whether the list still says of a wagon just what it did when the wagon was placed, if it was.
spec fn is_up_to_date(yard: Yard, placed: Entry?) -> Bool {
  seen = placed?.wagon else return true
  at = yard.turn_of(placed) else return false
  now = yard.waiting[at].wagon
  (now.number, now.kind, now.tonnes, now.stop, now.brakes)
      == (seen.number, seen.kind, seen.tonnes, seen.stop, seen.brakes)
    and every mark: Mark { now.marks.has(mark) == seen.marks.has(mark) }
}

// Whether a wagon would lose a mark that the list has for it, and that its waybill never showed.
spec fn drops_unseen_mark(yard: Yard, late: Wagon, placed: Entry?) -> Bool {
  seen = placed?.wagon else return false
  at = yard.turn_of(placed) else return false
  any mark in yard.waiting[at].wagon.marks { not late.marks.has(mark) and not seen.marks.has(mark) }
}

// Returns none if the yard can take in a late wagon with this number. If it has come from the
// waiting list, `placed` is its entry as that was seen.
pub fn Yard.hindrance(self, number: Int, placed: Entry?) -> Hindrance? {
  claim (result is none)
    == (is_up_to_date(self, placed)
      and 1 <= number <= 9999
      and @whereabouts(number, placed: placed) is none)

  if placed?.wagon is some(seen) {
    at = @turn_of(placed) else return some(:left_the_list)
    if not @waiting[at].wagon.is_same_as(seen) { return some(:out_of_date) }
  }

  if WagonNumber.of(number) is none { return some(:out_of_range) }
  @whereabouts(number, placed: placed).map(place => Hindrance.taken(place))
}

// Puts the late wagon at the end of the waiting list, or updates the entry that it has there.
pub fn Yard.leave_waiting(edit self, late: Wagon, placed: Entry?, new_id: Str) -> Bool {
  spec before = old self
  claim result == (before.hindrance(late.number, placed) is none)
  claim if result { not drops_unseen_mark(before, late, placed) }
  claim if not result { identical(self, before) }
  claim if result and placed is none {
    @waiting == before.waiting + [Entry { id: new_id, wagon: late }]
  }

  claim if result and before.turn_of(placed) is some(at) {
    @waiting
      == before.waiting[..at]
        + [Entry { ..before.waiting[at], wagon: late }]
        + before.waiting[at + 1..]
  }

  // A newcomer is behind those on offer too, and an update moves none of them.
  claim if result and placed is none {
    in_turn(self) == in_turn(before) + [Entry { id: new_id, wagon: late }]
  }

  claim if result and before.turn_of(placed) is some(at) {
    replaces(in_turn(self), in_turn(before), before.waiting[at], [@waiting[at]])
  }

  claim @spacers == before.spacers
  claim every departure: Departure { @wagons(departure) == before.wagons(departure) }

  if @hindrance(late.number, placed) is not none { return false }
  proof is_free(self, late.number, placed, none)
  match @turn_of(placed) {
    some(at) => {
      proof turns.updates_in_place(@waiting, @struck, at, Entry { ..@waiting[at], wagon: late })
      @waiting[at].wagon = late
    }
    none => @waiting.push(Entry { id: new_id, wagon: late })
  }

  true
}

// The entries that can be put back, oldest first.
pub fn Yard.struck_off(self) -> List<Entry> { @struck.map(it => it.entry) }

// Takes these entries off the list, and offers them in place of any that were struck off earlier.
pub fn Yard.strike_off(edit self, ids: [Text]) {
  spec before = old self
  spec named = before.waiting.filter(entry => ids.has(entry.id))
  claim @waiting == before.waiting.filter(entry => not ids.has(entry.id))
  claim if named.is_empty() { identical(self, before) }
  claim if not named.is_empty() { @struck_off() == named and in_turn(self) == before.waiting }
  claim @spacers == before.spacers
  claim every departure: Departure { @wagons(departure) == before.wagons(departure) }

  (kept, struck) = turns.strike(@waiting, ids)

  // Another tab may have struck them off first, and then its offer has to stand.
  if struck.is_empty() { return }
  (@waiting, @struck) = (kept, struck)
}

// Returns the wagons on offer to their turns, unless they're no longer those that the foreman was
// shown. One whose number has been given to another wagon stays on offer.
pub fn Yard.put_back(edit self, shown: [Entry]) -> Bool {
  spec before = old self
  claim result == (before.struck_off() == shown)
  claim if not result { identical(self, before) }
  claim in_turn(self) == in_turn(before)
  claim if result and are_distinct(before.struck) {
    @struck_off() == shown.filter(entry => before.whereabouts(entry.wagon.number) is not none)
  }

  // It costs no waiting wagon its place.
  claim every entry in before.waiting { @waiting.has(entry) }
  claim @spacers == before.spacers
  claim every departure: Departure { @wagons(departure) == before.wagons(departure) }

  if @struck_off() != shown { return false }
  numbers = @struck.map(it => it.entry.wagon.number)
  taken = Set.of(numbers.filter(number => @whereabouts(number) is not none))
  prove every it in @struck {
    taken.has(it.entry.wagon.number) == (@whereabouts(it.entry.wagon.number) is not none)
  }

  prove shown.filter(entry => taken.has(entry.wagon.number))
    == shown.filter(entry => before.whereabouts(entry.wagon.number) is not none)
  prove every number: Int {
    taken.has(number)
      or not @struck.any(it => it.entry.wagon.number == number)
      or places(self, number) == 0
  } by {
    if @whereabouts(number) is none { is_free(self, number, none, none) }
  }

  (@waiting, @struck) = turns.give_back(@waiting, @struck, taken)
  true
}

// Puts a spacer on the siding or takes one off, unless it's full or empty. This goes by the count
// as it stands, since another tab may have just used some.
pub fn Yard.adjust_spacers(edit self, change: SpacerChange) {
  spec before = old self
  claim if change == :one_more { @spacers == min(before.spacers + 1, 4) }
  claim if change == :one_fewer { @spacers == max(before.spacers - 1, 0) }
  claim @waiting == before.waiting and in_turn(self) == in_turn(before)
  claim every departure: Departure { @wagons(departure) == before.wagons(departure) }

  match change {
    :one_more => if @spacers < max_spacers { @spacers += 1 }
    :one_fewer => if @spacers > 0 { @spacers -= 1 }
  }
}

// Couples the late wagon into a train, and takes its spacers off the siding and its entry off the
// waiting list. It's refused if that isn't permitted, or if the yard is no longer the one that the
// foreman was shown, since the gap might then be a different one.
pub fn Yard.couple_as_shown(
  edit self,
  shown: Yard,
  departure: Departure,
  late: Wagon,
  place: Placement,
  placed: Entry?,
) -> Bool {
  claim result
    == (old self == shown
      and shown.hindrance(late.number, placed) is none
      and works(shown.wagons(departure), late, place, shown.spacers))
  claim if result { not drops_unseen_mark(old self, late, placed) }
  claim if not result { identical(self, old self) }

  // The wagon goes between the two that the foreman saw on each side of the gap.
  claim if result {
    is_insertion(@wagons(departure), shown.wagons(departure), late, place)
  }

  claim if result { @spacers == shown.spacers - place.spacers() }
  claim if result { @waiting == waiting_without(shown, placed) }
  claim if result { keeps_turns(self, old self, placed) }
  claim every other: Departure {
    other == departure or @wagons(other) == (old self).wagons(other)
  }

  if self != shown { return false }
  if @hindrance(late.number, placed) is not none or place.spacers() > @spacers { return false }
  longer = @train(departure).with_wagon(late, place) else return false
  proof is_free(self, late.number, placed, none)
  proof adds_one_holder(longer.wagons, @wagons(departure), late, place)
  @train(departure) = longer
  @spacers -= place.spacers()
  if @turn_of(placed) is some(at) {
    closed = turns.close_up(@struck, at)
    proof turns.leaves_no_gap(@waiting, @struck, at, closed)
    _ = @waiting.remove(at)
    @struck = closed
  }

  true
}

spec fn waiting_without(yard: Yard, placed: Entry?) -> [Entry] {
  at = yard.turn_of(placed) else return yard.waiting
  yard.waiting[..at] + yard.waiting[at + 1..]
}

// Whether the wagons on offer have their turns among all that waited, apart from the late one.
spec fn keeps_turns(after: Yard, before: Yard, placed: Entry?) -> Bool {
  at = before.turn_of(placed) else return in_turn(after) == in_turn(before)
  replaces(in_turn(after), in_turn(before), before.waiting[at], [])
}

// Returns none if the draft can be saved.
pub fn Yard.objection(self, draft: Draft) -> Objection? {
  claim (result is none)
    == (@wagons(draft.departure) == draft.opened()
      and is_fit(draft.wagons())
      and every wagon in draft.wagons() + draft.to_wait() {
        @whereabouts(wagon.number, corrected: draft.departure) is none
          and holders(draft.wagons() + draft.to_wait(), wagon.number) <= 1
      })

  if @wagons(draft.departure) != draft.opened() { return some(:train_changed) }

  held = draft.held()
  for wagon in held {
    number = wagon.number
    if @whereabouts(number, corrected: draft.departure) is some(place) {
      return some(:taken(number, place))
    }

    if held.count(other => other.number == number and other.kind != :spacer) > 1 {
      return some(:taken(number, :draft))
    }
  }

  if train.assemble(draft.wagons()) is none { some(:unfit) } else { none }
}

// Makes the train as the draft has it, and returns how many spacers the siding had no room for. The
// new entries' ids are made from `new_id`.
pub fn Yard.save(edit self, draft: Draft, new_id: Str) -> Int {
  spec before = old self
  claim succeeds == (before.objection(draft) is none)
  claim if fails { identical(self, before) }
  claim if succeeds { @wagons(draft.departure) == draft.wagons() }
  claim every other: Departure {
    other == draft.departure or @wagons(other) == before.wagons(other)
  }

  claim if succeeds {
    @waiting[..before.waiting.size] == before.waiting
      and @waiting[before.waiting.size..].map(entry => entry.wagon) == draft.to_wait()
  }

  claim in_turn(self) == in_turn(before) + @waiting[before.waiting.size..]
  claim if succeeds {
    @spacers == min(before.spacers + draft.spacers_freed(), 4)
      and @spacers + result == before.spacers + draft.spacers_freed()
  }

  // No wagon that stood in the train goes missing.
  claim every row in draft.rows {
    if succeeds and row.was is not none and row.wagon.kind != :spacer {
      @wagons(draft.departure).has(row.wagon) or any entry in @waiting { entry.wagon == row.wagon }
    }
  }

  if @objection(draft) is some(objection) { fail objection }
  @train(draft.departure) = train.assemble(draft.wagons()) else panic("it was just found fit")
  entries = draft.to_wait().map(wagon => Entry { id: "{new_id}/{wagon.number}", wagon })
  proof takes_only_free_numbers(before, draft)
  prove entries.map(entry => entry.wagon) == draft.to_wait()
  prove every number: Int { listed(entries, number) == holders(draft.to_wait(), number) }
  prove every row in draft.rows {
    if row.was is not none and row.wagon.kind != :spacer {
      draft.wagons().has(row.wagon) or draft.to_wait().has(row.wagon)
    }
  }

  prove every wagon in draft.to_wait() {
    any entry in entries { entry.wagon == wagon }
  }

  @waiting.append(entries)
  spacers = @spacers + draft.spacers_freed()
  @spacers = min(spacers, max_spacers)
  spacers - @spacers
}

// Undoes the change that led from `before` to `after`, unless that would erase a later one too.
pub fn Yard.restore(edit self, before: Yard, after: Yard) -> Bool {
  claim result == (old self == after)
  claim self == if result { before } else { old self }

  if self != after { return false }
  self = before
  true
}

// The rest are lemmas for the claim that no number is in two places.

proof fn is_free(yard: Yard, number: Int, placed: Entry?, corrected: Departure?) {
  require yard.whereabouts(number, placed: placed, corrected: corrected) is none
  claim every departure: Departure {
    corrected == departure or holders(yard.wagons(departure), number) == 0
  }

  claim listed(waiting_without(yard, placed), number) == 0

  prove every departure: Departure {
    corrected == departure or not has_number(yard, :train(departure), number, placed)
  }

  prove not has_number(yard, :waiting_list, number, placed)
}

proof fn adds_one_holder(after: [Wagon], before: [Wagon], late: Wagon, place: Placement) {
  require is_insertion(after, before, late, place)
  claim every number: Int {
    holders(after, number) <= holders(before, number) + Int(number == late.number)
  }

  // The spacers on each side have its number, but aren't counted.
  spec late_at = place.gap + place.ahead
  prove every number: Int { holders(after[place.gap..late_at], number) == 0 }
  prove every number: Int {
    holders(after[late_at + 1..late_at + 1 + place.behind], number) == 0
  }
}

proof fn takes_only_free_numbers(yard: Yard, draft: Draft) {
  require yard.objection(draft) is none
  claim every number: Int {
    holders(draft.wagons(), number) + holders(draft.to_wait(), number) == 0
      or (holders(draft.wagons(), number) + holders(draft.to_wait(), number) == 1
        and places(yard, number) == holders(yard.wagons(draft.departure), number))
  } by {
    prove holders(draft.wagons() + draft.to_wait(), number)
      == holders(draft.wagons(), number) + holders(draft.to_wait(), number)
    if (draft.wagons() + draft.to_wait()).first_where(wagon => wagon.number == number) is not none {
      is_free(yard, number, none, draft.departure)
    }
  }
}
