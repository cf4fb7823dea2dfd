// A train while it's being corrected. It may break any rule, until it's saved.
import json { Json }
import ./numbers { Whereabouts }
import ./placement { Placement, is_insertion, max_spacers }
import ./timetable { Departure }
import ./wagon { Wagon }

// `was` is the wagon as it stood when the draft was opened, and is none for one that's been added.
pub data Row { wagon: Wagon, was: Wagon? = none, is_out: Bool = false }

// A wagon keeps its row even when it's taken out, so none can be lost or moved past another.
pub type Draft { pub readonly departure: Departure, pub readonly rows: List<Row> }
  claim every method {
    @departure == (old self).departure and @opened() == (old self).opened()
  }

pub Draft is Json { is_saved = true }

pub fn Draft.new(departure: Departure, wagons: [Wagon]) -> Draft {
  claim result.departure == departure and result.opened() == wagons
  claim result.wagons() == wagons and result.taken_out().is_empty()

  Draft { departure, rows: wagons.map(wagon => Row { wagon, was: wagon }) }
}

// The train as it stood when the draft was opened.
pub fn Draft.opened(self) -> List<Wagon> { @rows.filter_map(row => row.was) }

// The train as the draft has it.
pub fn Draft.wagons(self) -> List<Wagon> {
  @rows.filter(row => not row.is_out).map(row => row.wagon)
}

// The wagons and spacers that really stood in the train and no longer do, front first.
pub fn Draft.taken_out(self) -> List<Wagon> {
  @rows.filter(row => row.is_out and row.was is not none).map(row => row.wagon)
}

// The wagons that would join the waiting list.
pub fn Draft.to_wait(self) -> List<Wagon> {
  claim result
    == @rows
      .filter(row => row.is_out and row.was is not none and row.wagon.kind != :spacer)
      .map(row => row.wagon)

  @taken_out().filter(wagon => wagon.kind != :spacer)
}

pub fn Draft.spacers_freed(self) -> Int {
  claim result
    == @rows.count(row => row.is_out and row.was is not none and row.wagon.kind == :spacer)

  @taken_out().count(wagon => wagon.kind == :spacer)
}

// Every wagon that saving would leave in the yard, in the train or waiting.
pub fn Draft.held(self) -> List<Wagon> { @wagons() + @to_wait() }

pub fn Draft.has_changes(self) -> Bool {
  @rows.any(row => match row.was {
    some(was) => row.is_out or not row.wagon.is_same_as(was)
    none => not row.is_out
  })
}

// Whether it says that this train isn't as it was saved.
pub fn Draft.is_correcting(self, departure: Departure) -> Bool {
  @departure == departure and @has_changes()
}

// The numbers that it holds, and that the train didn't have when it was opened.
pub fn Draft.new_numbers(self) -> List<Int> {
  opened = @opened()
  @held()
    .map(wagon => wagon.number)
    .filter(number => not opened.any(wagon => wagon.number == number))
}

pub fn Draft.whereabouts(self, number: Int) -> Whereabouts? {
  claim (result is none) == every wagon in @held() { wagon.number != number }

  if @wagons().any(wagon => wagon.number == number) { return some(:draft) }
  if @to_wait().any(wagon => wagon.number == number) { some(:taken_out) } else { none }
}

// A wagon's spacers have its number, so they come out with it, wherever they stand.
pub fn Draft.take_out(edit self, number: Int) {
  spec before = old self
  claim @wagons() == before.wagons().filter(wagon => wagon.number != number)
  claim @rows.size == before.rows.size and every at, row in before.rows {
    @rows[at] == Row { ..row, is_out: row.is_out or row.wagon.number == number }
  }

  @rows = @rows.map(row => Row { ..row, is_out: row.is_out or row.wagon.number == number })
}

pub fn Draft.take_out_all(edit self) {
  claim @wagons().is_empty()
  claim @rows == (old @rows).map(row => Row { ..row, is_out: true })

  for edit row in @rows { row.is_out = true }
}

// Gives the wagon that has this number new details. Its spacers follow its number and its stop.
pub fn Draft.correct(edit self, number: Int, corrected: Wagon) {
  spec before = old self
  claim @rows.size == before.rows.size and every at, row in before.rows {
    @rows[at]
      == if row.is_out or row.wagon.number != number {
        row
      } else if row.wagon.kind == :spacer {
        Row { ..row, wagon: Wagon { ..row.wagon, number: corrected.number, stop: corrected.stop } }
      } else {
        Row { ..row, wagon: corrected }
      }
  }

  for edit row in @rows {
    if row.is_out or row.wagon.number != number { continue }
    if row.wagon.kind == :spacer {
      (row.wagon.number, row.wagon.stop) = (corrected.number, corrected.stop)
    } else {
      row.wagon = corrected
    }
  }
}

// Adds a wagon that's already standing in the train, with any spacers that it came with.
pub fn Draft.add(edit self, wagon: Wagon, place: Placement) {
  require place.gap <= @wagons().size and place.spacers() <= max_spacers
  spec before = old self
  claim is_insertion(@wagons(), before.wagons(), wagon, place)
  claim @taken_out() == before.taken_out()
  claim @rows.filter(row => row.was is not none) == before.rows.filter(row => row.was is not none)

  added = placement.insert([], wagon, Placement { ..place, gap: 0 }).map(it => Row { wagon: it })
  at = row_after(@rows, place.gap)
  @rows = @rows[..at] + added + @rows[at..]
}

// The position of a row that has so many wagons standing in front of it.
fn row_after(rows: [Row], in_front: Size) -> Size {
  require in_front <= rows.count(row => not row.is_out)
  claim result <= rows.size and rows[..result].count(row => not row.is_out) == in_front

  var passed = 0
  for at, row in rows {
    invariant passed == rows[..at].count(it => not it.is_out) <= in_front

    if passed == in_front { return at }
    if not row.is_out { passed += 1 }
  }

  rows.size
}
