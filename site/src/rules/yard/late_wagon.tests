import ../helpers { marked, van }

test "coupling uses up spacers, and the next late wagon gets a new number" {
  var yard = Yard()
  late = Wagon { ..marked(:toxic), number: yard.next_number() }
  expect not yard.couple(:morning, late, Placement { gap: 10 })
  expect not yard.couple(:morning, late, Placement { gap: 11, ahead: 1 })
  expect yard == Yard()

  expect yard.couple(:morning, late, Placement { gap: 10, ahead: 1 })
  expect yard.wagons(:morning)[10..] == [placement.spacer_for(late), late]
  expect (late.number, yard.next_number(), yard.spacers) == (901, 902, 1)
}

test "whatever the planner picks can be coupled, wagon after wagon" (
  arrivals: [(Departure, Wagon); 6],
) {
  var yard = Yard()
  for (departure, wagon) in arrivals {
    late = Wagon { ..wagon, number: yard.next_number() }
    before: List<Wagon> = yard.wagons(departure)
    best = planner.plan(before, late, yard.spacers).best else continue
    expect yard.couple(departure, late, best.place)
    expect yard.wagons(departure).filter(other => other.number != late.number) == before
  }
}

test "a wagon is neither coupled nor listed with a number that's taken or out of range" {
  var yard = Yard()
  expect yard.leave_waiting(Wagon { ..van(), number: 901 }, none, "first")
  before = copy yard
  late = Wagon { ..van(), number: each(0, 10_000, 214, 352, 853, 901) }
  expect not yard.couple(:evening, late, Placement { gap: 0 })
    and not yard.leave_waiting(late, none, "next")
  expect yard == before and yard.couple(:evening, van(), Placement { gap: 0 })
}

test "a waybill is refused for any detail that its entry has changed in, until that's changed back" {
  var yard = with_waiting([100])
  placed = copy yard.waiting[0]
  updates = [
    Wagon { ..van(), number: 7 },
    Wagon { ..van(), kind: :hopper },
    van(tonnes: 30.001),
    van(brakes: :weak),
    van(stop: :millbrook),
  ] + Mark.all.map(mark => marked(mark))
  expect yard.leave_waiting(updates[each(0..updates.size)], placed, "unused")
  before = copy yard
  expect not yard.leave_waiting(van(), placed, "unused")
  expect not yard.couple(:evening, van(), Placement { gap: 0 }, placed: placed) and yard == before

  expect yard.leave_waiting(van(), before.waiting[0], "unused")
  expect yard.couple(:evening, van(), Placement { gap: 0 }, placed: placed)
}
