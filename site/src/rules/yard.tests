import ./helpers { marked, van }

test "the booked trains are fit, and no two wagons share a number" {
  yard = Yard()
  numbers = Departure.all.flat_map(departure => yard.wagons(departure).map(wagon => wagon.number))
  expect numbers.size == 28 and Set.of(numbers).size == 28
}

test "coupling uses up spacers, and the next late wagon gets a new number" {
  var yard = Yard()
  late = Wagon { ..marked(:toxic), number: yard.next_number() }
  expect not yard.couple(:morning, late, Placement { gap: 10 })
  expect not yard.couple(:morning, late, Placement { gap: 11, ahead: 1 })
  expect yard == Yard()

  expect yard.couple(:morning, late, Placement { gap: 10, ahead: 1 })
  expect yard.wagons(:morning)[10..] == [placement.spacer_for(late), late]
  expect (late.number, yard.next_number(), yard.spacers) == (901, 902, 1)
}

test "a saved yard reads back, unless a train in it breaks a rule" {
  saved = json.encode(Yard())
  expect json.try_decode<Yard>(saved) == Yard()
  expect json.try_decode<Yard>(saved.replace(`"weak"`, `"working"`)) is not none
  expect json.try_decode<Yard>(saved.replace(`"working"`, `"cut_out"`)) is none
}

test "whatever the planner picks can be coupled, wagon after wagon" (
  arrivals: [(Departure, Wagon); 6],
) {
  var yard = Yard()
  for (departure, wagon) in arrivals {
    late = Wagon { ..wagon, number: yard.next_number() }
    before: List<Wagon> = yard.wagons(departure)
    best = planner.plan(before, late, yard.spacers).best else continue
    expect yard.couple(departure, late, best.place)
    expect yard.wagons(departure).filter(other => other.number != late.number) == before
  }
}

test "a saved yard is refused if the siding couldn't hold its spacers" {
  saved = json.encode(Yard())
  for count in -1..=5 {
    found = json.try_decode<Yard>(saved.replace(`"spacers":2`, "\"spacers\":{count}"))
    expect (found is not none) == (0 <= count <= 4)
  }
}

test "a saved yard is refused if a wagon has a weight that none can have" {
  saved = json.encode(Yard())
  expect json.try_decode<Yard>(saved.replace(`"tonnes":16`, `"tonnes":10`)) is not none
  expect json.try_decode<Yard>(saved.replace(`"tonnes":16`, `"tonnes":9`)) is none
}

test "a wagon is neither coupled nor listed with a number that's taken or out of range" {
  var yard = Yard()
  expect yard.leave_waiting(Wagon { ..van(), number: 901 }, none, "first")
  before = copy yard
  late = Wagon { ..van(), number: each(0, 10_000, 214, 352, 853, 901) }
  expect not yard.couple(:evening, late, Placement { gap: 0 })
    and not yard.leave_waiting(late, none, "next")
  expect yard == before and yard.couple(:evening, van(), Placement { gap: 0 })
}

fn without(yard: Yard, departure: Departure, number: Int) -> Draft {
  var draft = Draft(departure, yard.wagons(departure))
  draft.take_out(number)
  draft
}

test "saving a draft lists its wagon, and puts its spacers back as far as the siding has room" {
  var yard = Yard()
  expect yard.couple(:evening, marked(:toxic), Placement { gap: 2, ahead: 1, behind: 1 })
  on_hand = each(0..=4)
  for _ in 0..on_hand { yard.adjust_spacers(:one_more) }

  sent_away = yard.save(without(yard, :evening, 100), "id")
  expect (yard.spacers, sent_away) == [(2, 0), (3, 0), (4, 0), (4, 1), (4, 2)][on_hand]
  expect yard.wagons(:evening) == Yard().wagons(:evening)
  expect yard.waiting.map(entry => entry.wagon) == [marked(:toxic)]
}

test "a draft isn't saved if it's unfit or its train has changed, whatever else has" {
  var yard = Yard()
  expect yard.save(without(yard, :morning, 231), "id") fails Objection.unfit
  (morning, noon) = (without(yard, :morning, 820), without(yard, :noon, 275))
  expect yard.couple(:morning, van(stop: :millbrook), Placement { gap: 10 })
  before = copy yard
  expect yard.save(morning, "id") fails Objection.train_changed
  expect yard == before

  expect yard.save(noon, "id") == 0 and yard.wagons(:morning) == before.wagons(:morning)
  expect yard.save(noon, "id") fails Objection.train_changed
}

test "a draft's number is refused if the yard has it elsewhere, but two of its wagons may swap" {
  var yard = Yard(), draft = Draft(:evening, Yard().wagons(:evening))
  expect yard.leave_waiting(van(), none, "first")
  (first, second) = (draft.wagons()[0], draft.wagons()[1])
  taken: List<(Int, Whereabouts)> = [(352, :train(:noon)), (100, :waiting_list), (631, :draft)]
  for (number, place) in taken {
    var clashing = copy draft
    clashing.correct(625, Wagon { ..first, number })
    expect yard.objection(clashing) == Objection.taken(number, place)
  }

  draft.correct(625, Wagon { ..first, number: 1 })
  draft.correct(631, Wagon { ..second, number: 625 })
  draft.correct(1, Wagon { ..first, number: 631 })
  expect yard.save(draft, "id") == 0
  expect yard.wagons(:evening)[..2].map(wagon => (wagon.number, wagon.tonnes))
    == [(631, 46), (625, 44)]
}
