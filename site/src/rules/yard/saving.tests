import ../helpers { marked, van }

fn without(yard: Yard, departure: Departure, number: Int) -> Draft {
  var draft = Draft(departure, yard.wagons(departure))
  draft.take_out(number)
  draft
}

test "saving a draft lists its wagon, and puts its spacers back as far as the siding has room" {
  var yard = Yard()
  expect yard.couple(:evening, marked(:toxic), Placement { gap: 2, ahead: 1, behind: 1 })
  on_hand = each(0..=4)
  for _ in 0..on_hand { yard.adjust_spacers(:one_more) }

  sent_away = yard.save(without(yard, :evening, 100), "id")
  expect (yard.spacers, sent_away) == [(2, 0), (3, 0), (4, 0), (4, 1), (4, 2)][on_hand]
  expect yard.wagons(:evening) == Yard().wagons(:evening)
  expect yard.waiting.map(entry => entry.wagon) == [marked(:toxic)]
}

test "a draft isn't saved if it's unfit or its train has changed, whatever else has" {
  var yard = Yard()
  expect yard.save(without(yard, :morning, 231), "id") fails Objection.unfit
  (morning, noon) = (without(yard, :morning, 820), without(yard, :noon, 275))
  expect yard.couple(:morning, van(stop: :millbrook), Placement { gap: 10 })
  before = copy yard
  expect yard.save(morning, "id") fails Objection.train_changed
  expect yard == before

  expect yard.save(noon, "id") == 0 and yard.wagons(:morning) == before.wagons(:morning)
  expect yard.save(noon, "id") fails Objection.train_changed
}

test "a draft's number is refused if the yard has it elsewhere, but two of its wagons may swap" {
  var yard = Yard(), draft = Draft(:evening, Yard().wagons(:evening))
  expect yard.leave_waiting(van(), none, "first")
  (first, second) = (draft.wagons()[0], draft.wagons()[1])
  taken: List<(Int, Whereabouts)> = [(352, :train(:noon)), (100, :waiting_list), (631, :draft)]
  for (number, place) in taken {
    var clashing = copy draft
    clashing.correct(625, Wagon { ..first, number })
    expect yard.objection(clashing) == Objection.taken(number, place)
  }

  draft.correct(625, Wagon { ..first, number: 1 })
  draft.correct(631, Wagon { ..second, number: 625 })
  draft.correct(1, Wagon { ..first, number: 631 })
  expect yard.save(draft, "id") == 0
  expect yard.wagons(:evening)[..2].map(wagon => (wagon.number, wagon.tonnes))
    == [(631, 46), (625, 44)]
}
